/* A lesson may be a long run with no spaces in it. */
code { display: inline-block; min-width: 9rem; overflow-wrap: anywhere }
small { display: block }
.badge:has(+ small) { margin-inline-start: 0.3rem }
