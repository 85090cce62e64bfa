textarea { width: 100%; min-height: 9rem; max-height: 40dvh; font-family: var(--font-code) }
small { color: var(--muted-foreground) }
.choose { margin-inline-end: auto }
