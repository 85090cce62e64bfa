@import "stet/look";

@palette { color: #14606b; gray: warm }

:root {
  --font-heading: "Iowan Old Style", "Palatino Linotype", Palatino, Georgia, "Liberation Serif", serif;
  --font-code: ui-monospace, "SF Mono", Menlo, Consolas, "DejaVu Sans Mono", monospace;
  --paper: light-dark(#f7f3ea, #161513);
  --brass: #e3b866;
  --night: #103c43;
}

/* Whatever has a verdict, or an outcome that leads to one, takes that verdict's colors. */
[data-verdict="equal"], [data-outcome="same"] {
  --tone: var(--success);
  --tone-soft: var(--success-soft);
}

[data-verdict="better"], [data-outcome="upgrade"] {
  --tone: light-dark(#1f5bb5, #93bcff);
  --tone-soft: light-dark(#e8f0fd, #1a2a44);
}

[data-verdict="different"], [data-outcome="lacking"] {
  --tone: var(--destructive);
  --tone-soft: var(--destructive-soft);
}

[data-verdict="unclear"], [data-outcome="unstated"], [data-outcome="too_loose"], [data-outcome="conflict"] {
  --tone: var(--warning);
  --tone-soft: var(--warning-soft);
}

[data-aspect="grade"] { --hue: 85 }
[data-aspect="beds"] { --hue: 300 }
[data-aspect="outlook"] { --hue: 225 }
[data-aspect="outside"] { --hue: 150 }
[data-aspect="meals"] { --hue: 40 }
[data-aspect="cancellation"] { --hue: 350 }

[data-aspect] {
  --aspect-ink: light-dark(oklch(0.44 0.1 var(--hue)), oklch(0.84 0.09 var(--hue)));
  --aspect-tint: light-dark(oklch(0.94 0.04 var(--hue)), oklch(0.3 0.045 var(--hue)));
}

body { background: var(--paper) }
code { padding: 0; border: 0; background: none; font-family: var(--font-code) }

.field { display: grid; gap: 0.35rem }
.field > * { margin: 0 }

.badge.toned { border-color: transparent; background: var(--tone-soft); color: var(--tone) }
.badge.reopened { border-color: transparent; background: var(--foreground); color: var(--background) }

.app { display: grid; grid-template: auto minmax(0, 1fr) / minmax(0, 1fr); height: 100dvh }
.app > main { overflow: auto }

.masthead {
  display: flex;
  flex-wrap: wrap;
  align-items: center;
  gap: 0 1.5rem;
  min-height: 3.4rem;
  padding-inline: 1rem;
  background: var(--night);
  color: #f7f3ea;
}

.masthead h1 { display: flex; align-items: center; gap: 0.55rem; margin: 0; font-size: 1.35rem; white-space: nowrap }
.masthead h1 svg { color: var(--brass) }

.tools { display: flex; align-items: center; gap: 0.15rem; margin-inline-start: auto }
.tools > button { color: inherit }
.tools > button:hover:enabled { background: #ffffff22 }

/* In the usual corner, toasts would cover the verdict's controls. */
.toasts { --toasts-inset: auto auto 0.75rem 0.75rem; max-width: 18rem; overflow-wrap: anywhere }

@media (width < 900px) {
  .app { height: auto; min-height: 100dvh }
  .app > main { overflow: visible }
}
