@import "stet/look";

@palette { color: #14606b; gray: warm }

:root {
  --font-heading: "Iowan Old Style", "Palatino Linotype", Palatino, Georgia, "Liberation Serif", serif;
  --font-code: ui-monospace, "SF Mono", Menlo, Consolas, "DejaVu Sans Mono", monospace;
  --paper: light-dark(#f7f3ea, #161513);
  --brass: #e3b866;
  --night: #103c43;
}

/* Whatever has a verdict, or an outcome that leads to one, takes that verdict's colors. */
[data-verdict="equal"], [data-outcome="same"] {
  --tone: var(--success);
  --tone-soft: var(--success-soft);
}

[data-verdict="better"], [data-outcome="upgrade"] {
  --tone: light-dark(#1f5bb5, #93bcff);
  --tone-soft: light-dark(#e8f0fd, #1a2a44);
}

[data-verdict="different"], [data-outcome="lacking"] {
  --tone: var(--destructive);
  --tone-soft: var(--destructive-soft);
}

[data-verdict="unclear"],
[data-outcome="unstated"],
[data-outcome="awaits_lesson"],
[data-outcome="awaits_answer"],
[data-outcome="too_loose"],
[data-outcome="conflict"] {
  --tone: var(--warning);
  --tone-soft: var(--warning-soft);
}

[data-aspect="grade"] { --hue: 85 }
[data-aspect="beds"] { --hue: 300 }
[data-aspect="outlook"] { --hue: 225 }
[data-aspect="outside"] { --hue: 150 }
[data-aspect="meals"] { --hue: 40 }
[data-aspect="cancellation"] { --hue: 350 }
[data-aspect="guests"] { --hue: 185 }

[data-aspect] {
  --aspect-ink: light-dark(oklch(0.44 0.1 var(--hue)), oklch(0.84 0.09 var(--hue)));
  --aspect-tint: light-dark(oklch(0.94 0.04 var(--hue)), oklch(0.3 0.045 var(--hue)));
}

body { background: var(--paper) }
code { padding: 0; border: 0; background: none; font-family: var(--font-code) }

.sheet {
  padding: 1rem;
  border: 1px solid var(--border);
  border-radius: 0.8rem;
  background: var(--background);
}

/* These dialogs grow as they're filled in, so they hang from the top and don't jump. */
.form-dialog {
  width: min(36rem, 100vw - 1.5rem);
  max-width: none;
  max-height: 92dvh;
  margin-top: 4dvh;
}

.form-dialog form { display: grid; grid-template-columns: minmax(0, 1fr); gap: 0.85rem }
.form-dialog form > * { margin: 0 }
.form-dialog h2 { font: 700 1.45rem var(--font-heading); overflow-wrap: anywhere }
.destroy { margin-inline-end: auto; color: var(--destructive) }

.pair {
  display: grid;
  grid-template-columns: repeat(auto-fit, minmax(min(14rem, 45%), 1fr));
  gap: 0.6rem 0.75rem;
}

.pair > * { min-width: 0; margin: 0 }
.pair :is(input, select) { width: 100% }

.field { display: grid; gap: 0.35rem }
.field > * { margin: 0 }

.badge.toned { border-color: transparent; background: var(--tone-soft); color: var(--tone) }

.badge.reopened {
  border-color: transparent;
  background: var(--foreground);
  color: var(--background);
}

.app { display: grid; grid-template: auto minmax(0, 1fr) / minmax(0, 1fr); height: 100dvh }
.app > main { overflow: auto }
.app > main > [role="tabpanel"] { height: 100%; margin: 0; padding: 0 }

/* Every screen but the queue is read from top to bottom. */
.screen {
  display: grid;
  grid-template-columns: minmax(0, 1fr);
  gap: 1.1rem;
  max-width: 72rem;
  margin-inline: auto;
  padding: 1.5rem clamp(0.75rem, 3vw, 1.5rem) 4rem;
}

.screen > header {
  display: flex;
  flex-wrap: wrap;
  align-items: center;
  justify-content: space-between;
  gap: 0.75rem;
}

.screen > header h2 { margin: 0; font: 700 1.7rem var(--font-heading) }
.screen > header p { margin: 0; color: var(--muted-foreground) }

.masthead {
  display: flex;
  flex-wrap: wrap;
  align-items: center;
  gap: 0 1.5rem;
  min-height: 3.4rem;
  padding-inline: 1rem;
  background: var(--night);
  color: #f7f3ea;
}

.masthead h1 {
  display: flex;
  align-items: center;
  gap: 0.55rem;
  margin: 0;
  font-size: 1.35rem;
  white-space: nowrap;
}

.masthead h1 svg { color: var(--brass) }

.masthead [role="tablist"] {
  align-self: stretch;
  align-items: stretch;
  min-width: 0;
  margin: 0;
  border: 0;
  box-shadow: none;
}

.masthead [role="tab"] {
  height: auto;
  min-height: 2.75rem;
  color: #c4d8d9;
  outline-color: var(--brass);
}

.masthead [role="tab"]:hover { color: white }
.masthead [role="tab"][aria-selected="true"] { box-shadow: inset 0 -3px var(--brass); color: white }

.masthead .count {
  padding: 0 0.4rem;
  border-radius: 1rem;
  background: #ffffff26;
  font-size: 0.75rem;
}

.tools { display: flex; align-items: center; gap: 0.15rem; margin-inline-start: auto }
.tools > .ghost { color: inherit }
.tools > .ghost:is(:hover:enabled, [aria-expanded="true"]) { background: #ffffff22 }

.tools > .add-offers {
  margin-inline: 0.3rem;
  background: var(--brass);
  color: var(--night);
  font-weight: 600;
}

/* In the usual corner, toasts would cover the verdict's controls. */
.toasts { --toasts-inset: auto auto 0.75rem 0.75rem; max-width: 18rem; overflow-wrap: anywhere }

@media (width < 1000px) {
  .app { height: auto; min-height: 100dvh }
  .app > main { overflow: visible }
  .masthead { column-gap: 0.25rem; padding: 0.5rem 0.75rem 0 }
  .masthead h1 { font-size: 1.1rem }
  .toasts { --toasts-inset: 0.5rem 0.5rem auto auto }
  .masthead [role="tablist"] { order: 1; width: 100% }
}
