.rooms {
  display: flex;
  flex: none;
  align-items: center;
  gap: 0.35rem;
  overflow-x: auto;
  padding: 2px;
  scrollbar-width: thin;
}

.rooms > * { flex: none }
.rooms small { margin-inline-end: 0.2rem; color: var(--muted-foreground) }

.rooms button {
  gap: 0.25rem;
  padding-inline: 0.5rem 0.65rem;
  border: 1px solid var(--border);
  border-radius: 1rem;
  background: var(--card);
  font-weight: 400;
}

.rooms button :global(svg) { color: var(--tone) }

.rooms button[aria-pressed="true"] {
  border-color: var(--tone);
  background: var(--tone-soft);
  color: var(--tone);
  font-weight: 600;
}

.comparison {
  --columns: 8.5rem minmax(0, 1fr) 7.5rem minmax(0, 1fr);
  flex: none;
  overflow: hidden;
  border: 1px solid var(--border);
  border-radius: 0.8rem;
  background: var(--card);
}

.sides { display: grid; grid-template-columns: var(--columns); padding: 0.6rem 1rem 0.75rem }
.sides figure { margin: 0 }
.sides figure:first-child { grid-column: 2 }

figcaption {
  display: flex;
  align-items: baseline;
  gap: 0.4rem;
  margin: 0 0 0.3rem;
  color: var(--foreground);
}

figcaption small { flex: none; color: var(--muted-foreground) }

figcaption b {
  overflow: hidden;
  font: 700 1.1rem var(--font-heading);
  text-overflow: ellipsis;
  white-space: nowrap;
}

/* The pictures give way first, so that a laptop shows every row without scrolling. */
.sides :global(.picture) { max-width: max(13rem, (100dvh - 39rem) * 2.25) }

.seal {
  display: grid;
  place-content: center;
  justify-items: center;
  gap: 0.3rem;
  color: var(--tone);
  font-size: 0.85rem;
  font-weight: 600;
}

.seal span {
  display: grid;
  place-items: center;
  width: 3.2rem;
  height: 3.2rem;
  border: 2px solid;
  border-radius: 50%;
  background: var(--tone-soft);
}

.seal :global(svg) { width: 1.6rem; height: 1.6rem }

ul { margin: 0; padding: 0; list-style: none }

li {
  display: grid;
  grid-template-columns: var(--columns);
  align-items: center;
  min-height: 2.1rem;
  margin: 0;
  padding: 0.15rem 1rem;
  border-top: 1px solid var(--border);
}

li:not([data-outcome="same"]) { background: var(--tone-soft) }

.aspect {
  display: flex;
  align-items: center;
  gap: 0.5rem;
  color: var(--aspect-ink);
  font-size: 0.85rem;
}

.offer-side {
  display: flex;
  flex-wrap: wrap;
  align-items: center;
  justify-content: space-between;
  gap: 0.1rem 0.5rem;
}

.offer-side > :global(button) {
  border: 1px solid var(--border);
  background: var(--card);
  font-weight: 400;
}

.outcome { color: var(--tone); font-size: 0.8rem; font-weight: 600; text-align: center }
.silent { color: var(--muted-foreground); font-style: italic }

@media (height < 880px) {
  li { min-height: 1.7rem; padding-block: 0 }
  .sides { padding-block: 0.4rem 0.5rem }
}

@media (width < 700px) {
  .comparison { --columns: minmax(0, 1fr) 5rem minmax(0, 1fr) }
  .sides, li { padding-inline: 0.6rem }
  .sides figure:first-child { grid-column: 1 }
  figcaption { display: grid; gap: 0 }
  .seal { text-align: center }
  .sides :global(.picture) { max-width: none }
  .aspect { grid-column: 1 / -1; font-size: 0.75rem }
  li { padding-block: 0.35rem }
}
