.queue { display: grid; grid-template-columns: 19.5rem minmax(0, 1fr); height: 100% }

aside { overflow: auto; border-inline-end: 1px solid var(--border); background: var(--card) }
aside ul { margin: 0; padding: 0; list-style: none }

aside h2 {
  padding: 1rem 1rem 0.4rem;
  color: var(--muted-foreground);
  font: 600 0.75rem var(--font-sans);
  letter-spacing: 0.06em;
  text-transform: uppercase;
}

.offer {
  display: grid;
  grid-template-columns: minmax(0, 1fr) auto;
  align-items: center;
  gap: 0.1rem 0.4rem;
  width: 100%;
  padding: 0.55rem 0.75rem 0.55rem 1rem;
  border-radius: 0;
  text-align: start;
}

.offer:hover { background: var(--muted) }
.offer[aria-current="true"] { background: var(--selected); box-shadow: inset 3px 0 var(--primary) }
.offer code { grid-column: 1 / -1; font-size: 0.85rem; font-weight: 600 }
.offer small { color: var(--muted-foreground) }
.offer code, .offer small { overflow: hidden; text-overflow: ellipsis; white-space: nowrap }

article {
  display: flex;
  flex-direction: column;
  gap: 0.75rem;
  overflow: auto;
  padding: 1rem max(1.5rem, 50% - 44rem) 0;
}

.all-clear { align-items: center; justify-content: center; padding-block: 3rem; text-align: center }

.all-clear > :global(svg) {
  width: 4.5rem;
  height: 4.5rem;
  color: var(--warning-mark);
  stroke-width: 1.25;
}

.all-clear h2 { font-size: 1.8rem }

@media (width < 1000px) {
  .queue { grid-template-columns: minmax(0, 1fr); height: auto }
  aside { order: 1; border: 0 }
  article { overflow: visible; padding-inline: 0.75rem }
}
