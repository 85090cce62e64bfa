.standing { margin: 0; display: flex; flex-wrap: wrap; align-items: center; gap: 0.2rem 0.5rem }

footer {
  position: sticky;
  bottom: 0;
  display: grid;
  gap: 0.5rem;
  padding-block: 0.25rem 0.9rem;
  background: var(--paper);
  box-shadow: 0 -0.4rem 0.4rem -0.1rem var(--paper);
}

.reason { margin: 0 }
.reason span { color: var(--tone); font-weight: 600; overflow-wrap: anywhere }

.verdicts { display: flex; flex-wrap: wrap; gap: 0.5rem }

.verdicts input {
  flex: 1 1 14rem;
  width: auto;
  height: auto;
  min-height: 2.6rem;
  background: var(--card);
}

.verdicts button {
  min-height: 2.6rem;
  padding-inline: 0.9rem;
  border: 1px solid var(--border);
  background: var(--card);
  color: var(--tone);
  font-weight: 600;
}

.verdicts button:hover:enabled { border-color: var(--tone) }
.verdicts button:disabled { background: none; color: var(--muted-foreground); box-shadow: none }

.verdicts kbd {
  min-width: 1.2rem;
  padding: 0;
  border: 1px solid;
  background: none;
  color: inherit;
  box-shadow: none;
  font-size: 0.7rem;
  opacity: 0.7;
}

.verdicts .found { border-color: var(--tone); background: var(--tone); color: var(--background) }

@media (width < 600px) {
  .verdicts { display: grid; grid-template-columns: repeat(4, auto); gap: 0.35rem }
  .verdicts button { gap: 0.2rem; padding-inline: 0.3rem }
  .verdicts input { grid-column: 1 / -1; width: 100% }
}
