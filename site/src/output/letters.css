article > header { display: flex; flex-wrap: wrap; align-items: center; gap: 0.4rem }
h3 { flex: 1 1 auto; margin: 0; font: 700 1.3rem var(--font-heading); overflow-wrap: anywhere }
h3 small { margin-inline-start: 0.4rem; font: 0.85rem var(--font-sans) }
small { color: var(--muted-foreground) }

.topic {
  display: grid;
  grid-template-columns: minmax(0, 1fr) minmax(0, 2.2fr);
  gap: 0.4rem 1.5rem;
  margin-top: 0.8rem;
  padding-top: 0.8rem;
  border-top: 1px solid var(--border);
  overflow-wrap: anywhere;
}

.topic p { display: grid; align-content: start; justify-items: start; margin: 0 }
.link { color: inherit; font-weight: 600; text-align: start; white-space: normal }

ul { display: grid; gap: 0.5rem; margin: 0; padding: 0; list-style: none }
li { display: flex; align-items: center; justify-content: space-between; gap: 1rem; margin: 0 }
li > :global(button) { flex: none }

@media (width < 700px) {
  .topic { grid-template-columns: minmax(0, 1fr) }
}
