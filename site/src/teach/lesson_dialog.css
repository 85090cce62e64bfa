h2 code { font-size: 0.9em }
form > p.today { margin-top: -0.6rem; color: var(--muted-foreground) }

.words { display: flex; flex-wrap: wrap; gap: 0.3rem }
.words button { font-family: var(--font-code) }
.words button[aria-pressed="true"] { background: var(--primary); color: var(--primary-foreground) }
.words small { width: 100%; color: var(--muted-foreground) }

section { padding: 0.7rem 0.85rem; border-radius: 0.6rem; background: var(--paper) }
h3 { margin: 0; font: 600 0.9rem var(--font-sans) }
ul { max-height: 11rem; margin: 0; padding: 0; overflow: auto; list-style: none }

li {
  display: flex;
  flex-wrap: wrap;
  justify-content: space-between;
  gap: 0 1rem;
  margin: 0.35rem 0 0;
  font-size: 0.85rem;
}

li span { color: var(--muted-foreground) }
li.withdrawn span { color: var(--destructive); font-weight: 600 }

.scope {
  display: flex;
  align-items: center;
  gap: 0.4rem;
  color: var(--muted-foreground);
  font-size: 0.85rem;
}
