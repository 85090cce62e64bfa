.tally {
  display: grid;
  grid-template-columns: repeat(auto-fit, minmax(6.5rem, 1fr));
  gap: 0.6rem;
  margin: 0;
}

.tally div {
  padding: 0.6rem 0.9rem;
  border-radius: 0.7rem;
  background: var(--tone-soft, var(--secondary));
}

.tally dt {
  display: flex;
  align-items: center;
  gap: 0.3rem;
  color: var(--tone, var(--muted-foreground));
}

.tally dd { margin: 0; color: var(--tone); font: 700 1.8rem/1.2 var(--font-heading) }

.link {
  color: inherit;
  font-weight: 600;
  text-align: start;
  text-decoration: none;
  white-space: normal;
}

.link:hover { text-decoration: underline }
small { display: block; color: var(--muted-foreground) }
