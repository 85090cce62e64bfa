h3 { margin: 0.4rem 0 -0.4rem; font: 700 1.25rem var(--font-heading) }
h3, li { overflow-wrap: anywhere }

ul {
  display: grid;
  grid-template-columns: repeat(auto-fill, minmax(15.5rem, 1fr));
  gap: 0.9rem;
  margin: 0;
  padding: 0;
  list-style: none;
}

li { margin: 0 }

.room {
  display: flex;
  flex-direction: column;
  gap: 0.5rem;
  padding: 0.6rem;
  border: 1px solid var(--border);
  border-radius: 0.8rem;
  background: var(--card);
}

.room h4 { margin: 0; font: 700 1.1rem var(--font-heading) }

.room footer {
  display: flex;
  align-items: center;
  justify-content: space-between;
  margin-top: auto;
  color: var(--muted-foreground);
}

.promises { display: flex; flex-wrap: wrap; gap: 0.25rem; margin: 0 }

.promises span {
  padding: 0.05rem 0.45rem;
  border-radius: 0.35rem;
  background: var(--aspect-tint);
  color: var(--aspect-ink);
  font-size: 0.8rem;
}

.add {
  display: grid;
  place-content: center;
  justify-items: center;
  gap: 0.3rem;
  width: 100%;
  height: 100%;
  min-height: 5rem;
  border: 1.5px dashed var(--input);
  border-radius: 0.8rem;
  color: var(--muted-foreground);
}

.add:hover { background: var(--card); color: var(--foreground) }
