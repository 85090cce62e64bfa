header {
  display: grid;
  grid-template-columns: minmax(0, 1fr) auto;
  align-items: start;
  scroll-margin-top: 10rem;
}

.source { margin-bottom: 0.5rem; color: var(--muted-foreground); overflow-wrap: anywhere }
.source strong, .source code { color: var(--foreground) }
.source code { margin-inline: 0.3rem }

.remove { margin-top: -0.2rem; color: var(--muted-foreground) }

.gloss {
  grid-column: 1 / -1;
  display: flex;
  flex-wrap: wrap;
  gap: 0.5rem;
  margin: 0;
  padding: 0;
  list-style: none;
}

.gloss li { margin: 0; max-width: 100% }

.word {
  display: grid;
  justify-items: start;
  gap: 0;
  padding: 0.35rem 0.85rem 0.45rem;
  border: 1.5px solid transparent;
  border-radius: 0.6rem;
  background: var(--aspect-tint, var(--secondary));
  color: var(--aspect-ink, var(--muted-foreground));
  text-align: start;
  overflow-wrap: anywhere;
}

.word:hover { border-color: currentColor }
.word b { font: 700 1.5rem/1.25 var(--font-code) }
.word span { display: flex; align-items: center; gap: 0.3rem; font-size: 0.82rem }

.word[data-source="unread"] {
  border: 1.5px dashed var(--warning-mark);
  background: var(--card);
  color: var(--warning);
}

@media (width < 1000px) {
  .word b { font-size: 1.15rem }
}
