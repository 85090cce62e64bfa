.tour {
  display: flex;
  align-items: center;
  gap: 0.6rem;
  padding: 0.4rem 0.4rem 0.4rem 0.8rem;
  border: 1px solid var(--brass);
  border-radius: 0.6rem;
  background: color-mix(in srgb, var(--brass) 18%, var(--card));
}

p { flex: 1; margin: 0 }
button { flex: none }
button:not(.ghost) { background: var(--brass); color: var(--night); font-weight: 600 }

@media (width < 600px) {
  .tour { gap: 0.3rem; font-size: 0.8rem }
  .tour > :global(svg) { display: none }
}
