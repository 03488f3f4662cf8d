section {
  padding: 0.6rem clamp(0.6rem, 2vw, 1.25rem) 0.3rem;
  border: 1px solid var(--edge);
  border-radius: 20px;
  background: var(--surface);
}

header { display: flex; flex-wrap: wrap; align-items: center; gap: 0.5rem }
h2 { margin-inline-end: 0.75rem; font-size: 1.25rem }
.tick { margin-inline-start: auto; color: var(--soft-ink) }

/* On a phone the chart comes before its controls, so that it's in view when a replay starts. */
@media (max-width: 40rem) {
  section { display: flex; flex-direction: column-reverse; padding-block: 0.3rem 0.8rem }
  h2 { display: none }
}
