section {
  padding: 0.75rem clamp(0.6rem, 2vw, 1.25rem) 0.4rem;
  border: 1px solid var(--edge);
  border-radius: 20px;
  background: var(--surface);
}

header { display: flex; flex-wrap: wrap; align-items: center; gap: 0.5rem; margin-bottom: 0.4rem }
h2 { margin-inline-end: 0.75rem; font-size: 1.25rem }
label { margin-inline-start: auto; color: var(--soft-ink) }
