section {
  padding: 0.4rem 1.25rem 0.8rem;
  border: 1px solid var(--edge);
  border-radius: 20px;
  background: var(--surface);
}

section :global(:is(tr, th, td)) { background: var(--surface) }

button { min-width: 3.6rem; min-height: 2rem; padding-block: 0 }
.skipper { color: var(--drum) }
.marked { display: inline-flex; align-items: center; gap: 0.4rem; color: var(--soft-ink) }
.won { color: var(--good) }
