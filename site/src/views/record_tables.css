.record {
  display: grid;
  grid-template-columns: repeat(auto-fit, minmax(min(100%, 17rem), 1fr));
  gap: 0.3rem 1.5rem;
  padding: 0.6rem clamp(1rem, 2.2vw, 1.75rem) 1rem;
  outline: none;
}

header, p { grid-column: 1 / -1 }
header { display: flex; align-items: center; justify-content: space-between; min-height: 2.6rem }
h3 { font-size: 1.25rem }
p { color: var(--soft-ink) }

.record :global(:is(tr, th, td)) { height: auto; background: var(--surface) }
.record :global(:is(th, td)) { padding: 0.3rem 0.4rem }
.skipper { color: var(--drum) }
