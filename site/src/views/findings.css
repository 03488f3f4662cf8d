h2 { outline: none }
h3 { font-size: 1.1rem }
h3, .hint { grid-column: 1 / -1 }

.comparison {
  display: grid;
  grid-template-columns: auto 1fr minmax(6.5rem, auto);
  align-items: center;
  gap: 0.25rem 0.7rem;
  font-size: 0.9rem;
}

.bar { overflow: hidden; border-radius: 1rem; background: var(--edge) }
.has-rounds { background: color-mix(in srgb, var(--good) 35%, transparent) }
.bar div { height: 0.8rem; background: var(--bad) }
.tally { font-variant-numeric: tabular-nums }
