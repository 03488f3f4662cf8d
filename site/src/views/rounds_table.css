button { min-width: 3.6rem; min-height: 2rem; padding-block: 0 }
.skipper { color: var(--drum) }
.marked { display: inline-flex; align-items: center; gap: 0.4rem; color: var(--soft-ink) }
.won { color: var(--good) }
.rounds { border: 1px solid var(--edge); border-radius: 20px; background: var(--surface); padding: 0.3rem 0.8rem }
