h2 { outline: none }
ul { display: grid; gap: 0.5rem; margin: 0.2rem 0; padding: 0 }

li {
  display: flex;
  align-items: center;
  gap: 0.7rem;
  margin: 0;
  padding: 0.6rem 0.8rem;
  border-radius: 12px;
  background: color-mix(in srgb, currentColor 11%, transparent);
  color: var(--bad);
}

.won { color: var(--good) }
li span { color: var(--ink) }
li :global(svg) { flex: none; width: 1.4rem; height: 1.4rem }

.onward { display: flex; flex-wrap: wrap; gap: 0.5rem }
.onward button { flex: auto }

@media (max-width: 40rem) {
  li { padding-block: 0.4rem }
}
