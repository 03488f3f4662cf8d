.review { display: contents }
h2 { outline: none }
ul { display: grid; gap: 0.5rem; margin: 0.2rem 0; padding: 0 }

li {
  display: flex;
  align-items: center;
  gap: 0.7rem;
  margin: 0;
  padding: 0.6rem 0.8rem;
  border-radius: 12px;
  background: color-mix(in srgb, currentColor 11%, transparent);
  color: var(--bad);
}

.won { color: var(--good) }
li span { color: var(--ink) }
li :global(svg) { flex: none; width: 1.4rem; height: 1.4rem }

.onward { display: flex; flex-wrap: wrap; gap: 0.5rem }
.onward button { flex: auto }

@media (max-width: 40rem) {
  li { padding-block: 0.4rem }
}

/* A phone on its side has who skipped, the verdicts and the chart, and all else below them. */
@media (max-height: 30rem) and (min-width: 32rem) {
  .review { display: flex; flex-flow: row wrap; align-items: baseline; gap: 0.4rem 1rem }
  .review :global(:is(.hearth, .panel)) { display: contents }
  .review :global(:is(section, .stage)), ul, .cover, .unrecorded, .onward { width: 100% }
  .cover, .unrecorded, .onward { order: 1 }
  .review :global(.stage) { order: 2; height: auto; max-height: 100svh; border-radius: 20px }
  .review :global(section) { display: flex; flex-direction: column-reverse; padding-block: 0 0.8rem }
  .review :global(section h2) { display: none }
  .review :global(.chart) { --lane: clamp(1.5rem, (100svh - 12.5rem) / 5, 2.2rem); --margin: 1.15rem }

  /* The playhead starts up to 22 beats before the hole, and both have to show. */
  .review :global(#lanes) { min-width: calc(var(--beats) * min(1.25rem, 100cqw / 30)) }

  #who-skipped { font-size: 1.25rem }
  ul { grid-template-columns: 1fr 1fr; margin: 0 }
  li { padding-block: 0.25rem; font-size: 0.9rem; line-height: 1.25 }
}
