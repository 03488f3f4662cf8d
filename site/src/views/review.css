.review { display: contents }
h2 { outline: none }
ul { display: grid; gap: 0.5rem; margin: 0.2rem 0; padding: 0 }

li {
  display: flex;
  align-items: center;
  gap: 0.7rem;
  margin: 0;
  padding: 0.6rem 0.8rem;
  border-radius: 12px;
  background: color-mix(in srgb, currentColor 11%, transparent);
  color: var(--bad);
}

.won { color: var(--good) }
li span { color: var(--ink) }
li :global(svg) { flex: none; width: 1.4rem; height: 1.4rem }

.onward { display: flex; flex-wrap: wrap; gap: 0.5rem }
.onward button { flex: auto }

/* The rest of this file is the replay's layout on a phone. It moves the parts that review.stet gives
   a class, and changes their insides only by the variables that chart.css and loom.css offer. */

/* Upright, the words come first, then the chart, and then the drummers. */
@media (max-width: 40rem) {
  .review .answer { display: contents }
  .review :is(.words, .drummers) { border: 1px solid var(--edge); border-radius: 20px }
  .review .words { gap: 0.5rem; padding-block: 0.7rem; background: var(--surface); line-height: 1.3 }
  .review .drummers { order: 1 }
  li { padding-block: 0.4rem }
}

/* On its side, a phone has who skipped, the verdicts and the chart, and all else below them. One
   that's narrow gets the rules above as well. */
@media (max-height: 30rem) and (min-width: 32rem) {
  .review { display: flex; flex-flow: row wrap; align-items: baseline; gap: 0.4rem 1rem }
  .review :is(.answer, .words) { display: contents }
  .review :is(.replay, .drummers, ul, .cover, .unrecorded, .onward) { width: 100% }
  .cover, .unrecorded, .onward { order: 1 }
  .review .drummers { order: 2; height: auto; max-height: 100svh; border-radius: 20px }

  #who-skipped { font-size: 1.25rem }
  ul { grid-template-columns: 1fr 1fr; margin: 0 }
  li { padding-block: 0.25rem; font-size: 0.9rem; line-height: 1.25 }

  .review .replay {
    --loom-chart-first: ;
    --chart-margin: 1.15rem;

    /* Five lanes share the height that's left. At 568 by 320, the page's header, who skipped and the
       verdicts take 9.6rem, the chart's two margins 2.3rem, and its scrollbar 0.6rem. */
    --all-but-lanes: 12.5rem;
    --chart-lane: clamp(1.5rem, (100svh - var(--all-but-lanes)) / 5, 2.2rem);

    /* The playhead starts up to 22 beats before the hole, and both have to show. */
    --chart-beat: min(1.25rem, 100cqw / 30);
    padding-block: 0 0.8rem;
  }
}
