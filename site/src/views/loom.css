section {
  padding: 0.6rem clamp(0.6rem, 2vw, 1.25rem) 0.3rem;
  border: 1px solid var(--edge);
  border-radius: 20px;
  background: var(--surface);
}

header { display: flex; flex-wrap: wrap; align-items: center; gap: 0.5rem }
h2 { margin-inline-end: 0.75rem; font-size: 1.25rem }
.tick { margin-inline-start: auto; color: var(--soft-ink) }

/* Where room is short, the chart comes before its controls and the heading goes. A screen asks for
   that with `--loom-chart-first: ;`. While it's unset, the two variables that are made from it have
   no value, so their fallbacks are used. */
section {
  --layout: var(--loom-chart-first) flex;
  --heading: var(--loom-chart-first) none;
  display: var(--layout, block);
  flex-direction: column-reverse;
}

h2 { display: var(--heading, block) }

/* Room is short on every screen of an upright phone. */
@media (max-width: 40rem) {
  section { --loom-chart-first: ; padding-block: 0.3rem 0.8rem }
}
