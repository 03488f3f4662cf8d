main {
  display: grid;
  grid-template-columns: minmax(0, 1fr);
  gap: 0.75rem;
  max-width: 76rem;
  margin-inline: auto;
  padding: 0.75rem clamp(0.6rem, 2.5vw, 1.5rem);
  outline: none;
}

header { display: flex; flex-wrap: wrap; align-items: center; justify-content: space-between; gap: 0.3rem 1rem }
h1 { font-size: clamp(1.35rem, 3vw, 1.9rem) }
h1 button { display: inline; min-height: 0; padding: 0; background: none; font: inherit }
.skipped { color: transparent; -webkit-text-stroke: 0.8px var(--flame) }
