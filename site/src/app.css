main {
  display: grid;
  grid-template-columns: minmax(0, 1fr);
  gap: 1rem;
  max-width: 76rem;
  margin-inline: auto;
  padding: 1rem clamp(0.6rem, 2.5vw, 1.5rem) 2rem;
  outline: none;
}

h1 { font-size: clamp(1.35rem, 3vw, 1.9rem) }
