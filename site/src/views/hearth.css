.hearth {
  display: grid;
  grid-template-columns: minmax(0, 1fr);
  overflow: hidden;
  border: 1px solid var(--edge);
  border-radius: 20px;
  background: var(--surface);
}

@media (min-width: 52rem) {
  .hearth { grid-template: 1fr auto / minmax(0, 1fr) clamp(22rem, 36%, 27rem) }
  .panel { grid-area: 1 / 2 / span 2 }
}

.panel {
  display: flex;
  flex-direction: column;
  justify-content: center;
  gap: 0.8rem;
  padding: 1rem clamp(1rem, 2.2vw, 1.75rem);
  font-size: 1rem;
  line-height: 1.45;
}

.panel :global(h2) { font-size: clamp(1.45rem, 2.3vw, 1.8rem); line-height: 1.1 }
.panel :global(.primary) { min-height: 3rem; font-size: 1.05rem }
.panel :global(.hint) { color: var(--soft-ink); font-size: 0.9rem }
.panel :global(.eyebrow) { color: var(--flame); font-size: 0.85rem; font-weight: 700 }
