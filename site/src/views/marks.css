div { position: absolute; inset-block: var(--margin) }

.darkness {
  right: 0;
  display: grid;
  place-items: center;
  padding: 0.5rem;
  border-radius: 10px;
  background: var(--night);
  color: var(--soft-ink);
  font: italic 1.1rem var(--font-heading);
  text-align: center;
}

.tap { border-left: 2px solid var(--flame) }

.tap span {
  position: absolute;
  top: 100%;
  left: -1px;
  padding-inline: 0.45rem;
  border-radius: 4px;
  background: var(--flame);
  color: #2a1500;
  font-size: 0.75rem;
  font-weight: 700;
  white-space: nowrap;
}

.window { border-left: 1px dashed var(--soft-ink); background: #ffffff14 }

.window span {
  position: absolute;
  inset: auto 0 100%;
  color: var(--soft-ink);
  font-size: 0.75rem;
  text-align: center;
}
