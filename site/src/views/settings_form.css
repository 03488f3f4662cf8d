fieldset { display: grid; gap: 0.1rem; min-width: 0; margin: 0; padding: 0; border: 0 }
legend { margin-bottom: 0.3rem; padding: 0; color: var(--soft-ink); font-size: 0.9rem; font-weight: 400 }

.choices { display: grid; grid-auto-columns: minmax(0, 1fr); grid-auto-flow: column; gap: 0.4rem }
.choices label { align-items: center; min-height: 2.2rem }

/* Each tick sits under its drum's button, and the whole width of that takes a press. */
.seat { display: flex; justify-content: center }
.seat input { width: 1.4rem; height: 1.4rem; margin: 0 }
