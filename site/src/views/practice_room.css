.room { display: flex; flex-direction: column; gap: inherit }

/* This keeps "Start the drums" on a phone's first screen, even under the notice of a stop. */
@media (max-width: 40rem) {
  .room { gap: 0.35rem }
  .primary { margin-top: 0.3rem }
}
