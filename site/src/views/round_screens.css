/* This leaves room for two lines, so that the pad never moves under a waiting finger. */
.prompt { min-height: 5rem }
.prompt p { margin-top: 0.25rem }

.pad {
  position: relative;
  flex-direction: column;
  gap: 0.2rem;
  min-height: 8rem;
  border: 2px dashed var(--edge);
  border-radius: 20px;
  background: none;
  color: var(--soft-ink);
  touch-action: none;
  transition: background-color 0.4s, color 0.4s;
}

.pad b { font: 700 1.7rem var(--font-heading) }
.pad small { color: inherit; font-size: 0.9rem }
.armed { border-color: transparent; background: var(--flame); color: #2a1500 }

.marked::after {
  position: absolute;
  inset: -2px;
  border-radius: 20px;
  animation: ring 0.5s ease-out;
  content: "";
}

@keyframes ring {
  from { box-shadow: 0 0 0 0 var(--ink) }
  to { box-shadow: 0 0 0 1rem transparent }
}

.answers { display: grid; gap: 0.4rem }
