.drums { display: grid; grid-auto-columns: minmax(0, 1fr); grid-auto-flow: column; gap: 0.4rem }

.drums button {
  flex-direction: column;
  gap: 0;
  min-height: 4rem;
  font-size: 0.875rem;
  padding: 0;
  border: 1px solid color-mix(in srgb, var(--drum) 55%, transparent);
  background: color-mix(in srgb, var(--drum) 14%, transparent);
}

.drums button:disabled { opacity: 0.35 }
.drums b { color: var(--drum); font: 700 1.6rem/1.1 var(--font-heading) }
