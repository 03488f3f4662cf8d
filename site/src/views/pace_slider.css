.pace { color: var(--soft-ink); font-size: 0.9rem; font-weight: 400 }
