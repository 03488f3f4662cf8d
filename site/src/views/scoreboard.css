.scoreboard { display: flex; flex-wrap: wrap; align-items: center; gap: 0 1rem; color: var(--soft-ink) }
.rounds { display: flex; gap: 0.25rem }
b { color: var(--ink) }

span {
  --left: transparent;
  --right: transparent;
  width: 0.9rem;
  height: 0.9rem;
  border: 1px solid #5a4e7c;
  border-radius: 50%;
  background: linear-gradient(to right, var(--left) 50%, var(--right) 50%);
}

.next { border: 2px solid var(--flame) }
.played { --left: #4a3f69; --right: #4a3f69; border: 0 }
.caught { --left: var(--good) }
.named { --right: var(--good) }
