.star { fill: #fff3d9; opacity: calc(0.95 - 0.5 * var(--firelight)); transition: opacity 2s }
.moon { fill: #f6e7c1 }
.pine { fill: #130f28 }
.ground { fill: #1b1329 }
.glow { opacity: calc(0.12 + 0.88 * var(--firelight)); transition: opacity 0.6s }
.log { stroke: #4a2719; stroke-width: 14; stroke-linecap: round }

.flames { scale: var(--flame-size); transition: scale 0.6s }

@media (prefers-reduced-motion: no-preference) {
  .flames path { animation: flicker 1.3s ease-in-out infinite alternate }
  .flames path:nth-child(2) { animation-duration: 0.83s }
  .flames path:nth-child(3) { animation-duration: 0.59s }
}

@keyframes flicker {
  from { transform: skewX(-4deg) scaleY(0.93) }
  to { transform: skewX(4deg) scaleY(1.04) }
}
