.drum-bass { --skin: #a4683f; --hair: #ddd5d0; --blink: 5.3s }
.drum-conga { --skin: #8a5333; --hair: #4a2a24; --blink: 6.1s }
.drum-block { --skin: #e6b184; --hair: #54403f; --blink: 4.7s }
.drum-bell { --skin: #c58a5a; --hair: #63342a; --blink: 7.1s }
.drum-cymbal { --skin: #f1c6a4; --hair: #cf6134; --blink: 5.9s }

/* As the fire dies, each color fades into a silhouette, and only the shirts' trim glows on. */
.lit * {
  --shaded: color-mix(in srgb, var(--paint) calc(100% * var(--firelight)), var(--unlit, #0b0820));
  fill: var(--shaded);
  transition: fill 0.6s, stroke 0.6s;
}

.lit :is(.trim, .mouth, .sleeve, .rope, .groove, .stand) {
  fill: none;
  stroke: var(--shaded);
  stroke-width: var(--line, 2);
  stroke-linecap: round;
  stroke-linejoin: round;
}

.shadow { --paint: #000; opacity: 0.3 }
.legs { --paint: color-mix(in srgb, var(--drum) 35%, #20142e) }
.shirt { --paint: color-mix(in srgb, var(--drum) 78%, #20142e) }
.sleeve { --paint: var(--drum); --line: 13 }
.skin { --paint: var(--skin) }
.hair { --paint: var(--hair) }
.mouth, .hollow { --paint: #3a1a14 }
.wood { --paint: #753a20 }
.pale-wood { --paint: #c98446 }
.hide, .rope, .trim { --paint: #f6e3bd }
.trim { --unlit: var(--drum) }
.brass { --paint: #edbe52 }
.groove { --paint: #b3832b; --line: 1.5 }
.stand { --paint: #a79bb0; --line: 4 }

.ripple { fill: none; stroke: var(--drum); stroke-width: 3 }

.beads, .eyes { opacity: var(--firelight); transition: opacity 0.6s }
.beads { fill: var(--drum); fill-opacity: 0.3 }
.counted { fill-opacity: 1 }

text { text-anchor: middle; font-family: var(--font-heading) }
.name { fill: #f3e7d6; font-size: 18px }
.count { fill: var(--drum); font-size: 26px; font-weight: 700 }
.bubble path { fill: #fff8ea }
.bubble text { fill: #2a1b47; font-size: 18px; font-style: italic; font-weight: 700 }

@media (prefers-reduced-motion: no-preference) {
  .eyes { animation: blink var(--blink) infinite }
}

@keyframes blink {
  0%, 96%, 100% { scale: 1 1 }
  98% { scale: 1 0.1 }
}

@media (max-width: 40rem) {
  .name { font-size: 24px }
}
