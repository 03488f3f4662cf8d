@import "stet/look";

@palette { color: #7a5bd6 }

:root {
  --font-heading: "Iowan Old Style", "Palatino Linotype", Palatino, "Liberation Serif", serif;
  --radius: 12px;
  --night: #0e0b1c;
  --surface: #19142b;
  --edge: #332a4d;
  --ink: #f6ecdd;
  --soft-ink: #b9aecb;
  --flame: #ffb454;
  --good: #8fe3a4;
  --bad: #ff9d94;
}

html, body, main { background: var(--night); color: var(--ink) }

/* The table takes its colors from these. */
main {
  --background: var(--surface);
  --muted: #251e3d;
  --border: var(--edge);
  --muted-foreground: var(--soft-ink);
}

dialog { background: var(--surface) }

h1, h2, h3, p { margin: 0 }
h1, h2, h3 { font-family: var(--font-heading); letter-spacing: 0 }

button { min-height: 2.6rem; border-color: var(--edge); background: #251e3d; color: var(--ink) }
button:hover:enabled { filter: brightness(1.07) }
button.primary { background: var(--flame); color: #2a1500; font-weight: 700 }
button.danger { background: var(--bad); color: #2a1500; font-weight: 700 }
button.quiet { border-color: transparent; background: none; box-shadow: none; color: var(--soft-ink) }
:focus-visible { outline-color: var(--ink) }

/* Each drum keeps its color on the stage, on the chart and on its buttons. */
.drum-bass { --drum: #ff7a66 }
.drum-conga { --drum: #ffc857 }
.drum-block { --drum: #5fd6a8 }
.drum-bell { --drum: #6cb8ff }
.drum-cymbal { --drum: #d59bff }
