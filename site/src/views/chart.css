/* A screen can resize the chart by these, as review.css does for a phone on its side:
     --chart-lane    the height of a lane
     --chart-margin  the room for the marks' labels, above the lanes and below them
     --chart-beat    the least width of a beat when it's spread out, where 100cqw is all that shows
   review.css counts on the chart's height being just its lanes, two margins and a scrollbar. */
.chart {
  --lane: var(--chart-lane, 2.2rem);
  --margin: var(--chart-margin, 1.4rem);
  display: flex;
  gap: 0.5rem;
}

.labels { flex: none; padding-block: var(--margin) }

.label {
  display: flex;
  justify-content: start;
  gap: 0.45rem;
  width: 100%;
  height: var(--lane);
  min-height: 0;
  padding: 0.6rem 0.3rem 0;
  border: 0;
  background: none;
  box-shadow: none;
  opacity: 1;
}

.label:disabled { cursor: default }
.label b { width: 1.3rem; color: var(--drum); font: 700 1.25rem var(--font-heading) }
.label span { flex: 1; text-align: start }
.label[aria-pressed="true"] { opacity: 0.55 }
.hushed { opacity: 0.25 }

#chart-window {
  flex: 1;
  container-type: inline-size;
  overflow: auto hidden;
  scrollbar-color: var(--edge) transparent;
  scrollbar-width: thin;
}

#lanes { position: relative; overflow: hidden; padding-block: var(--margin) }
.spread #lanes { min-width: calc(var(--beats) * var(--chart-beat, 1.25rem)) }

.lane { position: relative; height: var(--lane) }
.lane svg { position: absolute; width: 100%; height: 62% }

.lane path {
  fill: none;
  stroke: var(--drum);
  stroke-opacity: 0.45;
  stroke-width: 1.5;
  vector-effect: non-scaling-stroke;
}

.stroke, .hole {
  --size: min(0.9rem, 140cqw / var(--beats));
  position: absolute;
  top: 62%;
  z-index: 1;
  width: var(--size);
  height: var(--size);
  translate: -50% -50%;
  border-radius: 50%;
  background: var(--drum);
  color: #1a1020;
  font-size: 0;
  font-weight: 700;
  line-height: var(--size);
  text-align: center;
  transition: scale 0.35s, box-shadow 0.35s;
}

.spread .stroke { --size: 1.45rem; font-size: 0.68rem }
.sounding { scale: 1.3; box-shadow: 0 0 1rem var(--drum); transition: none }

.hole {
  --size: 1.75rem;
  outline: 2px dashed var(--drum);
  background: var(--night);
  box-shadow: 0 0 1.2rem 0.15rem var(--drum);
  color: var(--ink);
  font-size: 0.8rem;
}

.playhead { position: absolute; inset-block: var(--margin); width: 2px; translate: -50%; background: var(--ink) }

/* The fade shows that there's more to scroll to. */
.spread #chart-window:not(:focus-visible) {
  mask-image: linear-gradient(to right, transparent, #000 0.9rem calc(100% - 0.6rem), transparent);
}
