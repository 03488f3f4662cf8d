#!/usr/bin/env node
// Rule 3: films a round once for each drummer who could skip, and expects the same film each time.
// A frame is the whole document, so this needn't guess where a gap might show.
// The whole circle is long, so it gets one gap of each kind, unless this is given --every-drummer.
import assert from "node:assert/strict"
import { withChromium } from "./support/chromium.mjs"
import { counts, openStudio, pieces, secondsFor } from "./support/studio.mjs"

// The whole circle, in a round that has either kind of gap.
const wholeCircle = 10

// This runs in the page. Each frame of the film lists what has changed since the one before.
async function shoot(seconds, step, isTapping) {
  const frames = []
  let previous = []
  function photograph() {
    const unwritten = [...document.querySelectorAll("*")].map(element => {
      if (element.matches("canvas") || element.shadowRoot) throw new Error("this can't be filmed")
      const { localName, scrollLeft, scrollTop, checked } = element
      return `${[localName, scrollLeft, scrollTop, checked, element === document.activeElement]}`
    })
    const parts = [location.href, ...document.documentElement.outerHTML.split("<"), ...unwritten]
    const changes = [...parts.entries()].filter(([at, part]) => part !== previous[at])
    frames.push(`${parts.length} parts\n${changes.join("\n")}`)
    previous = parts
  }

  // A frame doesn't record how far a style's animation has run, and they only slow the filming.
  const still = new CSSStyleSheet()
  still.replaceSync("*, ::after { transition: none !important; animation: none !important }")
  document.adoptedStyleSheets.push(still)

  const { press, rollTo, draw } = window.studio
  photograph()
  await press("Start the drums")
  photograph()
  for (let time = step; time < seconds + step; time += step) {
    await rollTo(time)
    await (isTapping ? press("I heard a hole") : draw())
    photograph()
  }
  return frames
}

// Without taps there's a frame in every beat. With them there's a tap and a frame every four beats,
// so that some are early, some catch the gap and some are late.
async function film(tab, piece, isTapping) {
  const step = piece.beatSeconds * (isTapping ? 4 : 0.8)
  const frames = await tab.run(shoot, secondsFor(piece), step, isTapping)

  // A page that had stopped drawing would give nothing away either.
  const tapState = isTapping ? "Marked at beat" : "Ears only now"
  for (const words of ["Learn the weave", tapState, "The drums have stopped"]) {
    assert.ok(frames.some(frame => frame.includes(words)), `no frame says "${words}"`)
  }
  return frames
}

async function playUnfilmed(studio, piece) {
  await studio.press("Start the drums")
  await studio.listen(secondsFor(piece))
  await studio.press("I can't tell who")
  return studio.toldGap()
}

// `deal` goes back to just before the round, with a seed that decides its gap.
async function compareGaps(tab, deal, piece, drums, kinds) {
  const unseen = new Set([...drums, ...kinds])
  const firstFilms = new Map()
  for (let seed = 1; unseen.size > 0; seed++) {
    assert.ok(seed < 60, `no gap was dealt for ${[...unseen]}`)
    const gap = await playUnfilmed(await deal(seed), piece)
    const due = piece.circle.filter(drum => gap.beat % counts[drum] === 0)
    const kind = due.length > 1 ? "buried" : "exposed"
    if (!unseen.has(gap.drum) && !unseen.has(kind)) continue
    unseen.delete(gap.drum)
    unseen.delete(kind)

    console.log(`${piece.circle}: ${gap.drum} skips beat ${gap.beat}, ${kind}`)
    for (const isTapping of [false, true]) {
      const studio = await deal(seed)
      const frames = await film(tab, piece, isTapping)
      if (!firstFilms.has(isTapping)) firstFilms.set(isTapping, frames)
      for (const [at, frame] of firstFilms.get(isTapping).entries()) assert.equal(frames[at], frame)
      await studio.press("I can't tell who")
      assert.deepEqual(await studio.toldGap(), gap)
    }
  }
}

// This runs in the page.
function restoreNight(saved) {
  sessionStorage.clear()
  Object.assign(sessionStorage, saved)
}

await withChromium(async openTab => {
  const tab = await openTab()
  for (let round = 1; round <= wholeCircle; round++) {
    const saved = await tab.run(() => ({ ...sessionStorage }))
    async function deal(seed) {
      await tab.run(restoreNight, saved)
      const studio = await openStudio(tab, { seed })
      await studio.press(round === 1 ? "Play" : "Carry on")
      return studio
    }

    const piece = pieces[round - 1]
    if (round === 1) {
      await compareGaps(tab, deal, piece, piece.circle, [])
    } else if (round === wholeCircle) {
      const drums = process.argv.includes("--every-drummer") ? piece.circle : []
      await compareGaps(tab, deal, piece, drums, ["exposed", "buried"])
    } else {
      await playUnfilmed(await deal(1), piece)
    }
  }
})
