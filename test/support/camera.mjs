// Rule 3: films a round with different holes, and expects the same film each time. A frame is the
// whole document, so this needn't guess where a hole might show.
import assert from "node:assert/strict"
import { counts, firstBeat, openStudio, pieces, secondsFor } from "./studio.mjs"

// This runs in the page. Each frame of the film lists what has changed since the one before.
async function shoot(times, isTapping) {
  const frames = []
  let previous = []
  function photograph() {
    const unwritten = [...document.querySelectorAll("*")].map(element => {
      if (element.matches("canvas") || element.shadowRoot) throw new Error("this can't be filmed")
      const { localName, scrollLeft, scrollTop, checked } = element
      return `${[localName, scrollLeft, scrollTop, checked, element === document.activeElement]}`
    })
    const parts = [location.href, ...document.documentElement.outerHTML.split("<"), ...unwritten]
    const changes = [...parts.entries()].filter(([at, part]) => part !== previous[at])
    frames.push(`${parts.length} parts\n${changes.join("\n")}`)
    previous = parts
  }

  // A frame doesn't record how far a style's animation has run, and they only slow the filming.
  const still = new CSSStyleSheet()
  still.replaceSync("*, ::after { transition: none !important; animation: none !important }")
  document.adoptedStyleSheets.push(still)

  const { press, rollTo, draw } = window.studio
  photograph()
  await press("Start the drums")
  photograph()
  for (const time of times) {
    await rollTo(time)
    await (isTapping ? press("I heard a hole") : draw())
    photograph()
  }
  return frames
}

function everyFewBeats(piece, beats) {
  const step = beats * piece.beatSeconds
  return Array.from({ length: Math.ceil(secondsFor(piece) / step) }, (_, at) => (at + 1) * step)
}

// The times of a full film's frames. Without taps there's one in every beat. With them there's a
// tap and a frame every four beats, so that some are early, some catch the hole and some are late.
export function fullFilm(piece, isTapping) {
  return everyFewBeats(piece, isTapping ? 4 : 0.8)
}

// A short film has a frame every sixteen beats, and in the beats at and beside each of the holes.
// The first click is four beats early, and comes a tenth of a second after the press.
export function shortFilm(piece, isTapping, holes) {
  const beats = new Set(holes.flatMap(({ beat }) => [beat - 1, beat, beat + 1]))
  const near = [...beats].map(beat => 0.1 + (beat - firstBeat(piece) + 4.2) * piece.beatSeconds)
  return [...near, ...everyFewBeats(piece, 16)].sort((a, b) => a - b)
}

async function film(tab, piece, times, isTapping) {
  const frames = await tab.run(shoot, times, isTapping)

  // A page that had stopped drawing would give nothing away either.
  const tapState = isTapping ? "Marked at beat" : "Ears only now"
  const atFirst = firstBeat(piece) === 1 ? "Learn the weave" : "Wait for the first beat"
  for (const words of [atFirst, tapState, "The drums have stopped"]) {
    assert.ok(frames.some(frame => frame.includes(words)), `no frame says "${words}"`)
  }
  return frames
}

// This goes a line at a time, so that a failure shows just the part that differs.
function assertSameFilm(film, expected) {
  const [lines, due] = [film, expected].map(frames => frames.join("\n\f").split("\n"))
  for (const [at, line] of due.entries()) assert.equal(lines[at], line)
  assert.equal(lines.length, due.length)
}

// Answers as soon as the opening is over, which is the quickest way to learn a hole.
async function playUnfilmed(studio, piece) {
  await studio.press("Start the drums")
  await studio.listen((4 * counts[piece.circle.at(-1)] - firstBeat(piece) + 7) * piece.beatSeconds)
  await studio.press("I heard a hole", "I can't tell who")
  return studio.toldHole()
}

// This runs in the page.
function restore(session, local) {
  sessionStorage.clear()
  localStorage.clear()
  Object.assign(sessionStorage, session)
  Object.assign(localStorage, local)
}

// Returns a function that goes back to what's saved now, and presses the button that leads to a
// round. It takes a seed, which decides the hole.
export async function bookmark(tab, button) {
  const saved = await tab.run(() => [{ ...sessionStorage }, { ...localStorage }])
  return async seed => {
    await tab.run(restore, ...saved)
    const studio = await openStudio(tab)
    await studio.press(button)

    // The seed comes last, since the record's tables draw random ids as they appear.
    await studio.reseed(seed)
    return studio
  }
}

// Plays a new night up to this round, and returns a bookmark for it.
export async function bookmarkRound(tab, number) {
  await tab.run(() => sessionStorage.clear())
  let deal = await bookmark(tab, "Play")
  for (const piece of pieces.slice(0, number - 1)) {
    await playUnfilmed(await deal(1), piece)
    deal = await bookmark(tab, "Carry on")
  }
  return deal
}

// Finds seeds whose holes have, between them, each of these drums and kinds.
async function findHoles(deal, piece, wanted) {
  const unseen = new Set(wanted)
  const found = new Map()
  for (let seed = 100; unseen.size > 0; seed += 100) {
    assert.ok(seed < 6000, `no hole was dealt for ${[...unseen]}`)
    const hole = await playUnfilmed(await deal(seed), piece)
    const due = piece.circle.filter(drum => hole.beat % counts[drum] === 0)
    const kind = due.length > 1 ? "buried" : "exposed"
    if (!unseen.has(hole.drum) && !unseen.has(kind)) continue
    unseen.delete(hole.drum)
    unseen.delete(kind)
    found.set(seed, hole)
    console.log(`${piece.circle}: ${hole.drum} skips beat ${hole.beat}, ${kind}`)
  }
  return found
}

// `deal` is a bookmark, `wanted` lists drums and kinds, and `timesOf` is `fullFilm` or `shortFilm`.
export async function compareHoles(tab, deal, piece, wanted, timesOf) {
  const holes = await findHoles(deal, piece, wanted)
  for (const isTapping of [false, true]) {
    const times = timesOf(piece, isTapping, [...holes.values()])
    let firstFilm
    for (const [seed, hole] of holes) {
      const studio = await deal(seed)
      const frames = await film(tab, piece, times, isTapping)
      firstFilm ??= frames
      assertSameFilm(frames, firstFilm)
      await studio.press("I can't tell who")
      assert.deepEqual(await studio.toldHole(), hole)
    }
  }
}
