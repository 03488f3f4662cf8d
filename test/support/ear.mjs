// Listens to a tape. A sound is a list of samples for each ear.
import assert from "node:assert/strict"
import { counts, firstBeat, sampleRate } from "./studio.mjs"

// No drum rings for longer than this.
export const ringSeconds = 0.75

const samples = seconds => Math.round(seconds * sampleRate)

const peak = wave => wave.reduce((most, sample) => Math.max(most, Math.abs(sample)), 0)

export const cut = (sound, { from, to }) => sound.map(ear => ear.slice(samples(from), samples(to)))

export const loudness = (tape, stretch) => Math.max(...cut(tape, stretch).map(peak))

export function assertSilent(tape, stretch) {
  assert.equal(loudness(tape, stretch), 0, "the stopped round plays on")
}

// When a sound begins, in seconds.
export function onset(sound) {
  const at = sound[0].findIndex((left, at) => Math.abs(left + sound[1][at]) > 1e-6)
  assert.ok(at >= 0, "nothing was heard")
  return at / sampleRate
}

// Tries each drum alone, as a player does before a round, and returns their stretches of tape.
export async function tryDrums(studio, piece) {
  const tries = new Map()
  for (const drum of piece.circle) {
    await studio.press(`Hear ${drum}`)
    tries.set(drum, await studio.listen(1))
  }
  return tries
}

// The voice of each drum that was tried. Each has to be plain in either ear, and higher than the
// one before it.
export function learnVoices(tape, tries) {
  const voices = new Map()
  let lastCrossings = 0
  for (const [drum, stretch] of tries) {
    const sound = cut(tape, stretch)
    for (const ear of sound) assert.ok(peak(ear) > 0.05, `${drum} can hardly be heard`)
    const from = onset(sound)
    const [attack] = cut(sound, { from, to: from + 0.1 })
    const crossings = attack.filter((sample, at) => sample * attack[at - 1] < 0).length
    assert.ok(crossings > 1.4 * lastCrossings, `${drum} hasn't a pitch of its own`)
    lastCrossings = crossings
    voices.set(drum, cut(sound, { from, to: from + ringSeconds }))
  }
  return voices
}

// Rule 1: every multiple of each drummer's count, apart from the hole.
export function strokesDue(piece, hole) {
  const beats = Array.from({ length: piece.beats }, (_, at) => at + 1).slice(firstBeat(piece) - 1)
  return piece.circle
    .flatMap(drum => beats.filter(beat => beat % counts[drum] === 0).map(beat => ({ drum, beat })))
    .filter(({ drum, beat }) => drum !== hole.drum || beat !== hole.beat)
}

// Checks that a sound is four clicks, and then just these strokes. It subtracts each one's voice,
// so a stroke that's missing, added, late or faint leaves something over.
export function assertPlayed(sound, piece, voices, strokes) {
  const firstClick = onset(sound)
  const timeOf = beat => firstClick + (beat - firstBeat(piece) + 4) * piece.beatSeconds
  const rest = sound.map(ear => ear.slice())
  const subtract = (voice, beat) => {
    const start = samples(timeOf(beat))
    assert.ok(start < rest[0].length, `the tape ends before beat ${beat}`)
    for (const ear of [0, 1]) voice[ear].forEach((sample, at) => (rest[ear][start + at] -= sample))
  }

  const click = cut(sound, { from: firstClick, to: firstClick + 0.05 })
  for (const early of [4, 3, 2, 1]) subtract(click, firstBeat(piece) - early)
  for (const { drum, beat } of strokes) subtract(voices.get(drum), beat)
  for (const ear of [0, 1]) {
    const stray = rest[ear].findIndex(sample => !(Math.abs(sample) < 0.001))
    const beat = (stray / sampleRate - timeOf(0)) / piece.beatSeconds
    assert.equal(stray, -1, `the sound is wrong at beat ${beat.toFixed(2)} of ${piece.circle}`)
    assert.ok(peak(sound[ear]) < 1, "the sound clips")
  }
}

// Rules 1 and 2: checks that a round has every stroke but its hole, and that it has four of that
// drum's before it.
export function assertFair(tape, piece, tries, { stretch, hole }) {
  const strokes = strokesDue(piece, hole)
  assertPlayed(cut(tape, stretch), piece, learnVoices(tape, tries), strokes)
  assert.ok(strokes.filter(it => it.drum === hole.drum && it.beat < hole.beat).length >= 4)
}
