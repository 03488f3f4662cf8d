#!/usr/bin/env node
// Takes the sound away at each stage of a round, in each way that a browser does, and records what
// plays when it comes back.
import assert from "node:assert/strict"
import { playScenes } from "./support/chromium.mjs"
import { assertFair, assertSilent, tryDrums } from "./support/ear.mjs"
import { openStudio, pieces } from "./support/studio.mjs"

const [duo] = pieces

// A round's first click is beat -3, and comes a tenth of a second after the press.
const untilBeat = beat => 0.1 + (beat + 3) * duo.beatSeconds

// Returns the stretch of tape from just after the sound comes back.
async function takeCall(studio, state) {
  await studio.setSound(state)
  await studio.setSound("running")
  return studio.listen(3)
}

async function anUntappedRoundIsDealtAfresh(tab, state, seconds) {
  const studio = await openStudio(tab)
  await studio.press("Play")
  const tries = await tryDrums(studio, duo)
  await studio.press("Start the drums")
  if (seconds > 0) await studio.listen(seconds)
  const after = await takeCall(studio, state)
  assert.match(await studio.panel(), /That round was stopped/)

  // A second call leaves the sound off, for the page to wake.
  await studio.setSound(state)
  const fresh = await studio.hearRound(duo)

  const tape = await studio.finish()
  assertSilent(tape, after)
  assertFair(tape, duo, tries, fresh)
}

async function aRoundThatCanBeAnsweredWaits(tab, state, isTapped) {
  const studio = await openStudio(tab)
  await studio.press("Play", "Start the drums")
  await studio.listen(untilBeat(13.5))
  if (isTapped) await studio.press("I heard a hole")
  await studio.listen((isTapped ? 0.7 : 28.7) * duo.beatSeconds)
  const after = await takeCall(studio, state)
  await studio.press("I heard a hole")
  assert.match(await studio.panel(), /The drums have stopped/)
  assert.match(await studio.panel(), isTapped ? /Marked at beat 13\b/ : /You didn't tap/)

  // No hole comes before beat 15, so the tapped round is judged as having stopped short of it.
  await studio.press("Name Bass")
  assert.equal(/before anyone had skipped/.test(await studio.panel()), isTapped)
  assertSilent(await studio.finish(), after)
}

async function wakingIsNoInterruption(tab, states) {
  const studio = await openStudio(tab, { isSlowToWake: true })
  await studio.press("Play", "Start the drums")
  for (const state of [...states, "running"]) await studio.setSound(state)
  await studio.listen(untilBeat(14))
  assert.match(await studio.panel(), /Ears only now/)
  await studio.setSound("suspended")
  assert.match(await studio.panel(), /That round was stopped/)
}

// The first moment is before any sound, and at the others a drum is ringing.
const moments = [0, ...[6.2, 14.2, 40.2].map(untilBeat)]

// Safari calls it "interrupted".
await playScenes([
  ...["suspended", "interrupted"].flatMap(state => [
    ...moments.map(seconds => [anUntappedRoundIsDealtAfresh, state, seconds]),
    ...[true, false].map(isTapped => [aRoundThatCanBeAnsweredWaits, state, isTapped]),
  ]),
  [wakingIsNoInterruption, []],
  [wakingIsNoInterruption, ["interrupted", "suspended"]],
])
