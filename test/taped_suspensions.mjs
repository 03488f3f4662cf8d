#!/usr/bin/env node
// Takes the sound away at each stage of a round, in each way that a browser does, and records what
// plays when it comes back.
import assert from "node:assert/strict"
import { withChromium } from "./support/chromium.mjs"
import { assertPlayed, cut, learnVoices, peak, strokesDue, tryDrums } from "./support/ear.mjs"
import { openStudio, pieces, secondsFor } from "./support/studio.mjs"

const [duo] = pieces

// A round's first click is beat -3, and comes a tenth of a second after the press.
const untilBeat = beat => 0.1 + (beat + 3) * duo.beatSeconds

const panel = tab => tab.run(() => document.querySelector(".panel").innerText)

function assertSilent(tape, stretch) {
  assert.equal(Math.max(...cut(tape, stretch).map(peak)), 0, "the stopped round plays on")
}

// Returns the stretch of tape from just after the sound comes back.
async function takeCall(studio, state) {
  await studio.setSound(state)
  await studio.setSound("running")
  return studio.listen(3)
}

async function anUntappedRoundIsDealtAfresh(tab, state, seconds) {
  const studio = await openStudio(tab)
  await studio.press("Play")
  const tries = await tryDrums(studio, duo)
  await studio.press("Start the drums")
  if (seconds > 0) await studio.listen(seconds)
  const after = await takeCall(studio, state)
  assert.match(await panel(tab), /That round was stopped/)

  // A second call leaves the sound off, for the page to wake.
  await studio.setSound(state)
  await studio.press("Start the drums")
  const fresh = await studio.listen(secondsFor(duo))
  await studio.press("I can't tell who")
  const gap = await studio.toldGap()

  const tape = await studio.finish()
  assertSilent(tape, after)
  assertPlayed(cut(tape, fresh), duo, learnVoices(tape, tries), strokesDue(duo, gap))
}

async function aRoundThatCanBeAnsweredWaits(tab, state, isTapped) {
  const studio = await openStudio(tab)
  await studio.press("Play", "Start the drums")
  await studio.listen(untilBeat(13.5))
  if (isTapped) await studio.press("I heard a hole")
  await studio.listen((isTapped ? 0.7 : 28.7) * duo.beatSeconds)
  const after = await takeCall(studio, state)
  await studio.press("I heard a hole")
  assert.match(await panel(tab), /The drums have stopped/)
  assert.match(await panel(tab), isTapped ? /Marked at beat 13\b/ : /You didn't tap/)

  // No hole comes before beat 15, so the tapped round is judged as having stopped short of it.
  await studio.press("Name Bass")
  assert.equal(/before anyone had skipped/.test(await panel(tab)), isTapped)
  assertSilent(await studio.finish(), after)
}

async function wakingIsNoInterruption(tab, states) {
  const studio = await openStudio(tab, { isSlowToWake: true })
  await studio.press("Play", "Start the drums")
  for (const state of [...states, "running"]) await studio.setSound(state)
  await studio.listen(untilBeat(14))
  assert.match(await panel(tab), /Ears only now/)
  await studio.setSound("suspended")
  assert.match(await panel(tab), /That round was stopped/)
}

await withChromium(async openTab => {
  async function play(scene, ...args) {
    console.log(scene.name, ...args)
    const tab = await openTab()
    await scene(tab, ...args)
    await tab.close()
  }

  // Safari calls it "interrupted". The first moment is before any sound, and at the others a drum
  // is ringing.
  for (const state of ["suspended", "interrupted"]) {
    for (const seconds of [0, ...[6.2, 14.2, 40.2].map(untilBeat)]) {
      await play(anUntappedRoundIsDealtAfresh, state, seconds)
    }
    for (const isTapped of [true, false]) await play(aRoundThatCanBeAnsweredWaits, state, isTapped)
  }
  for (const states of [[], ["interrupted", "suspended"]]) await play(wakingIsNoInterruption, states)
})
