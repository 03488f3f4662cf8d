#!/usr/bin/env node
// Records what stopping and muting do to the sound.
import assert from "node:assert/strict"
import { withChromium } from "./support/chromium.mjs"
import { assertPlayed, cut, learnVoices, peak, ringSeconds } from "./support/ear.mjs"
import { strokesDue, tryDrums } from "./support/ear.mjs"
import { counts, openStudio, pieces, secondsFor } from "./support/studio.mjs"

const [duo] = pieces

function loudness(tape, stretch) {
  return Math.max(...cut(tape, stretch).map(peak))
}

async function aStoppedRoundFallsSilentAndLeavesTheNextItsHole(studio) {
  await studio.press("Play")
  const tries = await tryDrums(studio, duo)
  await studio.press("Start the drums")
  const before = await studio.listen(3)
  await studio.press("Stop this round")
  await studio.listen(ringSeconds)
  const after = await studio.listen(2)
  await studio.press("Start the drums")
  const next = await studio.listen(secondsFor(duo))
  await studio.press("I can't tell who")
  const gap = await studio.toldGap()

  const tape = await studio.finish()
  assert.ok(loudness(tape, before) > 0.1)
  assert.equal(loudness(tape, after), 0, "the stopped round plays on")
  assertPlayed(cut(tape, next), duo, learnVoices(tape, tries), strokesDue(duo, gap))
}

// The answer cuts the round short, and "From the top" cuts short the replay of the hole.
async function aReplayIsHeardAlone(studio) {
  await studio.press("Play")
  const tries = await tryDrums(studio, duo)
  await studio.press("Start the drums")
  await studio.listen(5.5)
  await studio.press("I heard a hole")

  // Beat 16 has died away by now, and nobody strikes on 17.
  await studio.listen(1.2)
  await studio.press("Name Bass", "From the top")
  const replay = await studio.listen(secondsFor(duo))
  const gap = await studio.toldGap()
  await studio.press("Mute Bass", "From the top")
  const solo = await studio.listen(secondsFor(duo))

  const tape = await studio.finish()
  const [voices, strokes] = [learnVoices(tape, tries), strokesDue(duo, gap)]
  assertPlayed(cut(tape, replay), duo, voices, strokes)
  assertPlayed(cut(tape, solo), duo, voices, strokes.filter(it => it.drum !== "Bass"))
}

async function mutedDrumsAreBackForTheFirstStrokeOfARound(studio) {
  await studio.press("Hear the circle")
  const before = await studio.listen(3)
  await studio.press(...Object.keys(counts).map(drum => `Mute ${drum}`))
  await studio.listen(0.1)
  const muted = await studio.listen(3)
  await studio.press("Stop")
  await studio.listen(ringSeconds)
  await studio.press("Play", "Start the drums")
  const round = await studio.listen(secondsFor(duo))
  await studio.press("I can't tell who")
  const gap = await studio.toldGap()
  await studio.press("The Drummer Who Skipped", "Start over", "Drop my night")
  const tries = await tryDrums(studio, duo)

  const tape = await studio.finish()
  assert.ok(loudness(tape, before) > 0.1)
  assert.ok(loudness(tape, muted) < 0.001, "a muted drum was heard")
  assertPlayed(cut(tape, round), duo, learnVoices(tape, tries), strokesDue(duo, gap))
}

await withChromium(async openTab => {
  for (const scene of [
    aStoppedRoundFallsSilentAndLeavesTheNextItsHole,
    aReplayIsHeardAlone,
    mutedDrumsAreBackForTheFirstStrokeOfARound,
  ]) {
    console.log(scene.name)
    const tab = await openTab()
    await scene(await openStudio(tab))
    await tab.close()
  }
})
