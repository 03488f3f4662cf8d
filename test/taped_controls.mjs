#!/usr/bin/env node
// Records what stopping and muting do to the sound.
import assert from "node:assert/strict"
import { playScenes } from "./support/chromium.mjs"
import {
  assertFair, assertPlayed, assertSilent, cut, learnVoices, loudness, ringSeconds, strokesDue,
  tryDrums,
} from "./support/ear.mjs"
import { counts, openStudio, pieces, secondsFor } from "./support/studio.mjs"

const [duo] = pieces

async function aStoppedRoundFallsSilentAndLeavesTheNextItsHole(tab) {
  const studio = await openStudio(tab)
  await studio.press("Play")
  const tries = await tryDrums(studio, duo)
  await studio.press("Start the drums")
  const before = await studio.listen(3)
  await studio.press("Stop this round")
  await studio.listen(ringSeconds)
  const after = await studio.listen(2)
  const next = await studio.hearRound(duo)

  const tape = await studio.finish()
  assert.ok(loudness(tape, before) > 0.1)
  assertSilent(tape, after)
  assertFair(tape, duo, tries, next)
}

// The answer cuts the round short, and "From the top" cuts short the replay of the hole.
async function aReplayIsHeardAlone(tab) {
  const studio = await openStudio(tab)
  await studio.press("Play")
  const tries = await tryDrums(studio, duo)
  await studio.press("Start the drums")
  await studio.listen(5.5)
  await studio.press("I heard a hole")

  // Beat 16 has died away by now, and nobody strikes on 17.
  await studio.listen(1.2)
  await studio.press("Name Bass", "From the top")
  const replay = await studio.listen(secondsFor(duo))
  const hole = await studio.toldHole()
  await studio.press("Mute Bass", "From the top")
  const solo = await studio.listen(secondsFor(duo))

  const tape = await studio.finish()
  const [voices, strokes] = [learnVoices(tape, tries), strokesDue(duo, hole)]
  assertPlayed(cut(tape, replay), duo, voices, strokes)
  assertPlayed(cut(tape, solo), duo, voices, strokes.filter(it => it.drum !== "Bass"))
}

async function mutedDrumsAreBackForTheFirstStrokeOfARound(tab) {
  const studio = await openStudio(tab)
  await studio.press("Hear the circle")
  const before = await studio.listen(3)
  await studio.press(...Object.keys(counts).map(drum => `Mute ${drum}`))
  await studio.listen(0.1)
  const muted = await studio.listen(3)
  await studio.press("Stop")
  await studio.listen(ringSeconds)
  await studio.press("Play")
  const round = await studio.hearRound(duo)
  await studio.press("The Drummer Who Skipped", "Start over", "Drop my night")
  const tries = await tryDrums(studio, duo)

  const tape = await studio.finish()
  assert.ok(loudness(tape, before) > 0.1)
  assert.ok(loudness(tape, muted) < 0.001, "a muted drum was heard")
  assertFair(tape, duo, tries, round)
}

await playScenes([
  [aStoppedRoundFallsSilentAndLeavesTheNextItsHole],
  [aReplayIsHeardAlone],
  [mutedDrumsAreBackForTheFirstStrokeOfARound],
])
