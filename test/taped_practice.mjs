#!/usr/bin/env node
// Records practice rounds at both ends of the settings, and interrupts some as a browser does.
import assert from "node:assert/strict"
import { playScenes } from "./support/chromium.mjs"
import { assertFair, assertSilent, ringSeconds, tryDrums } from "./support/ear.mjs"
import { counts, openStudio, saveSettings, secondsFor } from "./support/studio.mjs"

const longest = { circle: Object.keys(counts), beats: 198, beatSeconds: 0.4 }
const busiest = { ...longest, beatSeconds: 0.16 }
const shortest = { circle: ["Conga", "Block"], beats: 90, beatSeconds: 0.16 }

const saved = tab => tab.run(() => ({ ...localStorage }))

async function openRoom(tab, piece, tapeSeconds) {
  await saveSettings(tab, piece)
  const studio = await openStudio(tab, { tapeSeconds })
  await studio.press("Practise")
  return studio
}

async function everyStrokeIsHeardButOne(tab, piece) {
  const studio = await openRoom(tab, piece, secondsFor(piece) + 10)
  const tries = await tryDrums(studio, piece)
  const round = await studio.hearRound(piece)
  assertFair(await studio.finish(), piece, tries, round)
}

async function theTopIsWhatWasHeard(tab, piece) {
  const studio = await openRoom(tab, piece, 2 * secondsFor(piece) + 15)
  const tries = await tryDrums(studio, piece)
  const round = await studio.hearRound(piece)
  await studio.press("Stop")
  await studio.listen(ringSeconds)
  await studio.press("From the top")
  const replay = { ...round, stretch: await studio.listen(secondsFor(piece)) }
  const tape = await studio.finish()
  for (const hearing of [round, replay]) assertFair(tape, piece, tries, hearing)
}

async function anotherRoundHasTheDrumsThatWereMuted(tab, piece) {
  const studio = await openRoom(tab, piece)
  const tries = await tryDrums(studio, piece)
  await studio.hearRound(piece)
  await studio.press("Mute Conga", "Stop")
  await studio.listen(ringSeconds)
  const round = await studio.hearRound(piece, "Another round")
  assertFair(await studio.finish(), piece, tries, round)
}

async function aSuspensionThrowsAnotherRoundAway(tab, piece) {
  const studio = await openRoom(tab, piece)
  await studio.hearRound(piece)
  const before = await saved(tab)
  await studio.press("Another round")
  await studio.listen(6)
  for (const state of ["suspended", "running"]) await studio.setSound(state)
  const after = await studio.listen(3)
  assert.match(await studio.panel(), /Your own circle\s+That round was stopped/)
  assert.deepEqual(await saved(tab), before)
  assertSilent(await studio.finish(), after)
}

async function aReloadDropsATappedRound(tab, piece) {
  const studio = await openRoom(tab, piece)
  await studio.hearRound(piece)
  const before = await saved(tab)
  assert.ok(before.record && before.settings)
  await studio.press("Another round")
  await studio.listen(6)
  await studio.press("I heard a hole")
  await studio.listen(secondsFor(piece))
  assert.match(await studio.panel(), /Marked at beat/)

  const reloaded = await openStudio(tab)
  await reloaded.press("Practise")
  assert.match(await reloaded.panel(), /Your own circle[^]*160 ms a beat/)
  assert.deepEqual(await saved(tab), before)
}

await playScenes([
  [everyStrokeIsHeardButOne, longest],
  [everyStrokeIsHeardButOne, busiest],
  [everyStrokeIsHeardButOne, { ...longest, firstBeat: 45 }],
  [theTopIsWhatWasHeard, { ...shortest, firstBeat: 21 }],
  [anotherRoundHasTheDrumsThatWereMuted, shortest],
  [aSuspensionThrowsAnotherRoundAway, shortest],
  [aReloadDropsATappedRound, shortest],
])
