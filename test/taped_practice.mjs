#!/usr/bin/env node
// Records practice rounds at both ends of the settings, and interrupts some as a browser does.
import assert from "node:assert/strict"
import { withChromium } from "./support/chromium.mjs"
import { assertPlayed, cut, learnVoices, peak, strokesDue, tryDrums } from "./support/ear.mjs"
import { ringSeconds } from "./support/ear.mjs"
import { counts, openStudio, saveSettings, secondsFor } from "./support/studio.mjs"

const longest = { circle: Object.keys(counts), beats: 198, beatSeconds: 0.4 }
const busiest = { ...longest, beatSeconds: 0.16 }
const shortest = { circle: ["Conga", "Block"], beats: 90, beatSeconds: 0.16 }

const panel = tab => tab.run(() => document.querySelector(".panel").innerText)
const saved = tab => tab.run(() => ({ ...localStorage }))

async function openRoom(tab, piece, tapeSeconds) {
  await saveSettings(tab, piece, { hole: "either" })
  const studio = await openStudio(tab, { tapeSeconds })
  await studio.press("Practise")
  return studio
}

async function hearRound(studio, piece, button) {
  await studio.press(button)
  const stretch = await studio.listen(secondsFor(piece))
  await studio.press("I can't tell who")
  return { stretch, gap: await studio.toldGap() }
}

function assertFair(tape, piece, tries, { stretch, gap }) {
  const strokes = strokesDue(piece, gap)
  assertPlayed(cut(tape, stretch), piece, learnVoices(tape, tries), strokes)
  assert.ok(strokes.filter(it => it.drum === gap.drum && it.beat < gap.beat).length >= 4)
}

async function everyStrokeIsHeardButOne(tab, piece) {
  const studio = await openRoom(tab, piece, secondsFor(piece) + 10)
  const tries = await tryDrums(studio, piece)
  const round = await hearRound(studio, piece, "Start the drums")
  assertFair(await studio.finish(), piece, tries, round)
}

async function theTopIsWhatWasHeard(tab, piece) {
  const studio = await openRoom(tab, piece, 2 * secondsFor(piece) + 15)
  const tries = await tryDrums(studio, piece)
  const round = await hearRound(studio, piece, "Start the drums")
  await studio.press("Stop")
  await studio.listen(ringSeconds)
  await studio.press("From the top")
  const replay = { ...round, stretch: await studio.listen(secondsFor(piece)) }
  const tape = await studio.finish()
  for (const hearing of [round, replay]) assertFair(tape, piece, tries, hearing)
}

async function anotherRoundHasTheDrumsThatWereMuted(tab, piece) {
  const studio = await openRoom(tab, piece)
  const tries = await tryDrums(studio, piece)
  await hearRound(studio, piece, "Start the drums")
  await studio.press("Mute Conga", "Stop")
  await studio.listen(ringSeconds)
  const round = await hearRound(studio, piece, "Another round")
  assertFair(await studio.finish(), piece, tries, round)
}

async function aSuspensionThrowsAnotherRoundAway(tab, piece) {
  const studio = await openRoom(tab, piece)
  await hearRound(studio, piece, "Start the drums")
  const before = await saved(tab)
  await studio.press("Another round")
  await studio.listen(6)
  for (const state of ["suspended", "running"]) await studio.setSound(state)
  const after = await studio.listen(3)
  assert.match(await panel(tab), /Your own circle\s+That round was stopped/)
  assert.deepEqual(await saved(tab), before)
  assert.equal(Math.max(...cut(await studio.finish(), after).map(peak)), 0)
}

async function aReloadDropsATappedRound(tab, piece) {
  const studio = await openRoom(tab, piece)
  await hearRound(studio, piece, "Start the drums")
  const before = await saved(tab)
  assert.ok(before.record && before.settings)
  await studio.press("Another round")
  await studio.listen(6)
  await studio.press("I heard a hole")
  await studio.listen(secondsFor(piece))
  assert.match(await panel(tab), /Marked at beat/)

  await (await openStudio(tab)).press("Practise")
  assert.match(await panel(tab), /Your own circle[^]*160 ms a beat/)
  assert.deepEqual(await saved(tab), before)
}

await withChromium(async openTab => {
  for (const [scene, piece] of [
    [everyStrokeIsHeardButOne, longest],
    [everyStrokeIsHeardButOne, busiest],
    [everyStrokeIsHeardButOne, { ...longest, firstBeat: 45 }],
    [theTopIsWhatWasHeard, { ...shortest, firstBeat: 21 }],
    [anotherRoundHasTheDrumsThatWereMuted, shortest],
    [aSuspensionThrowsAnotherRoundAway, shortest],
    [aReloadDropsATappedRound, shortest],
  ]) {
    console.log(scene.name, piece.beatSeconds)
    const tab = await openTab()
    await scene(tab, piece)
    await tab.close()
  }
})
