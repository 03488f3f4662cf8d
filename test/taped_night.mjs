#!/usr/bin/env node
// Records each round of a night, and checks every sample that reaches the ears against the rules.
import assert from "node:assert/strict"
import { withChromium } from "./support/chromium.mjs"
import { assertPlayed, cut, learnVoices, strokesDue, tryDrums } from "./support/ear.mjs"
import { openStudio, pieces, secondsFor } from "./support/studio.mjs"

await withChromium(async openTab => {
  const tab = await openTab()
  for (const [at, piece] of pieces.entries()) {
    const studio = await openStudio(tab, { seed: at + 1 })
    await studio.press(at === 0 ? "Play" : "Carry on")
    const tries = await tryDrums(studio, piece)
    await studio.press("Start the drums")
    const round = await studio.listen(secondsFor(piece))
    await studio.press("I can't tell who")
    const gap = await studio.toldGap()
    const tape = await studio.finish()

    console.log(`Round ${at + 1}: ${gap.drum} skipped beat ${gap.beat}`)
    const strokes = strokesDue(piece, gap)
    assertPlayed(cut(tape, round), piece, learnVoices(tape, tries), strokes)
    assert.ok(strokes.filter(it => it.drum === gap.drum && it.beat < gap.beat).length >= 4)
  }
})
