#!/usr/bin/env node
// Records each round of a night, and checks every sample that reaches the ears against the rules.
import { withChromium } from "./support/chromium.mjs"
import { assertFair, tryDrums } from "./support/ear.mjs"
import { openStudio, pieces } from "./support/studio.mjs"

await withChromium(async openTab => {
  const tab = await openTab()
  for (const [at, piece] of pieces.entries()) {
    const studio = await openStudio(tab, { seed: at + 1 })
    await studio.press(at === 0 ? "Play" : "Carry on")
    const tries = await tryDrums(studio, piece)
    const round = await studio.hearRound(piece)
    console.log(`Round ${at + 1}: ${round.hole.drum} skipped beat ${round.hole.beat}`)
    assertFair(await studio.finish(), piece, tries, round)
  }
})
