#!/usr/bin/env node
// A tap is timed from when the hole reaches the ear, which on wireless headphones is well after it
// leaves the page.
import assert from "node:assert/strict"
import { withChromium } from "./support/chromium.mjs"
import { onset } from "./support/ear.mjs"
import { openStudio, pieces, secondsFor } from "./support/studio.mjs"

const [duo] = pieces

await withChromium(async openTab => {
  // Every tab has the same seed, and so the same hole.
  async function playFirstRound(latency, play) {
    const tab = await openTab()
    const studio = await openStudio(tab, { latency })
    await studio.press("Play", "Start the drums")
    const result = await play(studio, tab)
    await tab.close()
    return result
  }

  const holeOnTape = await playFirstRound(0, async studio => {
    await studio.listen(secondsFor(duo))
    await studio.press("I can't tell who")
    const hole = await studio.toldHole()
    return onset(await studio.finish()) + (hole.beat + 3) * duo.beatSeconds
  })

  // The tape stops up to 3 ms late, so each tap is in the middle of a hundredth of a second.
  for (const latency of [undefined, 0.05, 0.25]) {
    for (const [delay, expected] of [
      [-0.015, "You tapped 0.02 s before the hole."],
      [0.015, "You caught it, in 0.02 s."],
      [1.985, "You caught it, in 1.99 s."],
      [2.015, "You tapped 2.02 s after the hole. The limit is 2.00 s."],
    ]) {
      const verdict = await playFirstRound(latency, async (studio, tab) => {
        // No frame is drawn on the way, so the tap has to be timed by the audio clock.
        await studio.rollTo(holeOnTape + (latency ?? 0) + delay)
        await studio.press("I heard a hole", "I can't tell who")
        return tab.run(() => document.querySelector(".panel li").textContent)
      })
      console.log(`Latency ${latency ?? "unknown"}: ${verdict}`)
      assert.equal(verdict, expected)
    }
  }
})
