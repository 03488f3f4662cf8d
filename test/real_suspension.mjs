#!/usr/bin/env node
// Suspends Chromium's own audio clock in the dark of a round, as a phone call does.
import assert from "node:assert/strict"
import { withChromium } from "./support/chromium.mjs"
import { playLive } from "./support/live.mjs"

// This runs in the page.
async function takeCall() {
  const { panel, until, press, recentPeak, context } = window.live
  await press("Play")
  await press("Start the drums")
  await until(() => panel().includes("Ears only now"))
  await context().suspend()
  await until(() => panel().includes("That round was stopped"))

  // Nothing but the page wakes the sound. The meter has forgotten the old round by dusk.
  await press("Start the drums")
  await until(() => panel().includes("Ears only now"))
  return recentPeak()
}

await withChromium(async openTab => {
  assert.ok((await playLive(await openTab(), takeCall)) > 0.05, "the fresh round is silent")
})
