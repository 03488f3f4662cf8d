#!/usr/bin/env node
// Suspends Chromium's own audio clock in the dark of a round, as a phone call does.
import assert from "node:assert/strict"
import { withChromium } from "./support/chromium.mjs"

// This runs in the page.
async function takeCall() {
  const panel = () => document.querySelector(".panel").innerText
  const until = async find => {
    for (const deadline = Date.now() + 30_000; !find(); ) {
      if (Date.now() > deadline) throw new Error(`${find} never came true in: ${panel()}`)
      await new Promise(done => setTimeout(done, 20))
    }
    return find()
  }
  const buttons = () => [...document.querySelectorAll("button:enabled")]
  const press = async label =>
    (await until(() => buttons().find(it => it.textContent === label))).click()

  // A meter hears whatever is sent to the speakers.
  let meter
  const connect = AudioNode.prototype.connect
  AudioNode.prototype.connect = function (target) {
    meter ??= new AnalyserNode(this.context, { fftSize: 32768 })
    if (target === this.context.destination) connect.call(this, meter)
    return connect.call(this, target)
  }

  await press("Play")
  await press("Start the drums")
  await until(() => panel().includes("Ears only now"))
  await meter.context.suspend()
  await until(() => panel().includes("That round was stopped"))

  // Nothing but the page wakes the sound. The meter has forgotten the old round by dusk.
  await press("Start the drums")
  await until(() => panel().includes("Ears only now"))
  const wave = new Float32Array(meter.fftSize)
  meter.getFloatTimeDomainData(wave)
  return Math.max(...wave)
}

await withChromium(async openTab => {
  const tab = await openTab()
  assert.ok((await tab.run(takeCall)) > 0.05, "the fresh round is silent")
})
