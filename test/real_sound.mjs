#!/usr/bin/env node
// Plays a round of the built site in Chromium, in real time. It finds the hole from what Web Audio
// is told to play, and taps by the audio clock, so it covers what the page tests' fake leaves out.
import assert from "node:assert/strict"
import { withChromium } from "./support/chromium.mjs"
import { playLive } from "./support/live.mjs"

// This runs in the page.
async function playFirstRound() {
  const beatSeconds = 0.32
  const { until, press, recentPeak, context } = window.live

  const sounds = []
  const start = AudioBufferSourceNode.prototype.start
  AudioBufferSourceNode.prototype.start = function (time) {
    sounds.push({ node: this, time })
    start.call(this, time)
  }

  await press("Play")
  await press("Start the drums")
  await until(() => sounds.length)
  const beatZero = Math.min(...sounds.map(it => it.time)) + 3 * beatSeconds
  const beatOf = ({ time }) => Number(((time - beatZero) / beatSeconds).toFixed(4))
  const [bass, conga] = [...Map.groupBy(sounds, it => it.node.buffer).values()]
    .map(part => part.map(beatOf))
  const [name, count, part] = bass.length < 21 ? ["Bass", 2, bass] : ["Conga", 3, conga]
  const hole = part.find((beat, at) => beat !== (at + 1) * count) - count

  // A film's tape outruns the page's timers, so this watches for a change that a timer makes.
  await until(() => document.querySelector(".dusk"))
  const changed = new Set()
  const watcher = new MutationObserver(changes => {
    for (const { target } of changes) changed.add(target.classList?.[0] ?? target.nodeName)
  })
  const everything = { subtree: true, childList: true, attributes: true, characterData: true }
  watcher.observe(document, everything)

  await until(() => context().currentTime > beatZero + hole * beatSeconds + 0.8)
  watcher.disconnect()
  const peak = recentPeak()
  await press("I heard a hole")
  await press(`Name ${name}`)
  await until(() => document.querySelector(".hole"))
  const verdict = document.querySelector(".panel").textContent
  return { bass, conga, name, hole, verdict, peak, changed: [...changed] }
}

function check({ bass, conga, name, hole, verdict, peak, changed }) {
  const due = (drum, count) =>
    Array.from({ length: 42 / count }, (_, at) => (at + 1) * count)
      .filter(beat => drum !== name || beat !== hole)
  assert.deepEqual(bass, due("Bass", 2))
  assert.deepEqual(conga, due("Conga", 3))
  assert.ok(peak > 0.05 && peak < 1, `the sound peaked at ${peak}`)
  assert.deepEqual(changed, ["playhead"])
  assert.match(verdict, new RegExp(`skipped beat ${hole}\\D.*You caught it.*That's the one`))
  console.log(verdict)
}

await withChromium(async openTab => check(await playLive(await openTab(), playFirstRound)))
