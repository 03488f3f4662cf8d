#!/usr/bin/env node
// Plays a round of the built site in Chromium, in real time. It finds the gap from what Web Audio
// is told to play, and taps by the audio clock, so it covers what the page tests' fake leaves out.
import assert from "node:assert/strict"
import { spawn, spawnSync } from "node:child_process"
import { once } from "node:events"
import { mkdtempSync, readFile, writeFileSync } from "node:fs"
import { rm } from "node:fs/promises"
import { createServer } from "node:http"
import { tmpdir } from "node:os"
import { extname, join } from "node:path"

const { SITE, SKIP_FILE, CHROME_PATH = "chromium" } = process.env

// This runs in the page.
async function playFirstRound() {
  const beatSeconds = 0.32
  const until = async find => {
    while (!find()) await new Promise(done => setTimeout(done, 20))
    return find()
  }
  const buttons = () => [...document.querySelectorAll("button:enabled")]
  const press = async label =>
    (await until(() => buttons().find(it => (it.ariaLabel ?? it.textContent) === label))).click()

  const sounds = []
  const start = AudioBufferSourceNode.prototype.start
  AudioBufferSourceNode.prototype.start = function (time) {
    sounds.push({ node: this, time })
    start.call(this, time)
  }

  // A meter hears whatever is sent to the speakers.
  let meter
  const connect = AudioNode.prototype.connect
  AudioNode.prototype.connect = function (target) {
    meter ??= new AnalyserNode(this.context, { fftSize: 32768 })
    if (target === this.context.destination) connect.call(this, meter)
    return connect.call(this, target)
  }

  await press("Play")
  await press("Start the drums")
  await until(() => sounds.length)
  const beatZero = Math.min(...sounds.map(it => it.time)) + 3 * beatSeconds
  const beatOf = ({ time }) => Number(((time - beatZero) / beatSeconds).toFixed(4))
  const [bass, conga] = [...Map.groupBy(sounds, it => it.node.buffer).values()]
    .map(part => part.map(beatOf))
  const [name, count, part] = bass.length < 21 ? ["Bass", 2, bass] : ["Conga", 3, conga]
  const gap = part.find((beat, at) => beat !== (at + 1) * count) - count

  await until(() => meter.context.currentTime > beatZero + gap * beatSeconds + 0.8)
  const wave = new Float32Array(meter.fftSize)
  meter.getFloatTimeDomainData(wave)
  await press("I heard a hole")
  await press(`Name ${name}`)
  await until(() => document.querySelector(".gap"))
  const verdict = document.querySelector(".panel").textContent
  return { bass, conga, name, gap, verdict, peak: Math.max(...wave) }
}

function check({ bass, conga, name, gap, verdict, peak }) {
  const due = (drum, count) =>
    Array.from({ length: 42 / count }, (_, at) => (at + 1) * count)
      .filter(beat => drum !== name || beat !== gap)
  assert.deepEqual(bass, due("Bass", 2))
  assert.deepEqual(conga, due("Conga", 3))
  assert.ok(peak > 0.05 && peak < 1, `the sound peaked at ${peak}`)
  assert.match(verdict, new RegExp(`skipped beat ${gap}\\D.*You caught it.*That's the one`))
  console.log(verdict)
}

function serveSite(request, response) {
  const types = { ".html": "text/html", ".js": "text/javascript" }
  const path = join(SITE, request.url === "/" ? "index.html" : request.url)
  readFile(path, (error, body) => {
    response.writeHead(error ? 404 : 200, { "content-type": types[extname(path)] ?? "text/plain" })
    response.end(body)
  })
}

// Returns a function that sends a command of the DevTools protocol, and waits for its result.
function devTools(browser) {
  const waiting = []
  let unread = ""
  browser.stdio[4].setEncoding("utf8").on("data", text => {
    const messages = (unread + text).split("\0")
    unread = messages.pop()
    for (const message of messages.map(it => JSON.parse(it))) waiting[message.id]?.(message)
  })
  return async (method, params, sessionId) => {
    browser.stdio[3].write(JSON.stringify({ id: waiting.length, method, params, sessionId }) + "\0")
    const { result, error } = await new Promise(done => waiting.push(done))
    assert.equal(error ?? result.exceptionDetails, undefined)
    return result
  }
}

if (spawnSync(CHROME_PATH, ["--version"]).error) {
  writeFileSync(SKIP_FILE, "Chromium wasn't found")
  process.exit(0)
}

const server = createServer(serveSite).listen(0, "127.0.0.1")
await once(server, "listening")
const profile = mkdtempSync(join(tmpdir(), "drums-"))
const flags = [
  "--headless",
  "--no-sandbox",
  "--mute-audio",
  "--autoplay-policy=no-user-gesture-required",
  "--disable-background-networking",
  "--remote-debugging-pipe",
  `--user-data-dir=${profile}`,
]
const stdio = ["ignore", "ignore", "ignore", "pipe", "pipe"]
const browser = spawn(CHROME_PATH, flags, { stdio, timeout: 90_000 })
const closed = once(browser, "exit").then(() => server.close())
try {
  const send = devTools(browser)
  const { targetId } = await send("Target.createTarget", { url: "about:blank" })
  const { sessionId } = await send("Target.attachToTarget", { targetId, flatten: true })
  await send("Page.navigate", { url: `http://127.0.0.1:${server.address().port}/` }, sessionId)
  const call = { expression: `(${playFirstRound})()`, awaitPromise: true, returnByValue: true }
  check((await send("Runtime.evaluate", call, sessionId)).result.value)
} finally {
  browser.kill()
  await closed

  // Chromium's helpers go on writing for a moment after it exits.
  await rm(profile, { recursive: true, force: true, maxRetries: 10 })
}
