// The built page, with its Web Audio going to a tape. The tape only moves when a script rolls it,
// so a round takes a moment, and comes out the same however busy the machine is.

export const sampleRate = 44_100

// These are written out again, so that a slip in the page's own tables isn't shared.
export const counts = { Bass: 2, Conga: 3, Block: 5, Bell: 7, Cymbal: 11 }
export const pieces = [
  { circle: ["Bass", "Conga"], beats: 42, beatSeconds: 0.32 },
  { circle: ["Bass", "Conga", "Block"], beats: 60, beatSeconds: 0.32 },
  { circle: ["Bass", "Conga", "Bell"], beats: 63, beatSeconds: 0.29 },
  ...[
    { circle: ["Bass", "Conga", "Block"], beats: 90, beatSeconds: 0.28 },
    { circle: ["Conga", "Block", "Bell"], beats: 126, beatSeconds: 0.23 },
    { circle: ["Bass", "Conga", "Block", "Bell"], beats: 126, beatSeconds: 0.25 },
    { circle: ["Bass", "Conga", "Block", "Bell", "Cymbal"], beats: 198, beatSeconds: 0.21 },
  ].flatMap(piece => [piece, piece]),
]

// This runs in the page.
function install({ seed, latency, isSlowToWake, tapeSeconds }) {
  let context
  let state = "suspended"
  window.AudioContext = class extends OfflineAudioContext {
    constructor() {
      super(2, Math.ceil(tapeSeconds) * 44_100, 44_100)
      if (latency !== undefined) this.outputLatency = latency
      context = this

      // The tape pauses between rolls, which the page mustn't take for a suspension.
      this.addEventListener("statechange", event => {
        if (event.isTrusted) event.stopImmediatePropagation()
      })
    }

    get state() {
      return state
    }

    // As on a phone, the clock stands still until the page wakes it, and that takes a moment.
    async resume() {
      if (isSlowToWake) return
      await nextTurn()
      setState("running")
    }
  }

  function setState(next) {
    if (state === next) return
    state = next
    context.dispatchEvent(new Event("statechange"))
  }

  crypto.getRandomValues = array => {
    const bytes = new Uint8Array(array.buffer, array.byteOffset, array.byteLength)
    for (const at of bytes.keys()) bytes[at] = 1e6 * Math.sin((seed += 1000))
    return array
  }

  const frames = new Map()
  let lastId = 0
  window.requestAnimationFrame = callback => (frames.set(++lastId, callback), lastId)
  window.cancelAnimationFrame = id => frames.delete(id)
  const nextTurn = () => scheduler.postTask(() => {}, { priority: "background" })

  // One frame reads the clock, and what that changes may wait for another.
  async function draw() {
    for (let frame = 0; frame < 3; frame++) {
      await nextTurn()
      const callbacks = [...frames.values()]
      frames.clear()
      for (const callback of callbacks) callback(performance.now())
    }
    await nextTurn()
  }

  async function press(label) {
    const isWanted = button => (button.ariaLabel ?? button.textContent) === label
    for (const deadline = Date.now() + 60_000; Date.now() < deadline; await draw()) {
      const button = [...document.querySelectorAll("button:enabled")].find(isWanted)
      if (!button) continue
      button.click()
      return draw()
    }
    throw new Error(`there's no "${label}" to press in: ${document.body.innerText}`)
  }

  let rendering
  function startTape() {
    if (rendering) OfflineAudioContext.prototype.resume.call(context)
    rendering ??= context.startRendering()
  }

  async function rollTo(seconds) {
    if (state !== "running") throw new Error("the page never woke its audio clock")
    const paused = context.suspend(seconds)
    startTape()
    await paused
  }

  async function finish() {
    const length = Math.round(context.currentTime * context.sampleRate)
    startTape()
    const tape = await rendering
    return [0, 1].map(ear => new Uint8Array(tape.getChannelData(ear).buffer, 0, 4 * length))
      .map(bytes => bytes.toBase64())
  }

  const reseed = next => (seed = next)
  const now = () => context?.currentTime ?? 0
  window.studio = { draw, press, rollTo, finish, setState, reseed, now }
}

// Reloads the tab with a fresh tape. The seed decides the holes. The latency is in seconds, and
// without one this is a browser that doesn't report it. Sound that's slow to wake waits for
// `setSound`.
export async function openStudio(tab, { seed = 1, latency, isSlowToWake, tapeSeconds = 60 } = {}) {
  await tab.load()
  await tab.run(install, { seed, latency, isSlowToWake, tapeSeconds })
  const call = (name, ...args) => tab.run((name, args) => window.studio[name](...args), name, args)
  return {
    now: () => call("now"),
    draw: () => call("draw"),
    reseed: seed => call("reseed", seed),
    panel: () => tab.run(() => document.querySelector(".panel").innerText),

    // This draws no frame, so the picture falls behind as it does on a busy page.
    rollTo: seconds => call("rollTo", seconds),

    async press(...labels) {
      for (const label of labels) await call("press", label)
    },

    // Puts the audio context in this state, as the browser does for a phone call and after it.
    async setSound(state) {
      await call("setState", state)
      await this.draw()
    },

    // Lets time pass, and returns the stretch of tape that it took.
    async listen(seconds) {
      const from = await this.now()
      await this.rollTo(from + seconds)
      await this.draw()
      return { from, to: await this.now() }
    },

    // The hole that the page owns up to, once the round has been answered.
    async toldHole() {
      const heading = await tab.run(() => document.querySelector(".panel h2").textContent)
      const [, name, beat] = heading.match(/^The (\w+) skipped beat (\d+)$/)
      return { drum: Object.keys(counts).find(it => it.toLowerCase() === name), beat: Number(beat) }
    },

    // Hears a round to its end and gives up, and returns its stretch of tape and its hole.
    async hearRound(piece, button = "Start the drums") {
      await this.press(button)
      const stretch = await this.listen(secondsFor(piece))
      await this.press("I can't tell who")
      return { stretch, hole: await this.toldHole() }
    },

    // Ends the recording, and returns the samples for each ear.
    async finish() {
      const ears = await call("finish")
      return ears.map(text => new Float32Array(new Uint8Array(Buffer.from(text, "base64")).buffer))
    },
  }
}

// A piece that skips its opening says which beat it starts on.
export const firstBeat = piece => piece.firstBeat ?? 1

// Long enough for a piece, its count-in and the ring of its last stroke.
export function secondsFor(piece) {
  return (piece.beats - firstBeat(piece) + 5) * piece.beatSeconds + 1
}

// Saves the practice room's settings, with either kind of hole, for the next load.
export function saveSettings(tab, piece, { isLeaning = false } = {}) {
  const settings = {
    circle: piece.circle.map(drum => drum.toLowerCase()),
    beat_ms: Math.round(1000 * piece.beatSeconds),
    hole: "either",
    is_leaning: isLeaning,
    skips_opening: firstBeat(piece) > 1,
  }
  return tab.run(text => localStorage.setItem("settings", text), JSON.stringify(settings))
}
