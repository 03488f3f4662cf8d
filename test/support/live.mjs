// The built page on Chromium's own audio clock, for the scripts that play it in real time.

// This runs in the page.
function install() {
  const panel = () => document.querySelector(".panel")?.innerText

  async function until(find) {
    for (const deadline = Date.now() + 30_000; !find(); ) {
      if (Date.now() > deadline) throw new Error(`${find} never came true in: ${panel()}`)
      await new Promise(done => setTimeout(done, 20))
    }
    return find()
  }

  async function press(label) {
    const isWanted = button => (button.ariaLabel ?? button.textContent) === label
    const button = await until(() => [...document.querySelectorAll("button:enabled")].find(isWanted))
    button.click()
  }

  // A meter hears whatever is sent to the speakers.
  let meter
  const connect = AudioNode.prototype.connect
  AudioNode.prototype.connect = function (target) {
    meter ??= new AnalyserNode(this.context, { fftSize: 32768 })
    if (target === this.context.destination) connect.call(this, meter)
    return connect.call(this, target)
  }

  // The highest of the latest samples, which go back about 0.7 seconds.
  function recentPeak() {
    const wave = new Float32Array(meter.fftSize)
    meter.getFloatTimeDomainData(wave)
    return Math.max(...wave)
  }

  window.live = { panel, until, press, recentPeak, context: () => meter.context }
}

// Runs a function in a tab's page, where it finds these tools in `window.live`.
export async function playLive(tab, play) {
  await tab.run(install)
  return tab.run(play)
}
