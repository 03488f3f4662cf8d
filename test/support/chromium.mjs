// Serves the built site on the loopback address, and drives Chromium through it.
import assert from "node:assert/strict"
import { spawn } from "node:child_process"
import { once } from "node:events"
import { readFile } from "node:fs"
import { mkdtemp, rm } from "node:fs/promises"
import { createServer } from "node:http"
import { tmpdir } from "node:os"
import { extname, join } from "node:path"

const { SITE, CHROME = "chromium", CHROME_PATH = CHROME } = process.env

const flags = [
  "--headless",
  "--no-sandbox",
  "--mute-audio",
  "--autoplay-policy=no-user-gesture-required",
  "--disable-background-networking",
  "--remote-debugging-pipe",
]

// Calls `use` with a function that opens a tab, and stops Chromium afterward.
export async function withChromium(use) {
  const server = createServer(serveSite).listen(0, "127.0.0.1").unref()
  await once(server, "listening")
  const profile = await mkdtemp(join(tmpdir(), "drums-"))
  const browser = spawn(CHROME_PATH, [...flags, `--user-data-dir=${profile}`], {
    stdio: ["ignore", "ignore", "ignore", "pipe", "pipe"],
    timeout: 480_000,
  })
  const closed = once(browser, "exit")
  try {
    const send = devTools(browser)
    await use(() => openTab(send, `http://127.0.0.1:${server.address().port}/`))
  } finally {
    browser.kill()
    await closed

    // Chromium's helpers go on writing for a moment after it exits.
    await rm(profile, { recursive: true, force: true, maxRetries: 10 })
  }
}

// Plays each scene in a tab of its own. A scene is a function, and its arguments after the tab.
export function playScenes(scenes) {
  return withChromium(async openTab => {
    for (const [scene, ...args] of scenes) {
      console.log(scene.name, ...args.map(it => JSON.stringify(it)))
      const tab = await openTab()
      await scene(tab, ...args)
      await tab.close()
    }
  })
}

async function openTab(send, url) {
  const { targetId } = await send("Target.createTarget", { url: "about:blank" })
  const { sessionId } = await send("Target.attachToTarget", { targetId, flatten: true })
  const tab = {
    load: () => send("Page.navigate", { url }, sessionId),
    close: () => send("Target.closeTarget", { targetId }),

    // Calls a function in the page, where it can see nothing of the script but its arguments.
    async run(code, ...args) {
      const expression = `(${code})(...${JSON.stringify(args)})`
      const call = { expression, awaitPromise: true, returnByValue: true }
      return (await send("Runtime.evaluate", call, sessionId)).result.value
    },
  }
  await tab.load()
  return tab
}

function serveSite(request, response) {
  const types = { ".html": "text/html", ".js": "text/javascript" }
  const path = join(SITE, request.url === "/" ? "index.html" : request.url)
  readFile(path, (error, body) => {
    response.writeHead(error ? 404 : 200, { "content-type": types[extname(path)] ?? "text/plain" })
    response.end(body)
  })
}

// Returns a function that sends a command of the DevTools protocol, and waits for its result.
function devTools(browser) {
  const waiting = []
  let unread = ""
  browser.stdio[4].setEncoding("utf8").on("data", text => {
    const messages = text.split("\0")
    messages[0] = unread + messages[0]
    unread = messages.pop()
    for (const message of messages.map(it => JSON.parse(it))) waiting[message.id]?.(message)
  })
  return async (method, params, sessionId) => {
    browser.stdio[3].write(JSON.stringify({ id: waiting.length, method, params, sessionId }) + "\0")
    const { result, error } = await new Promise(done => waiting.push(done))
    assert.equal(error ?? result.exceptionDetails, undefined)
    return result
  }
}
