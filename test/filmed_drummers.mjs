#!/usr/bin/env node
// Rule 3, in a night: short films of the whole circle, with each of the five drums as the skipper.
import { bookmarkRound, compareHoles, shortFilm } from "./support/camera.mjs"
import { withChromium } from "./support/chromium.mjs"
import { pieces } from "./support/studio.mjs"

const everyone = pieces[9]

await withChromium(async openTab => {
  const tab = await openTab()
  await compareHoles(tab, await bookmarkRound(tab, 10), everyone, everyone.circle, shortFilm)
})
