#!/usr/bin/env node
// Rule 3, in a night: full films of the first round with each drummer as the skipper, and of the
// whole circle with each kind of hole. With --every-drummer, that has each drummer too.
import { bookmarkRound, compareHoles, fullFilm } from "./support/camera.mjs"
import { withChromium } from "./support/chromium.mjs"
import { pieces } from "./support/studio.mjs"

const [duo, everyone] = [pieces[0], pieces[9]]

await withChromium(async openTab => {
  const tab = await openTab()
  await compareHoles(tab, await bookmarkRound(tab, 1), duo, duo.circle, fullFilm)

  const drums = process.argv.includes("--every-drummer") ? everyone.circle : []
  const wanted = [...drums, "exposed", "buried"]
  await compareHoles(tab, await bookmarkRound(tab, 10), everyone, wanted, fullFilm)
})
