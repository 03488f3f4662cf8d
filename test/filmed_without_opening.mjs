#!/usr/bin/env node
// Rule 3, with the opening skipped: each drummer and each kind of hole has to give the same film.
import { bookmark, compareHoles, fullFilm, shortFilm } from "./support/camera.mjs"
import { withChromium } from "./support/chromium.mjs"
import { counts, saveSettings } from "./support/studio.mjs"

const trio = { circle: ["Bass", "Conga", "Block"], firstBeat: 21, beats: 90, beatSeconds: 0.16 }
const everyone = { circle: Object.keys(counts), firstBeat: 45, beats: 198, beatSeconds: 0.16 }

await withChromium(async openTab => {
  const tab = await openTab()
  for (const [piece, timesOf] of [[trio, fullFilm], [everyone, shortFilm]]) {
    await saveSettings(tab, piece)
    const deal = await bookmark(tab, "Practise")
    await compareHoles(tab, deal, piece, [...piece.circle, "exposed", "buried"], timesOf)
  }
})
