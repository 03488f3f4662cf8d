#!/usr/bin/env node
// Rule 3, in practice: each drummer and each kind of hole has to give the same film.
import { bookmark, compareHoles, fullFilm, shortFilm } from "./support/camera.mjs"
import { withChromium } from "./support/chromium.mjs"
import { counts, saveSettings } from "./support/studio.mjs"

const duo = { circle: ["Conga", "Block"], beats: 90, beatSeconds: 0.16 }
const everyone = { circle: Object.keys(counts), beats: 198, beatSeconds: 0.16 }

await withChromium(async openTab => {
  const tab = await openTab()
  for (const [piece, timesOf, isLeaning] of [[duo, fullFilm, false], [everyone, shortFilm, true]]) {
    await saveSettings(tab, piece, { isLeaning })
    const deal = await bookmark(tab, "Practise")
    await compareHoles(tab, deal, piece, [...piece.circle, "exposed", "buried"], timesOf)
  }
})
