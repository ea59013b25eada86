#!/usr/bin/env node
// High-contrast themes, in which the browser replaces the page's colors with its own.
import assert from "node:assert/strict"
import { test } from "node:test"
import { open } from "./support/chromium.mjs"

// WCAG asks for a contrast of 3 to 1 in a graphic.
const differ = (a, b) => (Math.max(a, b) + 0.05) / (Math.min(a, b) + 0.05) >= 3

// Whether a tenth of an element's box, or as much as a line round it, is plainly changed by hiding it.
async function standsOut(tab, selector) {
  const setVisibility = (value) => tab.run((one, it) => { document.querySelector(one).style.visibility = it }, selector, value)
  const box = await tab.box(selector)
  const shown = (await tab.luminances(box)).flat()
  await setVisibility("hidden")
  const behind = (await tab.luminances(box)).flat()
  await setVisibility("")
  const changed = shown.filter((pixel, i) => differ(pixel, behind[i])).length
  return changed >= Math.min(shown.length / 10, box.width + box.height)
}

// How much of the bar plainly changes during a hold, in tens of percent.
async function fillAfter(tab, ms) {
  const middleRow = async () => {
    const rows = await tab.luminances(await tab.box("progress"))
    return rows[Math.floor(rows.length / 2)]
  }

  const empty = await middleRow()
  await tab.space("keyDown")
  await tab.wait(ms)
  const filled = (await middleRow()).filter((pixel, i) => differ(pixel, empty[i]))
  return 10 * Math.round((10 * filled.length) / empty.length)
}

for (const forcedTheme of ["dark", "light"]) {
  test(`in a ${forcedTheme} theme, the gauge, the bar's fill and the corner's buttons can be seen`, async (t) => {
    const tab = await open(t, "?rope=7&practice=6", { width: 1280, height: 800, forcedTheme })
    for (const ms of [4450, 4600, 4300]) await tab.thrustAfter(ms)
    await tab.wait(2600)
    const [dot, late, early] = [".dot:nth-child(1)", ".cross:nth-child(2)", ".cross:nth-child(3)"]
    const edges = [(await tab.box(early)).right, (await tab.box(".band")).left, (await tab.box(dot)).left]
      .concat((await tab.box(dot)).right, (await tab.box(".band")).right, (await tab.box(late)).left)
    assert.deepEqual(edges, edges.toSorted((a, b) => a - b))

    const unseen = []
    for (const part of [".band", dot, late, early, "[aria-label='Turn sound off'] svg", "[aria-label='How to play'] svg"]) {
      if (!(await standsOut(tab, part))) unseen.push(part)
    }

    assert.deepEqual({ unseen, fill: await fillAfter(tab, 4500) }, { unseen: [], fill: 90 })
  })
}
