#!/usr/bin/env node
// The strain bar's color, and its length with a mouse or a touch screen at any of the browser's font sizes.
import assert from "node:assert/strict"
import { test } from "node:test"
import { open } from "./support/chromium.mjs"
import { downToEleven, downToNine, shortGame } from "./support/holds.mjs"
import { faultsInAnyWindow } from "./support/windows.mjs"

// This runs in the page, and counts the bar's pixels that are on the screen with nothing over them.
function lengthInSight() {
  const bar = document.querySelector("progress")
  const { left, right, top, height } = bar.getBoundingClientRect()
  let length = 0
  for (let x = left + 0.5; x < right; x++) {
    if (document.elementFromPoint(x, top + height / 2) === bar) length += 1
  }

  return length
}

for (const query of ["?rope=7", "?rope=7&practice=4"]) {
  for (const hasTouch of [false, true]) {
    test(`at ${query}, with a ${hasTouch ? "touch screen" : "mouse"}, 50 pixels of the bar are in sight`, async (t) => {
      const tab = await open(t, query, { width: 320, height: 480, hasTouch })
      await tab.playHolds(downToEleven)
      const faults = await faultsInAnyWindow(tab, async () => {
        const length = await tab.run(lengthInSight)
        return length >= 50 ? [] : [`${length} pixels`]
      })

      assert.deepEqual(faults, [])
    })
  }
}

for (const [way, button] of [["a game", ".summary .row button:nth-child(2)"], ["practice", ".seam"]]) {
  test(`the message that a dare couldn't be copied stays into ${way}, and covers none of the bar`, async (t) => {
    const tab = await open(t, "?rope=7", { width: 320, height: 480 })
    await tab.playHolds(shortGame)
    await tab.run(() => { navigator.clipboard.writeText = () => Promise.reject(new DOMException()) })
    await tab.choose(".summary .row button:last-child")
    await tab.choose(button)
    await tab.run(() => Promise.all(document.getAnimations().map((animation) => animation.finished)))
    assert.match((await tab.texts(".toast"))[0], /wouldn’t copy it/)
    const faults = await faultsInAnyWindow(tab, async () => {
      const covered = Math.floor((await tab.box("progress")).width) - (await tab.run(lengthInSight))
      if (covered > 1) return [`${covered} pixels are covered`]
      const [toast, closer] = [await tab.box(".toast"), await tab.box(".toast button")]
      return closer.right <= toast.right && closer.top >= 0 ? [] : ["it can't be closed"]
    })

    assert.deepEqual(faults, [])
  })
}

const dyes = { hemp: "233,180,76", red: "238,93,80" }

// How full the bar is, and which dyes show along the middle of it.
async function fill(tab) {
  const rows = await tab.colors(await tab.box("progress"))
  const seen = rows[Math.floor(rows.length / 2)].map(String)
  return [await tab.strain(), ...Object.keys(dyes).filter((dye) => seen.includes(dyes[dye]))]
}

for (const [rope, holds, lastHemp] of [["a whole rope", [], 3950], ["nine strands", downToNine, 3750]]) {
  test(`the bar of ${rope} turns from hemp to red at 80 percent`, async (t) => {
    const tab = await open(t, "?rope=7", { width: 640, height: 600 })
    await tab.playHolds(holds)
    await tab.space("keyDown")
    await tab.wait(lastHemp)
    assert.deepEqual(await fill(tab), [79, "hemp"])
    await tab.wait(50)
    assert.deepEqual(await fill(tab), [80, "red"])
  })
}
