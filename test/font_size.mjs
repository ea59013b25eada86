#!/usr/bin/env node
// The layout, when the browser's font is larger than 16.
import assert from "node:assert/strict"
import { test } from "node:test"
import { open } from "./support/chromium.mjs"
import { fontSizes, layoutFaults } from "./support/layout.mjs"
import { faultsInAnyWindow } from "./support/windows.mjs"

const overlap = (a, b) => a.left < b.right && b.left < a.right && a.top < b.bottom && b.top < a.bottom

for (const [width, height] of [[1366, 650], [1280, 720]]) {
  test(`at ${width} by ${height}, the bench covers none of the verdict, the bar or the button`, async (t) => {
    const tab = await open(t, "?rope=7&practice=3", { width, height, fontSize: 24 })
    await tab.thrustAfter(3350)
    assert.deepEqual(await tab.texts(".controls h2"), ["All 12 strands are through!"])
    for (const part of [".controls [role=status]", "progress", "#twist"]) {
      assert.ok(!overlap(await tab.box(".bench"), await tab.box(part)), `the bench covers ${part}`)
    }
  })
}

test("on a phone, the kink's time is on the screen and the strain bar has its length", async (t) => {
  const tab = await open(t, "?rope=7", { width: 390, height: 844, hasTouch: true, fontSize: 24 })
  await tab.playHolds([2950, 3400])
  assert.deepEqual(await tab.texts(".tally p"), ["9 strands left, kinks at 4.7 seconds"])
  for (const part of [".tally p", ".tally span", "progress"]) {
    const { left, right, width } = await tab.box(part)
    assert.ok(left >= 0 && right <= 390 && width >= 50, `${part} runs from ${left} to ${right}`)
  }

  assert.deepEqual(await tab.run(layoutFaults), [])
})

// These bring up the longest tally, the widest summary, and the bench's longest caption and way out.
const screens = {
  "a game": (tab) => tab.playHolds([3150, 5100, 5100, 5100]),
  "the summary": (tab) => tab.playHolds([2950, 3300, 3350, 3800, 4000, 4450]),
  "the instructions": (tab) => tab.choose("[aria-label='How to play']"),
  async practice(tab) {
    await tab.playHolds([400, 400])
    await tab.choose(".summary li:nth-child(4) button")
    await tab.playHolds([400, 3800])
  },
}

for (const [screen, reach] of Object.entries(screens)) {
  for (const hasTouch of [false, true]) {
    test(`with a ${hasTouch ? "touch screen" : "mouse"}, ${screen} can be read at any font size`, async (t) => {
      const tab = await open(t, "?rope=7", { width: 320, height: 480, hasTouch })
      await reach(tab)
      const at16 = {}
      const faults = await faultsInAnyWindow(tab, async (window, fontSize) => {
        await tab.wait(50)
        const texts = await tab.run(fontSizes)
        at16[window] ??= texts

        // The largest window has room for all to grow, though the title is large there already.
        const growth = (words) => (window === "1600 by 970" && !words.startsWith("The Giant’s") ? fontSize / 16 : 1)
        const small = texts.filter(({ words, size }, i) => size < at16[window][i].size * growth(words) - 0.01)
        return (await tab.run(layoutFaults)).concat(small.slice(0, 1).map(({ words }) => `"${words}" is too small`))
      })

      assert.deepEqual(faults, [])
    })
  }
}

// These places are on the upright stage, and are as in site/src/paint/stage.tests.
test("on a phone, the strands join above the bench, and the tally is clear of the giant's hat", async (t) => {
  const tab = await open(t, "?rope=7&practice=6", { width: 390, height: 844, hasTouch: true, fontSize: 24 })
  const heightOf = (y) => tab.run((y) => framing.y + y * framing.scale, y)
  assert.ok((await heightOf(1110)) <= (await tab.box(".controls")).top)
  await tab.choose(".tools button:last-child")
  for (const [width, height] of [[320, 480], [360, 640], [375, 553], [375, 667], [390, 844]]) {
    await tab.resize(width, height)
    await tab.wait(50)
    assert.ok((await heightOf(224)) <= (await tab.box(".tally")).top)
  }
})

test("on a phone or a laptop, the summary's buttons are in sight without scrolling", async (t) => {
  const tab = await open(t, "?rope=7", { width: 320, height: 480, hasTouch: true, fontSize: 24 })
  await tab.playHolds([2950, 3300, 400, 400, 400])
  for (const [width, height] of [[320, 480], [568, 320], [375, 667], [390, 844], [844, 390], [1366, 650]]) {
    await tab.resize(width, height)
    assert.ok((await tab.box(".summary .row")).bottom <= (await tab.box(".summary")).bottom, `${width} by ${height}`)
  }
})

test("on a phone, the message that a dare was copied covers no button", async (t) => {
  const tab = await open(t, "?rope=7", { width: 320, height: 480, hasTouch: true, fontSize: 24 })
  await tab.playHolds([400, 400])
  await tab.run(() => { navigator.clipboard.writeText = async () => {} })
  await tab.choose(".summary .row button:last-child")
  await tab.run(() => Promise.all(document.getAnimations().map((animation) => animation.finished)))
  assert.match((await tab.texts(".toast"))[0], /^Copied/)
  for (const [width, height] of [[320, 480], [375, 553], [390, 844], [568, 320]]) {
    await tab.resize(width, height)
    const toast = await tab.box(".toast")
    assert.ok(toast.left >= 0 && toast.top >= 0)
    for (const part of [".summary", ".toolbar"]) {
      assert.ok(!overlap(toast, await tab.box(part)), `it covers ${part} at ${width} by ${height}`)
    }
  }
})
