#!/usr/bin/env node
// Particular windows, with the browser's font at 24. What holds in every window is in layout.mjs.
import assert from "node:assert/strict"
import { test } from "node:test"
import { overlap } from "./support/boxes.mjs"
import { open } from "./support/chromium.mjs"
import { downToNine, ruinedGame, shortGame } from "./support/holds.mjs"
import { tallStage } from "./support/places.mjs"

for (const [width, height] of [[1366, 650], [1280, 720]]) {
  test(`at ${width} by ${height}, the bench covers none of the verdict, the bar or the button`, async (t) => {
    const tab = await open(t, "?rope=7&practice=3", { width, height, fontSize: 24 })
    await tab.thrustAfter(3350)
    assert.deepEqual(await tab.texts(".controls h2"), ["All 12 strands are through!"])
    for (const part of [".controls [role=status]", "progress", "#twist"]) {
      assert.ok(!overlap(await tab.box(".bench"), await tab.box(part)), `the bench covers ${part}`)
    }
  })
}

test("on a phone, the kink's time is on the screen and the strain bar has its length", async (t) => {
  const tab = await open(t, "?rope=7", { width: 390, height: 844, hasTouch: true, fontSize: 24 })
  await tab.playHolds(downToNine)
  assert.deepEqual(await tab.texts(".tally p"), ["9 strands left, kinks at 4.7 seconds"])
  for (const part of [".tally p", ".tally span", "progress"]) {
    const { left, right, width } = await tab.box(part)
    assert.ok(left >= 0 && right <= 390 && width >= 50, `${part} runs from ${left} to ${right}`)
  }

  assert.deepEqual(await tab.brokenPromises(), [])
})

test("on a phone, the strands join above the bench, and the tally is clear of the giant's hat", async (t) => {
  const tab = await open(t, "?rope=7&practice=6", { width: 390, height: 844, hasTouch: true, fontSize: 24 })
  const heightOf = (y) => tab.run((y) => framing.y + y * framing.scale, y)
  assert.ok((await heightOf(tallStage.footOfRopeAtFist)) <= (await tab.box(".controls")).top)
  await tab.choose(".tools button:last-child")
  for (const [width, height] of [[320, 480], [360, 640], [375, 553], [375, 667], [390, 844]]) {
    await tab.resize(width, height)
    await tab.wait(50)
    assert.ok((await heightOf(tallStage.footOfHat)) <= (await tab.box(".tally")).top)
  }
})

test("on a phone or a laptop, the summary's buttons are in sight without scrolling", async (t) => {
  const tab = await open(t, "?rope=7", { width: 320, height: 480, hasTouch: true, fontSize: 24 })
  await tab.playHolds(ruinedGame)
  for (const [width, height] of [[320, 480], [568, 320], [375, 667], [390, 844], [844, 390], [1366, 650]]) {
    await tab.resize(width, height)
    assert.ok((await tab.box(".summary .row")).bottom <= (await tab.box(".summary")).bottom, `${width} by ${height}`)
  }
})

test("on a phone, the message that a dare was copied covers no button", async (t) => {
  const tab = await open(t, "?rope=7", { width: 320, height: 480, hasTouch: true, fontSize: 24 })
  await tab.playHolds(shortGame)
  await tab.run(() => { navigator.clipboard.writeText = async () => {} })
  await tab.choose(".summary .row button:last-child")
  await tab.run(() => Promise.all(document.getAnimations().map((animation) => animation.finished)))
  assert.match((await tab.texts(".toast"))[0], /^Copied/)
  for (const [width, height] of [[320, 480], [375, 553], [390, 844], [568, 320]]) {
    await tab.resize(width, height)
    const toast = await tab.box(".toast")
    assert.ok(toast.left >= 0 && toast.top >= 0)
    for (const part of [".summary", ".toolbar"]) {
      assert.ok(!overlap(toast, await tab.box(part)), `it covers ${part} at ${width} by ${height}`)
    }
  }
})
