#!/usr/bin/env node
// The layout, when the browser's font is larger than 16.
import assert from "node:assert/strict"
import { test } from "node:test"
import { open } from "./support/chromium.mjs"

const overlap = (a, b) => a.left < b.right && b.left < a.right && a.top < b.bottom && b.top < a.bottom

for (const [width, height] of [[1366, 650], [1280, 720]]) {
  test(`at ${width} by ${height}, the bench covers none of the verdict, the bar or the button`, async (t) => {
    const tab = await open(t, "?rope=7&practice=3", { width, height, fontSize: 24 })
    await tab.thrustAfter(3350)
    assert.deepEqual(await tab.texts(".controls h2"), ["All 12 strands are through!"])
    for (const part of [".controls [role=status]", "progress", "#twist"]) {
      assert.ok(!overlap(await tab.box(".bench"), await tab.box(part)), `the bench covers ${part}`)
    }
  })
}

test("on a phone, the kink's time is on the screen and the strain bar has its length", async (t) => {
  const tab = await open(t, "?rope=7", { width: 390, height: 844, hasTouch: true, fontSize: 24 })
  await tab.playHolds([2950, 3400])
  assert.deepEqual(await tab.texts(".tally p"), ["9 strands left, kinks at 4.7 seconds"])
  for (const part of [".tally p", ".tally span", "progress"]) {
    const { left, right, width } = await tab.box(part)
    assert.ok(left >= 0 && right <= 390 && width >= 50, `${part} runs from ${left} to ${right}`)
  }
})
