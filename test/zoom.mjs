#!/usr/bin/env node
// Zooming by a pinch, on a phone.
import assert from "node:assert/strict"
import { test } from "node:test"
import { open } from "./support/chromium.mjs"

const phone = { width: 390, height: 844, hasTouch: true }
const sameRopeAgain = ".summary .row button:nth-child(2)"

// Two fingers at one height go from one distance apart to another, in half a second.
async function pinch(tab, y, from, to) {
  const fingers = (apart) => [[1, 195 - apart / 2, y], [2, 195 + apart / 2, y]]
  await tab.touch("touchStart", ...fingers(from))
  for (let step = 1; step <= 5; step++) {
    await tab.touch("touchMove", ...fingers(from + ((to - from) * step) / 5))
    await tab.wait(100)
  }

  await tab.touch("touchEnd")
}

async function zoomIn(tab, y) {
  await pinch(tab, y, 120, 280)
  assert.ok((await tab.scale()) > 1.8)
}

async function openZoomedSummary(t) {
  const tab = await open(t, "?rope=7", phone)
  await tab.playHolds([400, 400])
  await zoomIn(tab, 650)
  return tab
}

// The wait is long enough for a thrust to land, or for a hold that had stuck to kink.
async function assertNormalAtNoCost(tab) {
  await tab.wait(5100)
  const spent = await tab.texts(".tally .sewn, .counts div:first-child dd")
  const isPractice = (await tab.texts(".bench")).length > 0
  assert.deepEqual({ scale: await tab.scale(), spent }, { scale: 1, spent: isPractice ? ["0"] : [] })
  if (!isPractice) assert.deepEqual(await tab.texts(".tally p"), ["12 strands left"])
}

async function assertLiftingPassesAll(tab) {
  await tab.touch("touchEnd")
  await tab.wait(500)
  assert.deepEqual(await tab.texts(".controls h2"), ["All 12 strands are through!"])
}

for (const [way, button] of [["a game", sameRopeAgain], ["practice", ".seam"]]) {
  test(`after a zoomed summary, one pinch brings ${way} back to normal size`, async (t) => {
    const tab = await openZoomedSummary(t)
    await tab.choose(button)
    await pinch(tab, 300, 300, 60)
    await assertNormalAtNoCost(tab)
    await tab.touch("touchStart", [1, 195, 300])
    await tab.wait(2950)
    await assertLiftingPassesAll(tab)
  })
}

test("after zoomed instructions, a pinch brings back normal size, and fingers work as ever", async (t) => {
  const tab = await open(t, "?rope=7", phone)
  await tab.choose("[aria-label='How to play']")
  await zoomIn(tab, 420)
  await tab.choose("dialog footer button")
  await pinch(tab, 300, 300, 60)
  await assertNormalAtNoCost(tab)

  await tab.touch("touchStart", [1, 100, 300])
  await tab.wait(1000)
  await tab.touch("touchStart", [1, 100, 300], [2, 250, 300])
  await tab.touch("touchEnd", [2, 250, 300])
  await tab.touch("touchMove", [1, 100, 360])
  await tab.wait(1950)
  await assertLiftingPassesAll(tab)
})
