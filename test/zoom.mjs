#!/usr/bin/env node
// Zooming by a pinch, on a phone.
import assert from "node:assert/strict"
import { test } from "node:test"
import { open } from "./support/chromium.mjs"
import { shortGame } from "./support/holds.mjs"

const phone = { width: 390, height: 844, hasTouch: true }
const sameRopeAgain = ".summary .row button:nth-child(2)"
const zoomedIn = "You’re zoomed in. Pinch to see the whole picture."

// Two fingers at one height go from one distance apart to another, in half a second.
async function pinch(tab, y, from, to) {
  const fingers = (apart) => [[1, 195 - apart / 2, y], [2, 195 + apart / 2, y]]
  await tab.touch("touchStart", ...fingers(from))
  for (let step = 1; step <= 5; step++) {
    await tab.touch("touchMove", ...fingers(from + ((to - from) * step) / 5))
    await tab.wait(100)
  }

  await tab.touch("touchEnd")
}

async function zoomIn(tab, y) {
  await pinch(tab, y, 120, 280)
  assert.ok((await tab.scale()) > 1.8)
}

async function openZoomedSummary(t) {
  const tab = await open(t, "?rope=7", phone)
  await tab.playHolds(shortGame)
  await zoomIn(tab, 650)
  return tab
}

// The wait is long enough for a thrust to land.
async function assertNormalAtNoCost(tab) {
  await tab.wait(500)
  const spent = await tab.texts(".tally .sewn, .counts div:first-child dd")
  const isPractice = (await tab.texts(".bench")).length > 0
  assert.deepEqual({ scale: await tab.scale(), spent }, { scale: 1, spent: isPractice ? ["0"] : [] })
  assert.equal(await tab.strain(), 0)
  if (!isPractice) assert.deepEqual(await tab.texts(".tally p"), ["12 strands left"])
}

async function assertLiftingPassesAll(tab) {
  await tab.touch("touchEnd")
  await tab.wait(500)
  assert.deepEqual(await tab.texts(".controls h2"), ["All 12 strands are through!"])
}

for (const [way, button] of [["a game", sameRopeAgain], ["practice", ".seam"]]) {
  test(`after a zoomed summary, one pinch brings ${way} back to normal size`, async (t) => {
    const tab = await openZoomedSummary(t)
    await tab.choose(button)
    assert.deepEqual(await tab.texts(".controls h2 + p"), [zoomedIn])
    await pinch(tab, 300, 300, 60)
    await assertNormalAtNoCost(tab)
    await tab.touch("touchStart", [1, 195, 300])
    await tab.wait(2950)
    await assertLiftingPassesAll(tab)
  })
}

test("after zoomed instructions, a pinch brings back normal size, and fingers work as ever", async (t) => {
  const tab = await open(t, "?rope=7", phone)
  await tab.choose("[aria-label='How to play']")
  await zoomIn(tab, 420)
  await tab.choose("dialog footer button")
  await pinch(tab, 300, 300, 60)
  await assertNormalAtNoCost(tab)

  await tab.touch("touchStart", [1, 100, 300])
  await tab.wait(1000)
  await tab.touch("touchStart", [1, 100, 300], [2, 250, 300])
  await tab.touch("touchEnd", [2, 250, 300])
  await tab.touch("touchMove", [1, 100, 360])
  await tab.wait(1950)
  await assertLiftingPassesAll(tab)
})

// However a player gropes for the way back, it's free until the page is at normal size again.
const gropings = {
  "at once": async () => {},
  "after a finger has rested": async (tab, y) => {
    await tab.touch("touchStart", [1, 45, y])
    await tab.wait(5100)
  },
  "after a press": async (tab, y) => {
    await tab.touch("touchStart", [1, 195, y])
    await tab.wait(500)
    await tab.touch("touchEnd")
  },
  "after a drag": async (tab, y) => {
    await tab.touch("touchStart", [1, 195, y])
    for (const x of [215, 235, 235]) await tab.touch("touchMove", [1, x, y])
    await tab.wait(500)
    await tab.touch("touchEnd")
  },
  "after half a pinch": (tab, y) => pinch(tab, y, 300, 290),
}

for (const query of ["?rope=7", "?rope=7&practice=1"]) {
  test(`at ${query}, any zoom can be undone from anywhere, at no cost`, async (t) => {
    const tab = await open(t, query, phone)
    for (const [name, grope] of Object.entries(gropings)) {
      for (const [scale, y] of [[1.05, 150], [1.05, 830], [3, 450]]) {
        await t.test(`from ${scale} times, at a height of ${y}, ${name}`, async () => {
          await tab.zoom(scale)
          await grope(tab, y)

          // One such pinch about halves the size.
          for (let left = scale; left > 1; left /= 2) await pinch(tab, y, 300, 60)
          await assertNormalAtNoCost(tab)
        })
      }
    }
  })
}

function showsStrainBar(tab) {
  return tab.run(() => {
    const [bar, view] = [document.querySelector("progress").getBoundingClientRect(), visualViewport]
    return bar.left >= view.offsetLeft && bar.right <= view.offsetLeft + view.width
      && bar.top >= view.offsetTop && bar.bottom <= view.offsetTop + view.height
  })
}

// A laptop's trackpad or screen can zoom at any time, even during a hold.
test("Space and the mouse twist a zoomed page's rope just while the strain bar is in sight", async (t) => {
  const tab = await open(t, "?rope=7", { width: 640, height: 600 })
  const mouse = (type) => tab.send("Input.dispatchMouseEvent", { type, x: 100, y: 100, button: "left" })
  const holds = [
    [() => tab.space("keyDown"), () => tab.space("keyUp")],
    [() => mouse("mousePressed"), () => mouse("mouseReleased")],
  ]

  const sights = new Set()
  for (const [press, release] of holds) {
    for (const [before, during] of [[1.03, 1.03], [2, 2], [1, 1.03], [1, 2]]) {
      await tab.zoom(before)
      await press()
      await tab.wait(100)
      await tab.zoom(during)
      await tab.wait(100)
      const isInSight = await showsStrainBar(tab)
      sights.add(isInSight)
      assert.equal(await tab.strain(), isInSight ? 4 : 0, `zoomed ${before} times, then ${during}`)
      await release()
      await tab.wait(100)
    }
  }

  assert.equal(sights.size, 2)
})

test("a verdict takes the place of the zoom's sentence, which comes back with the next needle", async (t) => {
  const tab = await open(t, "?rope=7", { width: 640, height: 600 })
  const caption = () => tab.texts(".controls [role=status] > *")
  await tab.zoom(1.03)
  assert.deepEqual(await caption(), ["Needle 1 of 6: the toadstool", zoomedIn])
  await tab.thrustAfter(3500)
  assert.deepEqual(await caption(), ["8 passed, 4 peeled off", "You let go 0.56 seconds late."])
  await tab.wait(2600)
  assert.deepEqual(await caption(), ["Needle 2 of 6: the fish", zoomedIn])
})
