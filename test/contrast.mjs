#!/usr/bin/env node
// High-contrast themes, in which the browser replaces the page's colors with its own.
import assert from "node:assert/strict"
import { test } from "node:test"
import { open } from "./support/chromium.mjs"
import { shortGame } from "./support/holds.mjs"

// WCAG asks for a contrast of 3 to 1 in a graphic.
const differ = (a, b) => (Math.max(a, b) + 0.05) / (Math.min(a, b) + 0.05) >= 3

// Whether it plainly changes an element's box to give it this attribute. That takes a tenth of the
// box, or as much as a line across it.
async function changesPlainly(tab, selector, name, value) {
  const swap = (next) => tab.run((one, name, next) => {
    const element = document.querySelector(one)
    const last = element.getAttribute(name) ?? ""
    element.setAttribute(name, next)
    return last
  }, selector, name, next)

  const box = await tab.box(selector)
  const before = (await tab.luminances(box)).flat()
  const original = await swap(value)
  const after = (await tab.luminances(box)).flat()
  await swap(original)
  const changed = before.filter((pixel, i) => differ(pixel, after[i])).length
  return changed >= Math.min(before.length / 10, Math.max(box.width, box.height))
}

const standsOut = (tab, selector) => changesPlainly(tab, selector, "style", "visibility: hidden")

// How much of the bar plainly changes during a hold, in tens of percent.
async function fillAfter(tab, ms) {
  const middleRow = async () => {
    const rows = await tab.luminances(await tab.box("progress"))
    return rows[Math.floor(rows.length / 2)]
  }

  const empty = await middleRow()
  await tab.space("keyDown")
  await tab.wait(ms)
  const filled = (await middleRow()).filter((pixel, i) => differ(pixel, empty[i]))
  return 10 * Math.round((10 * filled.length) / empty.length)
}

for (const forcedTheme of ["dark", "light"]) {
  test(`in a ${forcedTheme} theme, the gauge, the bar's fill and the corner's buttons can be seen`, async (t) => {
    const tab = await open(t, "?rope=7&practice=6", { width: 1280, height: 800, forcedTheme })
    for (const ms of [4450, 4600, 4300]) await tab.thrustAfter(ms)
    await tab.wait(2600)
    const [dot, late, early] = [".dot:nth-child(1)", ".cross:nth-child(2)", ".cross:nth-child(3)"]
    const edges = [(await tab.box(early)).right, (await tab.box(".band")).left, (await tab.box(dot)).left]
      .concat((await tab.box(dot)).right, (await tab.box(".band")).right, (await tab.box(late)).left)
    assert.deepEqual(edges, edges.toSorted((a, b) => a - b))

    const unseen = []
    for (const part of [".band", dot, late, early, "[aria-label='Turn sound off'] svg", "[aria-label='How to play'] svg"]) {
      if (!(await standsOut(tab, part))) unseen.push(part)
    }

    assert.deepEqual({ unseen, fill: await fillAfter(tab, 4500) }, { unseen: [], fill: 90 })
  })
}

// A theme keeps words readable, but may lose whatever speaks by its color. So this finds each part
// of the page that has no words, and each that's marked as the current one, and lists those unseen.
async function unseenParts(tab) {
  const parts = await tab.run(() => {
    const wordless = [...document.querySelectorAll("main :is(:empty, svg, .track):not(canvas, svg *)")]
    const marked = [...document.querySelectorAll("[aria-current=true], [aria-selected=true]")]
    const part = (element, mark) => {
      element.dataset.part ??= String(Math.random())
      return { selector: `[data-part="${element.dataset.part}"]`, mark, markup: element.outerHTML.slice(0, 90) }
    }

    return wordless
      .filter((element) => element.getBoundingClientRect().width > 1 && element.getBoundingClientRect().height > 1)
      .map((element) => part(element, null))
      .concat(marked.map((element) => part(element, element.ariaCurrent ? "aria-current" : "aria-selected")))
  })

  assert.ok(parts.length >= 8)
  const unseen = []
  for (const { selector, mark, markup } of parts) {
    const isSeen = await (mark ? changesPlainly(tab, selector, mark, "false") : standsOut(tab, selector))
    if (!isSeen) unseen.push(`${mark ?? "all"} of ${markup}`)
  }

  return unseen
}

for (const forcedTheme of ["dark", "light"]) {
  for (const screen of [{ width: 1000, height: 640 }, { width: 390, height: 844, hasTouch: true }]) {
    test(`in a ${forcedTheme} theme ${screen.width} pixels wide, all that has no words can be seen`, async (t) => {
      const tab = await open(t, "?rope=7", { ...screen, forcedTheme })
      await tab.playHolds(shortGame.slice(0, 1))
      const inGame = await unseenParts(tab)
      await tab.playHolds(shortGame.slice(1))
      const inSummary = await unseenParts(tab)
      await tab.choose(".summary li:nth-child(6) button")

      // One is off the end of the gauge, and one lies across the edge of the band.
      for (const ms of [400, 4550, 4450]) await tab.thrustAfter(ms)
      await tab.wait(2600)
      const inPractice = await unseenParts(tab)
      assert.deepEqual({ inGame, inSummary, inPractice }, { inGame: [], inSummary: [], inPractice: [] })
    })
  }
}
