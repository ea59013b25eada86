#!/usr/bin/env node
// Every screen keeps the promises of support/promises.mjs, in every window, with a mouse or a touch
// screen, and at any of the browser's font sizes.
import assert from "node:assert/strict"
import { describe, test } from "node:test"
import { open } from "./support/chromium.mjs"
import { downToEleven, perfectGame, shortGame } from "./support/holds.mjs"
import { faultsInAnyWindow } from "./support/windows.mjs"

const howToPlay = "[aria-label='How to play']"
const kink = 5100

// How many of each part a screen has. Without these, a part could keep every promise by not showing.
const frame = { "h1": 1, ".toolbar": 1 }
const controls = { ...frame, ".controls [role=status]": 1, ".controls h2": 1, "progress": 1, "#twist": 1 }
const game = { ...controls, ".tally li": 6, ".tally p": 1 }
const thinGame = { ...game, ".tally span": 1 }
const summary = { ...frame, ".summary h2": 1, ".summary li": 6 }
const instructions = { "dialog h2": 1, "dialog li": 4 }
const bench = { ...controls, ".bench h3, .track, figcaption": 3, "[role=tab]": 6, ".counts div": 3, ".gauge span": 2, ".tools > *": 3 }

// To keep this script under a minute, a screen that's much like another is tried in just one setting.
const oneSetting = { touchScreens: [false], fontSizes: [16] }

// Each screen is reached in the way that gives it the most words.
const screens = {
  "the last needle, which has the longest caption": {
    ...oneSetting,
    parts: game,
    reach: (tab) => tab.playHolds(perfectGame.slice(0, 5)),
  },
  "eleven strands, which have the longest tally": {
    ...oneSetting,
    parts: thinGame,
    reach: (tab) => tab.playHolds(downToEleven),
  },
  "that tally with a longer caption": {
    parts: thinGame,
    reach: (tab) => tab.playHolds([...downToEleven, kink, kink, kink]),
  },
  "a perfect patch, which has the widest summary": {
    parts: summary,
    reach: (tab) => tab.playHolds(perfectGame),
  },
  "the bench, with its longest caption and its longer way out": {
    parts: bench,
    async reach(tab) {
      await tab.playHolds(shortGame)
      await tab.choose(".summary li:nth-child(4) button")

      // A miss and a clean try put both kinds of mark on the gauge.
      await tab.playHolds([400, 3800])
    },
  },
  "the instructions, left open as the window changes": {
    parts: instructions,
    reach: (tab) => tab.choose(howToPlay),
  },

  // A dialog scrolls to its button as it opens, which could take its heading out of sight.
  "the instructions, opened afresh in each window": {
    ...oneSetting,
    parts: instructions,
    reach: (tab) => tab.choose(howToPlay),
    async inEachWindow(tab) {
      for (const button of ["dialog footer button", howToPlay]) await tab.run((one) => document.querySelector(one).click(), button)
    },
  },
}

// This runs in the page, and lists the parts of which too many or too few show.
function miscounted(parts) {
  const shows = (it) => it.checkVisibility({ visibilityProperty: true }) && it.offsetWidth > 0 && it.offsetHeight > 0
  return Object.keys(parts).filter((all) => [...document.querySelectorAll(all)].filter(shows).length !== parts[all])
}

// So does this, which gives the size of each piece of text, in the page's order.
function textSizes() {
  return [...document.querySelectorAll("main *")]
    .filter((element) => [...element.childNodes].some((node) => node instanceof Text && node.data.trim()))
    .map((element) => ({ words: element.textContent, size: parseFloat(getComputedStyle(element).fontSize) }))
}

// No words are smaller than at 16. The largest window has room for all to grow with the font, though
// the title is large there already.
function tooSmall(texts, textsAt16, window, fontSize) {
  const growth = (words) => (window === "1600 by 970" && !words.startsWith("The Giant’s") ? fontSize / 16 : 1)
  return texts.filter(({ words, size }, i) => size < textsAt16[i].size * growth(words) - 0.01)
}

describe("in every window", { concurrency: 4 }, () => {
  for (const [name, { parts, reach, inEachWindow, touchScreens = [false, true], fontSizes }] of Object.entries(screens)) {
    for (const hasTouch of touchScreens) {
      test(`with a ${hasTouch ? "touch screen" : "mouse"}: ${name}`, async (t) => {
        const tab = await open(t, "?rope=7", { width: 320, height: 480, hasTouch })
        await reach(tab)
        const at16 = {}
        const faults = await faultsInAnyWindow(tab, async (window, fontSize) => {
          await inEachWindow?.(tab)
          await tab.wait(50)
          const [broken, missing, texts] = await Promise.all([tab.brokenPromises(), tab.run(miscounted, parts), tab.run(textSizes)])
          at16[window] ??= texts
          return [
            ...broken,
            ...missing.map((part) => `the wrong number of ${part} show`),
            ...tooSmall(texts, at16[window], window, fontSize).slice(0, 1).map(({ words }) => `"${words}" is too small`),
          ]
        }, fontSizes)

        assert.deepEqual(faults, [])
      })
    }
  }
})

// In each of these, the stage has to be raised to clear the plaque.
for (const [name, holds, width, height] of [
  ["in a small window, the first needle", [], 600, 550],
  ["on half of a monitor, a short game's summary", shortGame, 960, 970],
  ["on a short phone, a short game's summary", shortGame, 375, 553],
]) {
  test(`${name} keeps every promise`, async (t) => {
    const tab = await open(t, "?rope=7", { width, height })
    await tab.playHolds(holds)
    assert.deepEqual(await tab.brokenPromises(), [])
  })
}
