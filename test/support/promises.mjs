// What README.md promises of the layout in every window. This runs in the page.
import { distanceTo, isAcross, isWithin, overlap } from "./boxes.mjs"
import { tallStage, wideStage } from "./places.mjs"

const all = (selector) => [...document.querySelectorAll(selector)].filter((it) => it.checkVisibility())
const boxOf = (element) => element.getBoundingClientRect()
const nameOf = (element) => element.classList[0] ?? element.localName
const screen = () => boxOf(document.querySelector("canvas"))

function boxOfWords(element) {
  const range = new Range()
  range.selectNodeContents(element)
  return range.getBoundingClientRect()
}

// The bench and the tally are panels of their own only where they stand under the title.
function panels() {
  const isFixed = (element) => getComputedStyle(element).position === "fixed"
  return all("h1, .toolbar, .controls, .summary, dialog").concat(all(".bench, .tally").filter(isFixed))
}

function parts() {
  return all(`h1, .toolbar, .controls [role=status], .strain > *, #twist, .tally li, .tally p,
    .bench h3, [role=tab], .counts div, .track, .gauge span, figcaption, .tools > *`)
}

// Words have to fit their button, or else their panel. The tally has no edge but the screen's.
function roomFor(words) {
  const panel = panels().findLast((it) => it.contains(words))
  const box = words.closest("button") ?? panel
  return box.matches(".tally") ? screen() : boxOf(box)
}

// A needle's tab has words that only a screen reader gets.
function fitsAcross(element) {
  const showsWords = element.textContent && !element.matches("[role=tab]")
  const room = roomFor(element)
  return isAcross(boxOf(element), room) && (!showsWords || isAcross(boxOfWords(element), room))
}

function overlapping(elements) {
  const boxes = elements.map(boxOf)
  return elements.filter((_, i) => boxes.some((other, j) => i !== j && overlap(boxes[i], other)))
}

// Where the patch or the eye is on the screen, by the transform that the page last gave its canvas.
function subject() {
  const stage = screen().width > screen().height ? wideStage : tallStage
  const { x, y, reach } = all(".summary").length > 0 ? stage.patch : stage.eye
  return { x: framing.x + x * framing.scale, y: framing.y + y * framing.scale, reach: reach * framing.scale }
}

// A new promise goes here, with a function that gives the elements that break it.
const promises = {
  "every panel and part is on the screen": () =>
    [...panels(), ...parts()].filter((it) => !isWithin(boxOf(it), screen())),

  "no words are cut off at the side": () =>
    all("h2, h3, p, li, dt, dd, button, label, figcaption, .gauge span, .tally span, .seam > *").filter((it) => !fitsAcross(it)),

  // The summary and the instructions may scroll down.
  "nothing holds what's wider than itself": () =>
    [...panels(), ...all(".bench, .tally, li")].filter((it) => it.scrollWidth > it.clientWidth),

  "no heading is cut off at the top": () =>
    all("h2").filter((it) => boxOf(it).top < boxOf(it.closest(".controls, .summary, dialog")).top),

  "no part lies over another": () => overlapping(parts()),

  "only the summary and the instructions lie over another panel": () =>
    overlapping(panels().filter((it) => !it.matches(".summary, dialog"))),

  "the tally's words take two lines at most": () =>
    all(".tally p:has(span)").filter((it) => boxOf(it).height >= 3 * boxOf(it.lastElementChild).height),

  "the tally's seams are round": () => all(".tally li").filter((it) => boxOf(it).width !== boxOf(it).height),

  "the eye or the patch is on the screen"() {
    const { x, y, reach } = subject()
    return all("canvas").filter((it) => !isWithin(new DOMRect(x - reach, y - reach, 2 * reach, 2 * reach), boxOf(it)))
  },

  "nothing lies over the eye or the patch"() {
    const disc = subject()
    return all("h1, .toolbar, .controls, .bench, .summary, .tally > *").filter((it) => distanceTo(boxOf(it), disc) < disc.reach)
  },
}

export function brokenPromises() {
  return Object.entries(promises).flatMap(([promise, breakers]) => {
    const names = new Set(breakers().map(nameOf))
    return names.size > 0 ? [`${promise}, but for ${[...names].join(", ")}`] : []
  })
}
