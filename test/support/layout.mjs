// What README.md promises of the layout, to be run in the page. It lists the promises that are broken.
export function layoutFaults() {
  const faults = new Set()
  const all = (selector) => [...document.querySelectorAll(selector)].filter((it) => it.checkVisibility())
  const boxOf = (element) => element.getBoundingClientRect()
  const nameOf = (element) => element.classList[0] ?? element.localName
  const overlap = (a, b) => Math.min(a.right, b.right) - Math.max(a.left, b.left) > 0.5
    && Math.min(a.bottom, b.bottom) - Math.max(a.top, b.top) > 0.5
  const isAcross = (box, outer) => box.left >= outer.left - 0.5 && box.right <= outer.right + 0.5
  const isWithin = (box, outer) => isAcross(box, outer) && box.top >= outer.top - 0.5 && box.bottom <= outer.bottom + 0.5
  const wordsOf = (element) => {
    const range = new Range()
    range.selectNodeContents(element)
    return range.getBoundingClientRect()
  }

  const screen = boxOf(document.querySelector("canvas"))
  const isFixed = (element) => getComputedStyle(element).position === "fixed"
  const panels = all("h1, .toolbar, .controls, .summary, dialog").concat(all(".bench, .tally").filter(isFixed))

  // Nothing is cut off, though the summary and the instructions may scroll down.
  for (const panel of panels) {
    if (!isWithin(boxOf(panel), screen)) faults.add(`${nameOf(panel)} is off the screen`)
  }

  for (const part of all("h2, h3, p, li, dt, dd, button, label, figcaption, .gauge span, .tally span, .seam > *")) {
    const panel = panels.findLast((it) => it.contains(part))
    const room = part.closest("button") ?? (panel.matches(".tally") ? document.querySelector("canvas") : panel)
    const isCut = !isAcross(boxOf(part), boxOf(room)) || (part.textContent && !part.matches("[role=tab]") && !isAcross(wordsOf(part), boxOf(room)))
    if (isCut || panel.scrollWidth > panel.clientWidth + 1 && !panel.matches(".tally")) faults.add(`${nameOf(panel)} is cut off at the side`)
  }

  for (const heading of all(".summary h2, dialog h2")) {
    if (boxOf(heading).top < boxOf(heading.parentElement).top) faults.add("a heading is cut off")
  }

  if (all("dialog").length > 0) return [...faults]

  // No part lies over another.
  const parts = all(`.bench h3, [role=tab], .counts div, .track, .gauge span, figcaption, .tools > *, .tally li, .tally p,
    .controls [role=status], .strain > *, #twist, h1, .toolbar`)
  for (const group of [parts, panels.filter((it) => !it.matches(".summary"))]) {
    for (const [i, a] of group.entries()) {
      for (const b of group.slice(i + 1)) {
        if (overlap(boxOf(a), boxOf(b))) faults.add(`${nameOf(a)} overlaps ${nameOf(b)}`)
      }
    }
  }

  for (const words of all(".tally p:has(span)")) {
    if (boxOf(words).height >= 3 * boxOf(words.lastElementChild).height) faults.add("the tally takes three lines")
  }

  if (all(".tally li").map(boxOf).some((seam) => Math.abs(seam.width - seam.height) > 0.1)) faults.add("a seam is squashed")

  // The eye or the patch is in sight. These are its middle and its reach on the stage.
  const isWide = screen.width > screen.height
  const [subject, x, y, steps] = all(".summary").length > 0
    ? ["patch", ...(isWide ? [960, 400, 275] : [365, 640, 242])]
    : ["eye", ...(isWide ? [935, 335, 175] : [435, 610, 175])]
  const middle = { x: framing.x + x * framing.scale, y: framing.y + y * framing.scale }
  const reach = steps * framing.scale
  if (!isWithin(new DOMRect(middle.x - reach, middle.y - reach, 2 * reach, 2 * reach), screen)) faults.add(`the ${subject} is off the screen`)
  for (const cover of all("h1, .toolbar, .controls, .bench, .summary, .tally > *")) {
    const { left, right, top, bottom } = boxOf(cover)
    const distance = Math.hypot(Math.max(left - middle.x, 0, middle.x - right), Math.max(top - middle.y, 0, middle.y - bottom))
    if (distance < reach) faults.add(`${nameOf(cover)} lies over the ${subject}`)
  }

  return [...faults]
}

// The size of each piece of text on the page, in the page's order. This runs in the page too.
export function fontSizes() {
  return [...document.querySelectorAll("main *")]
    .filter((element) => [...element.childNodes].some((node) => node instanceof Text && node.data.trim()))
    .map((element) => ({ words: element.textContent, size: parseFloat(getComputedStyle(element).fontSize) }))
}
