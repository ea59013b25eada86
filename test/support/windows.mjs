// The windows and the font sizes in which the layout is tested.
import { readFileSync } from "node:fs"

// These fall on both sides of each size at which the styles change, and some are just off square.
// site/src/paint/stage.tests reads the canvas in the same windows.
const { widths, heights } = JSON.parse(readFileSync(new URL("windows.json", import.meta.url)))

// Lists all that `faultsAt` finds, which is called for each font size in each window, 16 first.
export async function faultsInAnyWindow(tab, faultsAt, fontSizes = [16, 20, 24]) {
  const faults = []
  for (const width of widths) {
    for (const height of heights) {
      await tab.resize(width, height)
      const window = `${width} by ${height}`
      for (const fontSize of fontSizes) {
        await tab.setFontSize(fontSize)
        for (const fault of await faultsAt(window, fontSize)) faults.push(`${window}, font ${fontSize}: ${fault}`)
      }
    }
  }

  return faults
}
