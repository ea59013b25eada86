// The windows and the font sizes in which the layout is tested.

// These fall on both sides of each size at which the styles change, and some are just off square.
const widths = [320, 321, 360, 390, 441, 481, 521, 600, 761, 900, 1280, 1600]
const heights = [320, 381, 440, 520, 525, 620, 720, 970]

// Lists all that `faultsAt` finds, which is called for each font size in each window, 16 first.
export async function faultsInAnyWindow(tab, faultsAt) {
  const faults = []
  for (const fontSize of [16, 20, 24]) {
    await tab.setFontSize(fontSize)
    for (const width of widths) {
      for (const height of heights) {
        await tab.resize(width, height)
        const window = `${width} by ${height}`
        for (const fault of await faultsAt(window, fontSize)) faults.push(`${window}, font ${fontSize}: ${fault}`)
      }
    }
  }

  return faults
}
