// Plays the built page in Chromium, for what Stet's page tests can't set up: a zoom that outlasts
// its pinch, forced colors, and the browser's font size.
import { spawn } from "node:child_process"
import { once } from "node:events"
import { mkdtemp, readFile, rm } from "node:fs/promises"
import { createServer } from "node:http"
import { tmpdir } from "node:os"
import { dirname, extname, join } from "node:path"
import { after } from "node:test"

const types = { ".html": "text/html", ".js": "text/javascript", ".mjs": "text/javascript", ".svg": "image/svg+xml" }

// It serves this folder beside the site, so that the page can import promises.mjs.
const server = createServer(async (request, response) => {
  const path = new URL(request.url, "http://site").pathname.replace(/\/$/, "/index.html")
  const root = path.startsWith("/support/") ? dirname(import.meta.dirname) : process.env.SITE
  const body = await readFile(join(root, path)).catch(() => null)
  response.writeHead(body ? 200 : 404, { "content-type": types[extname(path)] ?? "text/plain" })
  response.end(body)
})
await once(server.listen(0, "127.0.0.1"), "listening")

const profile = await mkdtemp(join(tmpdir(), "needle-"))
const chromium = spawn(
  process.env.CHROME_PATH ?? "chromium",
  [
    "--headless",
    "--mute-audio",
    "--remote-debugging-pipe",
    `--user-data-dir=${profile}`,
    ...(process.env.STET_NO_BROWSER_SANDBOX === "1" ? ["--no-sandbox"] : []),
  ],
  { stdio: ["ignore", "ignore", "ignore", "pipe", "pipe"] },
)

after(async () => {
  await Promise.all([once(chromium, "exit"), send("Browser.close")])
  server.close()
  await rm(profile, { recursive: true, maxRetries: 10 })
})

// The DevTools protocol, in which a zero byte ends each message.
const replies = []
let unread = ""
chromium.stdio[4].setEncoding("utf8").on("data", (text) => {
  const messages = (unread + text).split("\0")
  unread = messages.pop()
  for (const message of messages.map((json) => JSON.parse(json))) replies[message.id]?.(message)
})

async function send(method, params = {}, sessionId) {
  const { result, error } = await new Promise((resolve) => {
    const id = replies.push(resolve) - 1
    chromium.stdio[3].write(JSON.stringify({ id, method, params, sessionId }) + "\0")
  })
  if (error) throw new Error(`${method}: ${error.message}`)
  return result
}

// This runs in the page, which sets the canvas's transform to say where the stage stands.
function noteFraming() {
  const { setTransform } = CanvasRenderingContext2D.prototype
  CanvasRenderingContext2D.prototype.setTransform = function (...matrix) {
    window.framing = { scale: matrix[0], x: matrix[4], y: matrix[5] }
    setTransform.apply(this, matrix)
  }
}

// This runs in the page, which then gets a frame only as a test waits, and one for each 50 ms.
function takeOverFrames() {
  const realFrame = requestAnimationFrame
  const waiting = []
  let now = 0
  window.requestAnimationFrame = (callback) => waiting.push(callback)
  window.isWaitingForFrame = () => waiting.length > 0
  window.realFrame = () => new Promise((resolve) => realFrame(resolve))

  // Painting is slow in software, so it's left out until a test looks at the pixels.
  let isPainted = false
  async function runFrame(ms, paints) {
    const pen = document.querySelector("canvas").getContext("2d")
    for (const name of ["fill", "fillRect", "stroke", "clip"]) {
      if (paints) delete pen[name]
      else pen[name] = () => {}
    }

    now += ms
    isPainted = paints
    for (const callback of waiting.splice(0)) callback(now)
    await scheduler.yield()
  }

  window.paint = () => isPainted || runFrame(0, true)
  window.runFrames = async (count) => {
    for (let i = 0; i < count; i++) await runFrame(50, false)
  }
}

class Tab {
  constructor(sessionId, hasTouch) {
    this.send = (method, params) => send(method, params, sessionId)
    this.hasTouch = hasTouch
  }

  // Calls a function in the page.
  async run(fn, ...args) {
    const { result, exceptionDetails } = await this.send("Runtime.evaluate", {
      expression: `(${fn})(...${JSON.stringify(args)})`,
      awaitPromise: true,
      returnByValue: true,
    })
    if (exceptionDetails) throw new Error(exceptionDetails.exception.description)
    return result.value
  }

  wait(ms) { return this.run((count) => runFrames(count), ms / 50) }

  // A browser tells of a touch or a zoom with its own next frame. The game's clock stands still.
  settle() { return this.run(() => realFrame().then(realFrame)) }

  resize(width, height) {
    const metrics = { width, height, deviceScaleFactor: 1, mobile: this.hasTouch }
    return this.send("Emulation.setDeviceMetricsOverride", metrics)
  }

  setFontSize(standard) { return this.send("Page.setFontSizes", { fontSizes: { standard } }) }

  async zoom(pageScaleFactor) {
    await this.send("Emulation.setPageScaleFactor", { pageScaleFactor })
    await this.settle()
  }

  texts(selector) {
    return this.run((all) => [...document.querySelectorAll(all)].map((it) => it.textContent), selector)
  }

  box(selector) {
    return this.run((one) => document.querySelector(one).getBoundingClientRect().toJSON(), selector)
  }

  // What's on the screen in a box, as rows of [red, green, blue]. Unlike a canvas's own pixels, these
  // have all that's drawn over them.
  async colors({ x, y, width, height }) {
    await this.run(() => paint())
    const clip = { x: Math.round(x), y: Math.round(y), width: Math.round(width), height: Math.round(height), scale: 1 }
    const { data } = await this.send("Page.captureScreenshot", { clip })
    return this.run(async (png) => {
      const picture = await createImageBitmap(new Blob([Uint8Array.from(atob(png), (c) => c.charCodeAt(0))]))
      const pen = new OffscreenCanvas(picture.width, picture.height).getContext("2d")
      pen.drawImage(picture, 0, 0)
      return Array.from({ length: picture.height }, (_, row) => {
        const bytes = [...pen.getImageData(0, row, picture.width, 1).data]
        return Array.from({ length: picture.width }, (_, i) => bytes.slice(4 * i, 4 * i + 3))
      })
    }, data)
  }

  // The same, as luminances from 0 to 1.
  async luminances(box) {
    const linear = (byte) => (byte <= 10 ? byte / 3295 : ((byte / 255 + 0.055) / 1.055) ** 2.4)
    const luminance = ([red, green, blue]) => 0.2126 * linear(red) + 0.7152 * linear(green) + 0.0722 * linear(blue)
    return (await this.colors(box)).map((row) => row.map(luminance))
  }

  brokenPromises() { return this.run(async () => (await import("/support/promises.mjs")).brokenPromises()) }
  scale() { return this.run(() => visualViewport.scale) }
  strain() { return this.run(() => document.querySelector("progress").value) }

  // It goes by the keyboard, which reaches a button that a zoom has put out of sight.
  async choose(selector) {
    await this.run((one) => document.querySelector(one).focus({ preventScroll: true }), selector)
    await this.send("Input.dispatchKeyEvent", { type: "keyDown", key: "Enter", text: "\r" })
    await this.send("Input.dispatchKeyEvent", { type: "keyUp", key: "Enter" })
    await this.wait(50)
  }

  space(type) { return this.send("Input.dispatchKeyEvent", { type, key: " ", code: "Space" }) }

  // Holds Space for a time, and waits for the rope to land.
  async thrustAfter(ms) {
    await this.space("keyDown")
    await this.wait(ms)
    await this.space("keyUp")
    await this.wait(500)
  }

  // Plays a needle for each of these times.
  async playHolds(holds) {
    for (const ms of holds) {
      await this.thrustAfter(ms)
      await this.wait(2600)
    }
  }

  // Each finger is [id, x, y] on the glass. A touchEnd names those that lift, or none for all.
  async touch(type, ...fingers) {
    const scale = await this.scale()
    const touchPoints = fingers.map(([id, x, y]) => ({ id, x: x / scale, y: y / scale }))
    await this.send("Input.dispatchTouchEvent", { type, touchPoints })
    await this.settle()
  }
}

// Opens the page in a browser context of its own, until the test ends.
export async function open(test, query, { width, height, hasTouch = false, forcedTheme, fontSize = 16 }) {
  const { browserContextId } = await send("Target.createBrowserContext")
  test.after(() => send("Target.disposeBrowserContext", { browserContextId }))
  const { targetId } = await send("Target.createTarget", { url: "about:blank", browserContextId })
  const { sessionId } = await send("Target.attachToTarget", { targetId, flatten: true })
  const tab = new Tab(sessionId, hasTouch)
  await tab.send("Page.enable")
  await tab.send("Page.addScriptToEvaluateOnNewDocument", { source: `(${noteFraming})(); (${takeOverFrames})()` })
  await tab.send("Emulation.setFocusEmulationEnabled", { enabled: true })
  if (hasTouch) await tab.send("Emulation.setTouchEmulationEnabled", { enabled: true, maxTouchPoints: 5 })
  if (forcedTheme) {
    const features = [{ name: "forced-colors", value: "active" }, { name: "prefers-color-scheme", value: forcedTheme }]
    await tab.send("Emulation.setEmulatedMedia", { features })
  }

  await tab.setFontSize(fontSize)
  await tab.resize(width, height)
  await tab.send("Page.navigate", { url: `http://127.0.0.1:${server.address().port}/${query}` })
  while (!(await tab.run(() => window.isWaitingForFrame?.() && !!document.querySelector("canvas")))) {
    await new Promise((resolve) => setTimeout(resolve, 20))
  }

  await tab.wait(500)
  return tab
}
