// Drives the built site on Chromium's emulated phone, for the scripts beside this file. A page test
// can't give a finger a width, or keep the page zoomed once the fingers have lifted.
import { spawn } from "node:child_process"
import { once } from "node:events"
import { mkdtemp, readFile, rm } from "node:fs/promises"
import { createServer } from "node:http"
import { tmpdir } from "node:os"
import { extname, join } from "node:path"

const types = { ".html": "text/html", ".js": "text/javascript", ".css": "text/css" }

async function serve(request, response) {
  const { pathname } = new URL(request.url, "http://127.0.0.1")
  const file = join(process.env.SITE, pathname == "/" ? "index.html" : pathname)
  const body = await readFile(file).catch(() => null)
  response.writeHead(body ? 200 : 404, { "content-type": types[extname(file)] ?? "image/svg+xml" })
  response.end(body)
}

// Returns a function that sends Chromium one DevTools command, and waits for its answer.
function connect(chromium) {
  const waiting = new Map()
  let unread = "", lastId = 0
  chromium.stdio[4].setEncoding("utf8").on("data", text => {
    const messages = (unread + text).split("\0")
    unread = messages.pop()
    for (const message of messages.map(it => JSON.parse(it))) waiting.get(message.id)?.(message)
  })

  return async (method, params, sessionId) => {
    const id = ++lastId
    chromium.stdio[3].write(JSON.stringify({ id, method, params, sessionId }) + "\0")
    const { result, error } = await new Promise(resolve => waiting.set(id, resolve))
    if (error) throw new Error(`${method}: ${error.message}`)
    return result
  }
}

export async function withPhone(play) {
  const server = createServer(serve).listen(0, "127.0.0.1")
  await once(server, "listening")
  const profile = await mkdtemp(join(tmpdir(), "phone-"))
  const chromium = spawn(
    process.env.CHROME_PATH ?? "chromium",
    ["--headless", "--no-sandbox", "--remote-debugging-pipe", `--user-data-dir=${profile}`],
    { stdio: ["ignore", "ignore", "ignore", "pipe", "pipe"], timeout: 300_000 },
  )
  const closed = once(chromium, "close")
  const send = connect(chromium)
  try {
    await play(new Phone(send, `http://127.0.0.1:${server.address().port}`))
  } finally {
    send("Browser.close")
    await closed
    server.close()
    await rm(profile, { recursive: true, force: true, maxRetries: 5 })
  }
}

// A point is { x, y }, in pixels of the screen. A place is "5/9", for row 5, cell 9.
class Phone {
  constructor(send, origin) {
    this.browser = send
    this.origin = origin
  }

  send(method, params) { return this.browser(method, params, this.session) }

  // Each herd opens in a new private window, so it has no marks and no zoom.
  async open(level, herd) {
    if (this.context) await this.browser("Target.disposeBrowserContext", this.context)
    this.context = await this.browser("Target.createBrowserContext")
    const tab = await this.browser("Target.createTarget", { url: "about:blank", ...this.context })
    this.session = (await this.browser("Target.attachToTarget", { ...tab, flatten: true })).sessionId
    const screen = { width: 390, height: 664, deviceScaleFactor: 1, mobile: true }
    await this.send("Emulation.setDeviceMetricsOverride", screen)
    await this.send("Emulation.setTouchEmulationEnabled", { enabled: true, maxTouchPoints: 5 })
    await this.load("Page.navigate", { url: `${this.origin}/?level=${level}&herd=${herd}` })
  }

  reload() { return this.load("Page.reload") }

  async load(method, params) {
    await this.run(() => { window.isOldPage = true })
    await this.send(method, params)
    const isReady = () => !window.isOldPage && document.querySelector(".dot") != null
    for (let tries = 0; !(await this.run(isReady).catch(() => false)); tries++) {
      if (tries == 1000) throw new Error("the page didn't open")
      await new Promise(resolve => setTimeout(resolve, 20))
    }

    await this.settle()
  }

  // Calls a function in the page.
  async run(code, ...values) {
    const expression = `(${code})(...${JSON.stringify(values)})`
    const options = { expression, awaitPromise: true, returnByValue: true }
    const { result, exceptionDetails } = await this.send("Runtime.evaluate", options)
    if (exceptionDetails) throw new Error(result.description)
    return result.value
  }

  settle() {
    return this.run(async () => {
      for (let frames = 0; frames < 2; frames++) await new Promise(requestAnimationFrame)
    })
  }

  // The place of each dot that matches, or the two places of each track.
  places(selector = ".dot") {
    return this.run(selector => [...document.querySelectorAll(selector)].map(element =>
      [...element.ariaLabel.matchAll(/row (\d+), cell (\d+)/g)].map(it => `${it[1]}/${it[2]}`).join(" ")
    ), selector)
  }

  // As in { picked: "5/9", tracks: ["3/7 6/10"] }.
  async marks() {
    const picked = await this.places(".dot[aria-pressed=true]")
    return { picked: picked.join(), tracks: (await this.places(".track")).sort() }
  }

  // Where a dot's middle is, and how many pixels it is from there to the next cell's.
  dot(place) {
    return this.run(selector => {
      const { a, e, f } = document.querySelector(selector).getScreenCTM()
      const { offsetLeft, offsetTop, scale } = visualViewport
      return { x: (e - offsetLeft) * scale, y: (f - offsetTop) * scale, pitch: 100 * a * scale }
    }, selectorOf(place))
  }

  // The middle of any other element, while the page isn't zoomed.
  middleOf(selector) {
    return this.run(selector => {
      const { x, y, width, height } = document.querySelector(selector).getBoundingClientRect()
      return { x: x + width / 2, y: y + height / 2 }
    }, selector)
  }

  // How far the page is zoomed in, and which part of it shows.
  view() {
    return this.run(() => ({ scale: visualViewport.scale, x: visualViewport.pageLeft, y: visualViewport.pageTop }))
  }

  // Zooms with no touch, and brings an element as near to the middle as it can come.
  async look(scale, selector) {
    await this.send("Emulation.setPageScaleFactor", { pageScaleFactor: scale })
    await this.settle()
    await this.run(it => document.querySelector(it).scrollIntoView({ block: "center", inline: "center" }), selector)
    await this.settle()
  }

  // Sends a key to an element, so that setting up doesn't rest on the touches being tested.
  press(key, selector = ".page") {
    return this.run((key, selector) => {
      const event = new KeyboardEvent("keydown", { key, bubbles: true, cancelable: true })
      document.querySelector(selector).dispatchEvent(event)
    }, key, selector)
  }

  async link(...places) {
    for (const place of places) await this.press("Enter", selectorOf(place))
    await this.settle()
  }

  // Takes hints until there are this many tracks.
  async takeHints(count) {
    while ((await this.places(".track")).length < count) await this.press("h")
    await this.press("Escape")
  }

  // The points are those of all the fingers that are down, or for "touchEnd", of those that lift.
  // Chromium takes them in the page's pixels, which grow as it zooms.
  async touch(type, points, width = 20) {
    const { scale } = await this.view()
    const size = { radiusX: width / 2, radiusY: width / 2 }
    const touchPoints = points.map(({ x, y, id }, at) => ({ id: id ?? at, x: x / scale, y: y / scale, ...size }))
    await this.send("Input.dispatchTouchEvent", { type, touchPoints })
  }

  async lift() {
    await this.touch("touchEnd", [])
    await this.settle()
  }

  async tap(point, width) {
    await this.touch("touchStart", [point], width)
    await this.lift()
  }

  // Moves the fingers that are down. They rest at the end, so that the page doesn't fly on.
  async move(starts, ends) {
    for (let step = 1; step <= 8; step++) {
      await this.touch("touchMove", starts.map((start, id) => between(start, ends[id], step / 8)))
      await this.settle()
    }

    await new Promise(resolve => setTimeout(resolve, 120))
  }

  // Puts the fingers down one after another, moves them together, and lifts them.
  async slide(starts, ends) {
    for (const id of starts.keys()) await this.touch("touchStart", starts.slice(0, id + 1))
    await this.move(starts, ends)
    await this.lift()
  }
}

function selectorOf(place) {
  const name = `row ${place.replace("/", ", cell ")}`
  return `.dot[aria-label$="${name}"], .dot[aria-label*="${name},"]`
}

export function moved({ x, y }, right, down) { return { x: x + right, y: y + down } }

export function between(start, end, part = 0.5) {
  return moved(start, (end.x - start.x) * part, (end.y - start.y) * part)
}
