#!/usr/bin/env node
// Looks at the built site in high-contrast colors, which a page test can't turn on. It goes by the
// pixels, since the browser paints plates behind text that no style shows.
import assert from "node:assert/strict"
import { spawn } from "node:child_process"
import { once } from "node:events"
import { mkdtemp, readFile, rm } from "node:fs/promises"
import { createServer } from "node:http"
import { tmpdir } from "node:os"
import { extname, join } from "node:path"
import { setTimeout as sleep } from "node:timers/promises"

const types = { ".html": "text/html", ".js": "text/javascript", ".css": "text/css" }
const server = createServer(async (request, response) => {
  const file = request.url === "/" ? "/index.html" : new URL(request.url, "http://site").pathname
  const body = await readFile(join(process.env.SITE, file)).catch(() => null)
  response.writeHead(body ? 200 : 404, { "content-type": types[extname(file)] ?? "" }).end(body)
}).listen(0, "127.0.0.1")
await once(server, "listening")

// Chromium refuses to start as root with its sandbox.
const profile = await mkdtemp(join(tmpdir(), "forced-colors-"))
const flags = ["--headless", "--remote-debugging-pipe", `--user-data-dir=${profile}`]
if (process.getuid() === 0) flags.push("--no-sandbox")
const chromium = spawn(process.env.CHROME_PATH ?? "chromium", flags, {
  stdio: ["ignore", "ignore", "ignore", "pipe", "pipe"],
})

const waiting = new Map()
let unread = "", lastId = 0, sessionId
chromium.stdio[4].setEncoding("utf8").on("data", text => {
  const messages = (unread + text).split("\0")
  unread = messages.pop()
  for (const message of messages.map(JSON.parse)) waiting.get(message.id)?.(message)
})

async function send(method, params = {}) {
  const id = ++lastId
  chromium.stdio[3].write(JSON.stringify({ id, method, params, sessionId }) + "\0")
  const { result, error } = await new Promise(resolve => waiting.set(id, resolve))
  assert(!error && !result.exceptionDetails, JSON.stringify(error ?? result.exceptionDetails))
  return result
}

async function inPage(code, ...values) {
  const expression = `(${code})(...${JSON.stringify(values)})`
  return (await send("Runtime.evaluate", { expression, awaitPromise: true, returnByValue: true })).result.value
}

async function waitFor(selector) {
  for (let tries = 0; !(await inPage(it => !!document.querySelector(it), selector)); tries++) {
    assert(tries < 600, `${selector} never appeared`)
    await sleep(50)
  }
}

async function click(label) {
  await inPage(label => {
    const controls = [...document.querySelectorAll("button")]
    controls.findLast(it => (it.ariaLabel ?? it.textContent.trim()) === label).click()
  }, label)
}

async function press(key) {
  for (const type of ["keyDown", "keyUp"]) await send("Input.dispatchKeyEvent", { type, key })
}

// Gives the page `window.pixelsOf(box)`, for the screen as it is once nothing is fading.
async function photograph() {
  await inPage(async () => {
    await new Promise(resolve => requestAnimationFrame(() => requestAnimationFrame(resolve)))
    for (const it of document.getAnimations()) it.cancel()
  })
  const { data } = await send("Page.captureScreenshot")
  await inPage(async data => {
    const picture = await createImageBitmap(new Blob([Uint8Array.from(atob(data), c => c.charCodeAt(0))]))
    const pen = new OffscreenCanvas(picture.width, picture.height).getContext("2d")
    pen.drawImage(picture, 0, 0)
    window.pixelsOf = ({ x, y, width, height }) => {
      const { data } = pen.getImageData(Math.round(x), Math.round(y), Math.round(width), Math.round(height))
      const light = at => (data[at] / 255) ** 2.2
      return Array.from({ length: data.length / 4 }, (_, n) =>
        0.2126 * light(4 * n) + 0.7152 * light(4 * n + 1) + 0.0722 * light(4 * n + 2))
    }
  }, data)
}

// The texts in view whose middle is too plain to have letters in it.
function unreadable() {
  const texts = [], walker = document.createTreeWalker(document.body, NodeFilter.SHOW_TEXT)
  while (walker.nextNode()) texts.push(walker.currentNode)
  return texts.filter(text => {
    const range = new Range()
    range.selectNode(text)
    const [box] = range.getClientRects()
    if (!box || !/\w/.test(text.data) || text.parentElement.closest(".sr-only")) return false
    const { x, y, width, height } = box
    if (!text.parentElement.contains(document.elementFromPoint(x + width / 2, y + height / 2))) return false
    const pixels = pixelsOf({ x: x + 1, y: y + height / 4, width: width - 2, height: height / 2 })
    return (Math.max(...pixels) + 0.05) / (Math.min(...pixels) + 0.05) < 3
  }).map(text => text.data)
}

// The towns whose cards have a much heavier top edge than the plainest card's.
function standingOut() {
  const cards = [...document.querySelectorAll(".column li:has(.town-card)")].map(card => {
    const { x, y } = card.getBoundingClientRect()
    const edge = pixelsOf({ x: x + 120, y: y - 2, width: 1, height: 6 })
    const [ground] = pixelsOf({ x: 1, y, width: 1, height: 1 })
    return { town: card.querySelector(".town-card").dataset.town, ink: edge.filter(it => Math.abs(it - ground) > 0.2).length }
  })
  const plainest = Math.min(...cards.map(card => card.ink))
  return cards.filter(card => card.ink >= plainest + 2).map(card => card.town)
}

const faults = []

async function expectReadable(where) {
  await photograph()
  for (const text of await inPage(unreadable)) faults.push(`${where}: "${text}" can't be read`)
}

async function expectSelected(where, town) {
  await expectReadable(where)
  const marked = await inPage(standingOut)
  if (marked.join() !== town) faults.push(`${where}: [${marked}] stand out, and not ${town}`)
}

async function workAShift(theme) {
  const features = [{ name: "forced-colors", value: "active" }, { name: "prefers-color-scheme", value: theme }]
  const { browserContextId } = await send("Target.createBrowserContext")
  const { targetId } = await send("Target.createTarget", { url: "about:blank", browserContextId })
  ;({ sessionId } = await send("Target.attachToTarget", { targetId, flatten: true }))
  await send("Emulation.setEmulatedMedia", { features })
  await send("Emulation.setDeviceMetricsOverride", { width: 1366, height: 2400, deviceScaleFactor: 1, mobile: false })
  await send("Page.navigate", { url: `http://127.0.0.1:${server.address().port}/` })
  await waitFor("[inputmode=numeric]")
  await inPage(() => document.querySelector("[inputmode=numeric]").select())
  await send("Input.insertText", { text: "2" })
  await expectReadable(`${theme} briefing`)
  await click("Start the shift")
  await waitFor(".board")
  await expectSelected(`${theme} shift`, "Cotter")
  await press("j")
  await expectSelected(`${theme} shift, after J`, "Quarley")
  await click("Move Fenwick")
  await press("ArrowRight")
  await waitFor(".gap")
  await expectReadable(`${theme} shift, with a card held`)
  await press("Escape")
  for (const [open, close] of [["Help", "Back to the river"], ["Leave the shift", "Stay"]]) {
    await click(open)
    await waitFor("dialog[open]")
    await expectReadable(`${theme} dialog for ${open}`)
    await click(close)
  }

  // The debrief lists the attempts once there are two.
  for (let hour = 0; hour < 30; hour++) await press("n")
  await waitFor(".debrief")
  await click("Try it again")
  await waitFor(".duty")
  for (let hour = 0; hour < 30; hour++) {
    if (hour === 8) await expectReadable(`${theme} shift, in a flood`)
    await press("n")
  }

  await waitFor("#attempts")
  await expectReadable(`${theme} debrief`)
  await click("Replay the shift")
  await waitFor(".replay")
  await expectSelected(`${theme} replay`, "Cotter")
  await press("j")
  await expectSelected(`${theme} replay, after J`, "Quarley")
  sessionId = undefined
}

try {
  for (const theme of ["light", "dark"]) await workAShift(theme)
} finally {
  sessionId = undefined
  await Promise.all([once(chromium, "exit"), send("Browser.close")])
  server.close()
  await rm(profile, { recursive: true, force: true, maxRetries: 5 })
}

for (const fault of faults) console.error(fault)
process.exitCode = faults.length ? 1 : 0
