// Just enough of Chromium's DevTools protocol to use a page as a person would, by a real clock.
import assert from "node:assert/strict"
import { spawn } from "node:child_process"
import { once } from "node:events"
import { mkdtempSync, rmSync } from "node:fs"
import { tmpdir } from "node:os"
import { join } from "node:path"
import { setTimeout as sleep } from "node:timers/promises"

const { CHROME, CHROME_PATH, URL } = process.env

// `run` is given a function that opens a blank tab, in which that person is signed in.
export async function withChromium(run) {
  const profile = mkdtempSync(join(tmpdir(), "chromium-"))
  const flags = ["--headless", "--no-sandbox", "--remote-debugging-pipe", `--user-data-dir=${profile}`]
  const stdio = ["ignore", "ignore", "ignore", "pipe", "pipe"]
  const browser = spawn(CHROME ?? CHROME_PATH ?? "chromium", flags, { stdio, detached: true })
  await once(browser, "spawn")
  const ended = once(browser, "exit")
  const command = commandsOver(browser.stdio[3], browser.stdio[4])
  try {
    await run(person => Tab.open(command, person))
  } finally {
    process.kill(-browser.pid, "SIGKILL") // A tab that hangs wouldn't close.
    await ended
    rmSync(profile, { recursive: true, maxRetries: 10 })
  }
}

// Each message is JSON, and ends with a zero byte.
function commandsOver(input, output) {
  const waiting = new Map()
  let unread = "", lastId = 0
  output.setEncoding("utf8").on("data", chunk => {
    const messages = (unread + chunk).split("\0")
    unread = messages.pop()
    for (const message of messages.map(text => JSON.parse(text))) waiting.get(message.id)?.(message)
  })

  return async (method, params = {}, sessionId) => {
    const id = ++lastId
    input.write(`${JSON.stringify({ id, method, params, sessionId })}\0`)
    const { result, error } = await new Promise(resolve => waiting.set(id, resolve))
    assert(!error, `${method}: ${error?.message}`)
    return result
  }
}

// A target is a CSS selector, and the text that its element must have, if any. The last one is used.
const find = (selector, text = "") =>
  `[...document.querySelectorAll(${JSON.stringify(selector)})].findLast(it => it.textContent.includes(${JSON.stringify(text)}))`

class Tab {
  static async open(command, person) {
    const { browserContextId } = await command("Target.createBrowserContext")
    const { targetId } = await command("Target.createTarget", { url: "about:blank", browserContextId })
    const { sessionId } = await command("Target.attachToTarget", { targetId, flatten: true })
    const tab = new Tab()
    tab.command = (method, params) => command(method, params, sessionId)
    tab.close = () => command("Target.disposeBrowserContext", { browserContextId })
    const [name, value] = person.cookie.split("=")
    await tab.command("Network.setCookie", { name, value, url: URL })
    await tab.resize(1280, 800)
    return tab
  }

  resize(width, height) {
    return this.command("Emulation.setDeviceMetricsOverride", { width, height, deviceScaleFactor: 1, mobile: false })
  }

  visit(path) { return this.command("Page.navigate", { url: URL + path }) }

  async evaluate(expression) {
    const options = { expression, returnByValue: true, awaitPromise: true }
    const { result, exceptionDetails } = await this.command("Runtime.evaluate", options)
    assert(!exceptionDetails, exceptionDetails?.exception?.description)
    return result.value
  }

  has(...target) { return this.evaluate(`Boolean(${find(...target)})`) }

  async waitFor(...target) {
    while (!(await this.has(...target))) await sleep(50, null, { ref: false })
  }

  textOf(...target) { return this.evaluate(`${find(...target)}.textContent`) }

  async scrollTo(...target) {
    await this.waitFor(...target)
    await this.evaluate(`${find(...target)}.scrollIntoView({ block: "center", behavior: "instant" })`)
  }

  // Scrolls to the target, and returns its middle. It fails unless that's in sight a moment later.
  async reach(...target) {
    await this.scrollTo(...target)
    const point = await this.evaluate(`(async () => {
      for (let frame = 0; frame < 4; frame++) await new Promise(requestAnimationFrame)
      const element = ${find(...target)}, box = element.getBoundingClientRect()
      const x = box.x + box.width / 2, y = box.y + box.height / 2
      return element.contains(document.elementFromPoint(x, y)) ? { x, y } : null
    })()`)
    assert(point, `${target.join(" ")} is out of reach`)
    return point
  }

  async click(...target) {
    const press = { ...(await this.reach(...target)), button: "left", clickCount: 1 }
    for (const type of ["mousePressed", "mouseReleased"]) await this.command("Input.dispatchMouseEvent", { type, ...press })
  }

  async type(selector, text) {
    await this.click(selector)
    await this.command("Input.insertText", { text })
  }

  async press(key) {
    for (const type of ["keyDown", "keyUp"]) await this.command("Input.dispatchKeyEvent", { type, key })
  }

  async picture() { return Buffer.from((await this.command("Page.captureScreenshot")).data, "base64") }
}
