#!/usr/bin/env node
// Kills Chromium while the built page is open, and starts it again on the same profile. A page test
// can't do that, since its tabs only ever close in good order.
import assert from "node:assert/strict"
import { spawn } from "node:child_process"
import { once } from "node:events"
import fs from "node:fs"
import http from "node:http"
import os from "node:os"
import path from "node:path"
import { setTimeout as sleep } from "node:timers/promises"
import { isDeepStrictEqual } from "node:util"

const acrid = [
  "On a cool bench", "Very late", "One even colour", "Soft or melting", "Greasy", "Bends", "Burnt",
]
const flawless = [
  "On a cool bench", "On time", "Thin and level", "Even shine", "One even colour", "Dry and hard",
  "Smooth", "Sharp snap",
]
const ticks = ".check [aria-pressed=true] b"
const strips = "#this-bowl tbody tr > :first-child"

const cases = {
  async "a broken, burnt strip is still broken and burnt"(browser) {
    let tab = await browser.open()
    await tab.answer(acrid, 3000)
    tab = await browser.killAndReopen(10_000)
    await tab.shows({
      [ticks]: acrid,
      "#finding h4": ["Scorching"],
      ".condition": ["broken and tasted"],
      ".lost-slip": [],
    })
    await tab.dip()
    await tab.answer(flawless)
    await tab.shows({ ".asking h3": ["How does it melt?"] })
  },

  async "a line stays in the record"(browser) {
    let tab = await browser.open()
    await tab.answer(acrid, 3000)
    await tab.dip()
    tab = await browser.killAndReopen(2000)
    await tab.shows({
      ".serial": ["No. 0002"],
      [strips]: ["Strip 1"],
      "#this-bowl tbody tr > :nth-child(4)": ["Burnt"],
    })
  },

  async "a removed line stays gone"(browser) {
    let tab = await browser.open()
    await tab.dip()
    await tab.dip()
    await sleep(10_000)
    await tab.click("#this-bowl tbody tr:first-child button", "Remove")
    await tab.click("dialog button", "Remove it")
    tab = await browser.killAndReopen(5000)
    await tab.shows({ ".serial": ["No. 0003"], [strips]: ["Strip 2"] })
  },

  async "a slip that an older page saved keeps the ticks that follow"(browser) {
    let tab = await browser.open()
    const answers = [{ saw: "cool_bench" }, { saw: "very_late" }]
    const older = JSON.stringify({ slip: { answers, wear: "intact", remembered: answers } })
    await tab.run(text => localStorage.setItem("test-strip-key", text), older)
    await sleep(10_000)
    tab = await browser.open()
    await tab.answer(acrid.slice(2))
    tab = await browser.killAndReopen(2000)
    await tab.shows({ [ticks]: acrid, ".lost-slip": [] })
  },

  async "a restored tab still warns of a bad taste that it couldn't save"(browser) {
    let tab = await browser.open()
    await tab.dip()
    await sleep(8000)
    await tab.dip()
    await tab.run(() => {
      for (let size = 1 << 22; size > 0; size >>= 1) {
        try { localStorage.filler = (localStorage.filler ?? "") + "x".repeat(size) } catch {}
      }
    })
    await tab.answer(acrid)
    await tab.dip()
    tab = await browser.killAndReopen(2000, await tab.run(() => location.href))
    await tab.shows({ ".serial": ["No. 0003"], ".condition": ["may be broken"] })
  },
}

class Tab {
  constructor(send) { this.send = send }

  async run(code, ...values) {
    const expression = `(${code})(...${JSON.stringify(values)})`
    const reply = await this.send("Runtime.evaluate", { expression, returnByValue: true })
    assert.ifError(reply.exceptionDetails?.exception.description)
    return reply.result.value
  }

  texts(selector) {
    return this.run(
      selector => [...document.querySelectorAll(selector)].map(found => found.textContent.trim()),
      selector,
    )
  }

  async click(selector, text) {
    await within(20_000, async () => (await this.texts(selector)).includes(text))
    const at = (await this.texts(selector)).indexOf(text)
    await this.run((selector, at) => document.querySelectorAll(selector)[at].click(), selector, at)
  }

  async answer(labels, pause = 0) {
    for (const label of labels) {
      await sleep(pause)
      await this.click(".asking b", label)
    }
  }

  async dip() {
    await this.click("button", "New strip")
    await this.click("dialog button", "I've dipped it")
  }

  // Two seconds is how long the slip may take to come back.
  async shows(expected) {
    const seen = {}
    await within(2000, async () => {
      for (const selector in expected) seen[selector] = await this.texts(selector)
      return isDeepStrictEqual(seen, expected)
    })
    assert.deepEqual(seen, expected)
  }
}

class Browser {
  profile = fs.mkdtempSync(path.join(os.tmpdir(), "strip-key-"))

  constructor() { this.start() }

  start() {
    const flags = ["--headless", "--remote-debugging-pipe", `--user-data-dir=${this.profile}`]
    if (process.getuid() === 0) flags.push("--no-sandbox")

    // It gets a process group of its own, so that one signal kills all of it.
    this.child = spawn(process.env.CHROME_PATH ?? process.env.CHROME ?? "chromium", flags, {
      detached: true,
      stdio: ["ignore", "ignore", "ignore", "pipe", "pipe"],
    })
    this.replies = []
    let unread = ""
    this.child.stdio[4].setEncoding("utf8").on("data", text => {
      const messages = (unread + text).split("\0")
      unread = messages.pop()
      for (const message of messages.map(JSON.parse)) this.replies[message.id]?.(message)
    })

    // A kill resets the pipes.
    for (const pipe of this.child.stdio.slice(3)) pipe.on("error", () => {})
  }

  async send(method, params, sessionId) {
    const reply = await new Promise(resolve => {
      const id = this.replies.push(resolve) - 1
      this.child.stdio[3].write(JSON.stringify({ id, method, params, sessionId }) + "\0")
    })
    assert.ifError(reply.error)
    return reply.result
  }

  async open(url = `http://127.0.0.1:${server.address().port}/`) {
    const { targetId } = await this.send("Target.createTarget", { url: "about:blank" })
    const { sessionId } = await this.send("Target.attachToTarget", { targetId, flatten: true })
    const tab = new Tab((method, params) => this.send(method, params, sessionId))
    await tab.send("Page.navigate", { url })
    await within(20_000, async () => (await tab.texts(".serial")).length > 0)
    return tab
  }

  kill() {
    process.kill(-this.child.pid, "SIGKILL")
    return once(this.child, "exit")
  }

  async killAndReopen(delay, url) {
    await sleep(delay)
    await this.kill()
    this.start()
    return this.open(url)
  }
}

async function within(time, isDone) {
  const end = Date.now() + time
  while (!(await isDone()) && Date.now() < end) await sleep(50)
}

const types = { ".html": "text/html", ".js": "text/javascript", ".css": "text/css" }
const server = http.createServer((request, response) => {
  const file = request.url === "/" ? "index.html" : request.url
  fs.readFile(path.join(process.env.SITE, file), (error, bytes) => {
    response.writeHead(error ? 404 : 200, { "content-type": types[path.extname(file)] ?? "" })
    response.end(bytes)
  })
}).listen(0, "127.0.0.1")
await once(server, "listening")

const results = await Promise.all(Object.entries(cases).map(async ([title, steps]) => {
  const browser = new Browser()
  const timeLimit = sleep(150_000).then(() => assert.fail("it ran out of time"))
  try {
    await Promise.race([steps(browser), timeLimit])
    console.log(`passed: ${title}`)
    return true
  } catch (error) {
    console.log(`FAILED: ${title}\n${error.message}`)
    return false
  } finally {
    await browser.kill()
    fs.rmSync(browser.profile, { recursive: true, force: true, maxRetries: 5 })
  }
}))
process.exit(results.every(Boolean) ? 0 : 1)
