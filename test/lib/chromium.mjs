// Drives the built site in Chromium, for what a page test can't set up.
import { spawn } from "node:child_process"
import { EventEmitter, once } from "node:events"
import { mkdtemp, readFile, rm } from "node:fs/promises"
import { createServer } from "node:http"
import { tmpdir } from "node:os"
import { extname, join } from "node:path"
import { setTimeout as sleep } from "node:timers/promises"

const types = { ".html": "text/html", ".js": "text/javascript", ".css": "text/css" }

async function serve(request, response) {
  const path = new URL(request.url, "http://127.0.0.1").pathname.replace(/\/$/, "/index.html")
  const body = await readFile(join(process.env.SITE, path)).catch(() => null)
  response.writeHead(body ? 200 : 404, { "content-type": types[extname(path)] ?? "" }).end(body)
}

// Gives a function that makes one call of the DevTools protocol. Its events go to `messages`.
function connect(browser, messages) {
  let last = 0, unread = ""
  browser.stdio[4].setEncoding("utf8").on("data", text => {
    const parts = (unread + text).split("\0")
    unread = parts.pop()
    for (const it of parts.map(part => JSON.parse(part))) {
      messages.emit(it.id ?? `${it.sessionId} ${it.method}`, it)
    }
  })

  return async (method, params, sessionId) => {
    browser.stdio[3].write(JSON.stringify({ id: ++last, method, params, sessionId }) + "\0")
    const [{ result, error }] = await once(messages, last)
    if (error) throw new Error(`${method}: ${error.message}`)
    return result
  }
}

class Tab {
  constructor(call, messages, session) {
    this.call = (method, params) => call(method, params, session)
    this.next = event => once(messages, `${session} ${event}`)
  }

  async visit(url) {
    await Promise.all([this.next("Page.loadEventFired"), this.call("Page.navigate", { url })])
    await this.until(() => document.querySelector(".house") !== null)
  }

  async reload() { await this.visit(await this.run(() => location.href)) }

  // Runs a function in the page.
  async run(code, ...values) {
    const expression = `(${code})(...${JSON.stringify(values)})`
    const options = { expression, awaitPromise: true, returnByValue: true }
    const { result, exceptionDetails } = await this.call("Runtime.evaluate", options)
    if (exceptionDetails) throw new Error(result.description)
    return result.value
  }

  async until(code, ...values) {
    for (let tries = 0; tries < 400; tries++) {
      const found = await this.run(code, ...values)
      if (found) return found
      await sleep(50)
    }

    throw new Error(`this never came true of ${JSON.stringify(values)}: ${code}`)
  }

  // Presses a button, and waits by the page's own clock until it would take another press.
  async press(label) {
    await this.until(async label => {
      const button = [...document.querySelectorAll("button:enabled")]
        .find(it => (it.ariaLabel ?? it.textContent.trim()) === label)
      if (!button) return false
      button.click()
      return new Promise(resolve => setTimeout(resolve, 500, true))
    }, label)
  }

  async say(line) {
    await this.run(() => document.querySelector("#line").focus())
    await this.call("Input.insertText", { text: line })
    await this.press("Say it")
  }
}

// Calls `play` with a function that opens a tab. The tabs share a new, empty profile.
export async function withChromium(play) {
  const server = createServer(serve).listen(0, "127.0.0.1")
  const profile = await mkdtemp(join(tmpdir(), "parrot-"))
  const flags = ["--headless", "--remote-debugging-pipe", `--user-data-dir=${profile}`]

  // Chromium won't start as root with its sandbox on.
  if (process.getuid() === 0) flags.push("--no-sandbox")
  const browser = spawn(process.env.CHROME_PATH ?? "chromium", flags, {
    stdio: ["ignore", "ignore", "ignore", "pipe", "pipe"],
    timeout: 300_000,
  })
  const closed = once(browser, "close").finally(() => server.close())
  const messages = new EventEmitter(), call = connect(browser, messages)

  async function openTab() {
    const { targetId } = await call("Target.createTarget", { url: "about:blank", newWindow: true })
    const { sessionId } = await call("Target.attachToTarget", { targetId, flatten: true })
    const tab = new Tab(call, messages, sessionId)
    await tab.call("Page.enable")
    await tab.visit(`http://127.0.0.1:${server.address().port}/`)
    return tab
  }

  try {
    await play(openTab)
  } finally {
    call("Browser.close")
    await closed
    await rm(profile, { recursive: true, maxRetries: 5 })
  }
}
