// Serves the built site and drives a real Chromium, for what a page test can't do or see.
import { spawn } from "node:child_process"
import { once } from "node:events"
import { existsSync, mkdtempSync, readFileSync, rmSync } from "node:fs"
import { createServer } from "node:http"
import { tmpdir } from "node:os"
import { extname, join } from "node:path"
import { setTimeout as sleep } from "node:timers/promises"

const { SITE, CHROME, CHROME_PATH } = process.env
const types = { ".html": "text/html", ".js": "text/javascript", ".svg": "image/svg+xml" }

const server = createServer((request, response) => {
  const file = join(SITE, new URL(request.url, "http://site").pathname)
  if (!extname(file) || !existsSync(file)) return response.writeHead(404).end()
  response.writeHead(200, { "content-type": types[extname(file)] ?? "text/plain" })
  response.end(readFileSync(file))
}).listen(0, "127.0.0.1").unref()
await once(server, "listening")

// However the script ends, it leaves no browser running and no profile behind.
const profile = mkdtempSync(join(tmpdir(), "shims-"))
let running
process.on("exit", () => {
  if (running) process.kill(-running.pid, "SIGKILL")
  forgetProfile()
})
for (const signal of ["SIGINT", "SIGTERM"]) process.on(signal, () => process.exit(1))
setTimeout(() => { throw new Error("the script took too long") }, 240_000).unref()

export function forgetProfile() {
  rmSync(profile, { recursive: true, force: true, maxRetries: 10 })
}

// Each of a script's browsers has the same profile, and so finds what the one before it saved.
export async function openPage() {
  const flags = ["--headless", "--remote-debugging-pipe", `--user-data-dir=${profile}`]
  if (process.getuid() === 0) flags.push("--no-sandbox") // Chromium has none for root.
  const browser = spawn(CHROME ?? CHROME_PATH ?? "chromium", flags, {
    detached: true,
    stdio: ["ignore", "ignore", "ignore", "pipe", "pipe"],
  })
  await once(browser, "spawn")
  running = browser
  const ended = once(browser, "exit").then(() => { running = undefined })

  const waiting = new Map()
  let unread = "", lastId = 0, sessionId
  browser.stdio[4].setEncoding("utf8").on("data", text => {
    const replies = (unread + text).split("\0")
    unread = replies.pop()
    for (const reply of replies.map(it => JSON.parse(it))) waiting.get(reply.id)?.(reply)
  })

  async function send(method, params = {}) {
    const id = ++lastId
    browser.stdio[3].write(JSON.stringify({ id, sessionId, method, params }) + "\0")
    const { result, error } = await new Promise(resolve => waiting.set(id, resolve))
    if (error || result.exceptionDetails) throw new Error(JSON.stringify(error ?? result))
    return result
  }

  async function run(expression) {
    return (await send("Runtime.evaluate", { expression, returnByValue: true })).result.value
  }

  const field = label => `document.querySelector('[aria-label="${label}"]')`
  const { targetId } = await send("Target.createTarget", { url: "about:blank" })
  sessionId = (await send("Target.attachToTarget", { targetId, flatten: true })).sessionId
  await send("Page.navigate", { url: `http://127.0.0.1:${server.address().port}/index.html` })
  while (!await run("document.querySelector('.valve') !== null")) await sleep(50)

  return {
    run,
    value: label => run(`${field(label)}.value`),

    async enter(label, text) {
      await run(`${field(label)}.focus(); ${field(label)}.select()`)
      await send("Input.insertText", { text })
      await send("Input.dispatchKeyEvent", { type: "keyDown", key: "Enter", text: "\r" })
      await send("Input.dispatchKeyEvent", { type: "keyUp", key: "Enter" })
    },

    async click(label) {
      const { x, y, width, height } = await run(`[...document.querySelectorAll("button")]
        .find(button => button.innerText.trim() === "${label}").getBoundingClientRect().toJSON()`)
      const press = { x: x + width / 2, y: y + height / 2, button: "left", clickCount: 1 }
      await send("Input.dispatchMouseEvent", { type: "mousePressed", ...press })
      await send("Input.dispatchMouseEvent", { type: "mouseReleased", ...press })
    },

    async close() {
      send("Browser.close")
      await ended
    },

    // Ends all of the browser's processes at once, with no chance to save.
    async kill() {
      process.kill(-browser.pid, "SIGKILL")
      await ended
    },
  }
}
