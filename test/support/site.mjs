// Serves the built site and drives it in Chromium, for the scripts in test/.
import { spawn } from "node:child_process"
import { once } from "node:events"
import { mkdtemp, readFile, rm } from "node:fs/promises"
import { createServer } from "node:http"
import { tmpdir } from "node:os"
import { extname, join } from "node:path"
import { setTimeout as sleep } from "node:timers/promises"

// The site is meant to work in any folder.
const folder = "/darkroom/"
const contentTypes = { ".html": "text/html", ".js": "text/javascript", ".css": "text/css" }
const patience = 60_000

async function serve(request, response) {
  const path = new URL(request.url, "http://127.0.0.1").pathname
  const name = path.slice(folder.length) || "index.html"
  const body = await readFile(join(process.env.SITE, name)).catch(() => null)
  if (!body || !path.startsWith(folder)) return response.writeHead(404).end()

  // With no-store, the browser's own cache can't stand in for the service worker.
  const type = contentTypes[extname(name)] ?? "text/plain"
  response.writeHead(200, { "content-type": type, "cache-control": "no-store" }).end(body)
}

// Gives a function that sends a DevTools command. On this pipe, a zero byte ends each message.
function connect(browser) {
  const [, , , commands, replies] = browser.stdio
  const waiting = []
  let unread = ""
  replies.setEncoding("utf8").on("data", text => {
    const messages = (unread + text).split("\0")
    unread = messages.pop()
    for (const reply of messages.map(message => JSON.parse(message))) waiting[reply.id]?.(reply)
  })

  return (method, params = {}, sessionId) => new Promise(resolve => {
    const id = waiting.push(reply => resolve(reply.result)) - 1
    commands.write(JSON.stringify({ id, method, params, sessionId }) + "\0")
  })
}

// `prelude` is JavaScript that runs before the page's own.
async function openTab(send, url, prelude) {
  const { targetId } = await send("Target.createTarget", { url: "about:blank" })
  const { sessionId } = await send("Target.attachToTarget", { targetId, flatten: true })
  await send("Page.enable", {}, sessionId)
  await send("Page.addScriptToEvaluateOnNewDocument", { source: prelude }, sessionId)
  await send("Page.navigate", { url }, sessionId)

  async function evaluate(expression) {
    const reply = await send("Runtime.evaluate", { expression, awaitPromise: true }, sessionId)
    return reply?.result.value
  }

  async function waitFor(expression) {
    const deadline = Date.now() + patience
    while (await evaluate(expression) !== true) {
      if (Date.now() > deadline) {
        const screen = await evaluate("document.body.innerText")
        throw new Error(`This never came true: ${expression}\nThe page shows: ${screen}`)
      }

      await sleep(100)
    }
  }

  async function click(label) {
    const button = `[...document.querySelectorAll("button")].find(it => it.innerText == "${label}")`
    await waitFor(`${button} != null`)
    await evaluate(`${button}.click()`)
  }

  // Unlike `click`, this is a person's input as far as the browser can tell.
  async function press(key, windowsVirtualKeyCode) {
    for (const type of ["keyDown", "keyUp"]) {
      await send("Input.dispatchKeyEvent", { type, key, windowsVirtualKeyCode }, sessionId)
    }
  }

  const shows = text => waitFor(`document.body.innerText.includes("${text}")`)
  return { evaluate, waitFor, click, press, shows }
}

// Starts the browser, takes the steps in a tab, and quits.
async function visit(profile, url, steps, prelude = "") {
  const { CHROME, CHROME_PATH, STET_NO_BROWSER_SANDBOX } = process.env
  const flags = ["--headless", "--remote-debugging-pipe", "--disable-background-networking"]
  if (STET_NO_BROWSER_SANDBOX === "1") flags.push("--no-sandbox")
  flags.push(`--user-data-dir=${profile}`, "--autoplay-policy=document-user-activation-required")
  const browser = spawn(CHROME || CHROME_PATH || "chromium", flags, {
    stdio: ["ignore", "ignore", "ignore", "pipe", "pipe"],
    timeout: 3 * patience,
  })

  const exit = once(browser, "exit")
  const send = connect(browser)
  try {
    const crash = exit.then(() => Promise.reject(new Error("Chromium quit too soon.")))
    await Promise.race([openTab(send, url, prelude).then(steps), crash])
  } finally {
    if (browser.exitCode === null && browser.signalCode === null) send("Browser.close")
    await exit
  }
}

// Runs the steps with a server and a new browser profile, which lasts from one visit to the next.
export async function withSite(steps) {
  const profile = await mkdtemp(join(tmpdir(), "darkroom-"))
  const server = createServer(serve).listen(0, "127.0.0.1")
  const stopServer = () => server.close().closeAllConnections()
  try {
    await once(server, "listening")
    const url = `http://127.0.0.1:${server.address().port}${folder}`
    await steps({ visit: (...rest) => visit(profile, url, ...rest), stopServer })
  } finally {
    stopServer()
    await rm(profile, { recursive: true, force: true, maxRetries: 10 })
  }
}

export async function pour(tab) {
  await sleep(2000)  // The key rests for a second after each step.
  await tab.click("Pouring now")
  await tab.shows("Wait for the call")
}

export async function pourDeveloper(tab) {
  await tab.click("Begin")
  await pour(tab)
}
