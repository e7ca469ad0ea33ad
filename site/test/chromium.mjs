// Serves the built site, and opens it in Chromium, for the scripts in this folder.
import { spawn } from "node:child_process"
import { once } from "node:events"
import { mkdtempSync, readFileSync, rmSync } from "node:fs"
import { createServer } from "node:http"
import { tmpdir } from "node:os"
import { extname, join } from "node:path"

const contentTypes = { ".html": "text/html", ".js": "text/javascript", ".svg": "image/svg+xml" }
const pageHelpers = readFileSync(new URL("page.js", import.meta.url), "utf8")

async function serve(folder) {
  const server = createServer((request, response) => {
    const { pathname } = new URL(request.url, "http://127.0.0.1")
    const file = join(folder, pathname === "/" ? "index.html" : pathname)
    try {
      const body = readFileSync(file)
      response.writeHead(200, { "content-type": contentTypes[extname(file)] ?? "text/plain" })
      response.end(body)
    } catch {
      response.writeHead(404).end()
    }
  })

  await once(server.listen(0, "127.0.0.1"), "listening")
  return server
}

// Chromium's DevTools protocol is JSON messages on two pipes, each ended by a zero byte.
function connect(browser) {
  const waiting = new Map()
  let lastId = 0, unread = ""
  browser.stdio[4].setEncoding("utf8").on("data", text => {
    const messages = (unread + text).split("\0")
    unread = messages.pop()
    for (const { id, result, error } of messages.map(message => JSON.parse(message))) {
      if (error) waiting.get(id)?.reject(new Error(error.message))
      else waiting.get(id)?.resolve(result)
    }
  })

  browser.on("exit", () => waiting.forEach(call => call.reject(new Error("Chromium has exited"))))
  return (method, params = {}, sessionId) => new Promise((resolve, reject) => {
    waiting.set(++lastId, { resolve, reject })
    browser.stdio[3].write(JSON.stringify({ id: lastId, method, params, sessionId }) + "\0")
  })
}

// Each `visit(steps)` opens the site in a new tab that has run page.js and `preload`, and passes that
// to `steps`. The tab's `send` takes a DevTools command, and its `run` calls a function in the page.
async function openSite(folder, preload) {
  const server = await serve(folder)
  const profile = mkdtempSync(join(tmpdir(), "thunder-"))
  const flags = ["--headless", "--remote-debugging-pipe", `--user-data-dir=${profile}`]

  // Root can't have Chromium's sandbox. It only ever opens this project's own page.
  if (process.getuid?.() === 0) flags.push("--no-sandbox")
  const browser = spawn(process.env.CHROME_PATH ?? "chromium", flags, {
    stdio: ["ignore", "ignore", "ignore", "pipe", "pipe"],
  })

  const send = connect(browser)
  await send("Browser.setDownloadBehavior", { behavior: "deny" })
  async function visit(steps) {
    const { targetId } = await send("Target.createTarget", { url: "about:blank" })
    const { sessionId } = await send("Target.attachToTarget", { targetId, flatten: true })
    const inTab = (method, params) => send(method, params, sessionId)
    const run = async check => {
      const { result, exceptionDetails } = await inTab("Runtime.evaluate", {
        expression: `(${check})()`,
        awaitPromise: true,
        returnByValue: true,
      })

      if (exceptionDetails) throw new Error(exceptionDetails.exception.description)
      return result.value
    }

    try {
      await inTab("Page.enable")
      await inTab("Page.addScriptToEvaluateOnNewDocument", { source: pageHelpers + preload })
      await inTab("Page.navigate", { url: `http://127.0.0.1:${server.address().port}/` })
      await steps({ send: inTab, run })
    } finally {
      await send("Target.closeTarget", { targetId })
    }
  }

  return {
    visit,
    async close() {
      await Promise.all([once(browser, "exit"), send("Browser.close").catch(() => {})])
      server.close()
      rmSync(profile, { recursive: true, force: true, maxRetries: 10 })
    },
  }
}

// Gives each check a tab of its own, and fails the script if any of them throws.
export async function runChecks(checks, preload, runCheck) {
  const site = await openSite(process.env.SITE, preload)
  for (const [title, check] of Object.entries(checks)) {
    try {
      await site.visit(tab => runCheck(tab, check))
      console.log(`ok: ${title}`)
    } catch (error) {
      console.log(`FAILED: ${title}\n  ${error.message}`)
      process.exitCode = 1
    }
  }

  await site.close()
}
