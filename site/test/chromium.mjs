// Serves the built site, and opens it in Chromium, for the scripts in this folder.
import { spawn } from "node:child_process"
import { once } from "node:events"
import { mkdtempSync, readFileSync, rmSync } from "node:fs"
import { createServer } from "node:http"
import { tmpdir } from "node:os"
import { extname, join } from "node:path"

const contentTypes = { ".html": "text/html", ".js": "text/javascript", ".svg": "image/svg+xml" }

async function serve(folder) {
  const server = createServer((request, response) => {
    const { pathname } = new URL(request.url, "http://127.0.0.1")
    const file = join(folder, pathname === "/" ? "index.html" : pathname)
    try {
      const body = readFileSync(file)
      response.writeHead(200, { "content-type": contentTypes[extname(file)] ?? "text/plain" })
      response.end(body)
    } catch {
      response.writeHead(404).end()
    }
  })

  await once(server.listen(0, "127.0.0.1"), "listening")
  return server
}

// Chromium's DevTools protocol is JSON messages on two pipes, each ended by a zero byte.
function connect(browser) {
  const waiting = new Map()
  let lastId = 0, unread = ""
  browser.stdio[4].setEncoding("utf8").on("data", text => {
    const messages = (unread + text).split("\0")
    unread = messages.pop()
    for (const { id, result, error } of messages.map(message => JSON.parse(message))) {
      if (error) waiting.get(id)?.reject(new Error(error.message))
      else waiting.get(id)?.resolve(result)
    }
  })

  browser.on("exit", () => waiting.forEach(call => call.reject(new Error("Chromium has exited"))))
  return (method, params = {}, sessionId) => new Promise((resolve, reject) => {
    waiting.set(++lastId, { resolve, reject })
    browser.stdio[3].write(JSON.stringify({ id: lastId, method, params, sessionId }) + "\0")
  })
}

// Each `run(check)` opens the site in a new tab that has run `preload`, and calls `check` there.
export async function openSite(folder, preload) {
  const server = await serve(folder)
  const profile = mkdtempSync(join(tmpdir(), "thunder-"))
  const flags = ["--headless", "--remote-debugging-pipe", `--user-data-dir=${profile}`]

  // Root can't have Chromium's sandbox. It only ever opens this project's own page.
  if (process.getuid?.() === 0) flags.push("--no-sandbox")
  const browser = spawn(process.env.CHROME_PATH ?? "chromium", flags, {
    stdio: ["ignore", "ignore", "ignore", "pipe", "pipe"],
  })

  const send = connect(browser)
  await send("Browser.setDownloadBehavior", { behavior: "deny" })
  return {
    async run(check) {
      const { targetId } = await send("Target.createTarget", { url: "about:blank" })
      const { sessionId } = await send("Target.attachToTarget", { targetId, flatten: true })
      const inTab = (method, params) => send(method, params, sessionId)
      await inTab("Page.enable")
      await inTab("Page.addScriptToEvaluateOnNewDocument", { source: preload })
      await inTab("Page.navigate", { url: `http://127.0.0.1:${server.address().port}/` })
      const { result, exceptionDetails } = await inTab("Runtime.evaluate", {
        expression: `(${check})()`,
        awaitPromise: true,
        returnByValue: true,
      })

      await send("Target.closeTarget", { targetId })
      if (exceptionDetails) throw new Error(exceptionDetails.exception.description)
      return result.value
    },

    async close() {
      await Promise.all([once(browser, "exit"), send("Browser.close").catch(() => {})])
      server.close()
      rmSync(profile, { recursive: true, force: true, maxRetries: 10 })
    },
  }
}
