// Opens the built site in Chromium, for what a page test can't reach: the browser's rules for
// sound, forced colors and the size of text. `stet test --scripts` names the site in SITE.
import { spawn } from "node:child_process"
import { once } from "node:events"
import { mkdtemp, readFile, rm } from "node:fs/promises"
import { createServer } from "node:http"
import { tmpdir } from "node:os"
import { extname, join } from "node:path"
import { setTimeout as sleep } from "node:timers/promises"

const contentTypes = { ".html": "text/html", ".js": "text/javascript", ".css": "text/css" }

async function serveSite() {
  const server = createServer(async (request, response) => {
    const { pathname } = new URL(request.url, "http://site")
    const file = join(process.env.SITE, pathname == "/" ? "index.html" : pathname)
    const body = await readFile(file).catch(() => null)
    response.writeHead(body ? 200 : 404, { "content-type": contentTypes[extname(file)] ?? "" })
    response.end(body)
  })

  await once(server.listen(0, "127.0.0.1"), "listening")
  return server
}

// Returns a function that sends a command of the DevTools protocol, and awaits its answer.
function connect(chromium) {
  const waiting = new Map()
  let lastId = 0, unread = ""
  chromium.stdio[4].setEncoding("utf8").on("data", text => {
    const messages = (unread + text).split("\0")
    unread = messages.pop()
    for (const { id, result, error } of messages.map(message => JSON.parse(message))) {
      if (error) waiting.get(id).reject(new Error(error.message))
      else waiting.get(id)?.resolve(result)
      waiting.delete(id)
    }
  })

  return (method, params, sessionId) => new Promise((resolve, reject) => {
    waiting.set(++lastId, { resolve, reject })
    chromium.stdio[3].write(JSON.stringify({ id: lastId, method, params, sessionId }) + "\0")
  })
}

// Runs `steps` in a browser with nothing saved, and gives it a function that opens the game.
export async function inChromium(steps) {
  const server = await serveSite()
  const profile = await mkdtemp(join(tmpdir(), "marionette-"))
  const flags = ["--headless", "--remote-debugging-pipe", `--user-data-dir=${profile}`]
  if (process.env.STET_NO_BROWSER_SANDBOX == "1") flags.push("--no-sandbox")
  const stdio = ["ignore", "ignore", "ignore", "pipe", "pipe"]
  const chromium = spawn(process.env.CHROME_PATH ?? "chromium", flags, { stdio })
  const [send, exited] = [connect(chromium), once(chromium, "exit")]
  try {
    await steps(async (prepare = () => {}) => {
      const { targetId } = await send("Target.createTarget", { url: "about:blank" })
      const { sessionId } = await send("Target.attachToTarget", { targetId, flatten: true })
      const tab = new Tab((method, params) => send(method, params, sessionId))
      await tab.send("Page.enable")
      await prepare(tab)
      await tab.send("Page.navigate", { url: `http://127.0.0.1:${server.address().port}/` })
      await tab.until(() => document.querySelector(".panel") != null)
      return tab
    })
  } finally {
    send("Browser.close")
    await exited
    server.close()
    await rm(profile, { recursive: true, maxRetries: 5 })
  }
}

class Tab {
  constructor(send) { this.send = send }

  // Calls a function in the page. The browser doesn't take that for the player's doing.
  async run(code, ...values) {
    const expression = `(${code})(...${JSON.stringify(values)})`
    const { result, exceptionDetails } =
      await this.send("Runtime.evaluate", { expression, awaitPromise: true, returnByValue: true })
    if (exceptionDetails) throw new Error(result.description)
    return result.value
  }

  async until(condition, ...values) {
    const deadline = Date.now() + 60_000
    while (!await this.run(condition, ...values)) {
      if (Date.now() > deadline) throw new Error(`this never came true: ${condition} ${values}`)
      await sleep(25)
    }
  }

  show() { return this.send("Page.bringToFront") }

  async press(key) {
    for (const type of ["keyDown", "keyUp"]) {
      await this.send("Input.dispatchKeyEvent", { type, key })
    }
  }

  async spell(letters) {
    for (const letter of letters) await this.press(letter)
  }

  async climb(words) {
    for (const word of words.split(" ")) await this.spell([...word, "Enter"])
  }

  async click(label) {
    const point = await this.run(label => {
      const { x, y, width, height } = [...document.querySelectorAll("button")]
        .find(button => (button.ariaLabel ?? button.textContent) == label)
        .getBoundingClientRect()
      return { x: x + width / 2, y: y + height / 2 }
    }, label)

    for (const type of ["mousePressed", "mouseReleased"]) {
      await this.send("Input.dispatchMouseEvent", { type, ...point, button: "left", clickCount: 1 })
    }
  }
}
