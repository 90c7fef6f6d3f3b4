// Drives one tab of Chromium for a script, over the DevTools protocol.
import { spawn } from "node:child_process"
import { once } from "node:events"
import { eventually } from "./server.mjs"

export class Browser {
  #waiting = new Map()
  #lastId = 0
  #process
  #sessionId

  async start() {
    const flags = ["--headless", "--remote-debugging-pipe", "--lang=en-US", "--user-data-dir=profile"]
    if (process.env.STET_NO_BROWSER_SANDBOX) flags.push("--no-sandbox")
    const stdio = ["ignore", "ignore", "ignore", "pipe", "pipe"]
    this.#process = spawn(process.env.CHROME ?? "chromium", flags, { stdio, timeout: 900_000 })
    await once(this.#process, "spawn")
    this.#listen()
    const { targetId } = await this.send("Target.createTarget", { url: "about:blank" })
    this.#sessionId = (await this.send("Target.attachToTarget", { targetId, flatten: true })).sessionId
    await this.send("Emulation.setEmulatedMedia", { features: [{ name: "prefers-reduced-motion", value: "reduce" }] })
  }

  async stop() {
    if (this.#process?.kill("SIGINT")) await once(this.#process, "exit")
  }

  #listen() {
    let unread = ""
    this.#process.stdio[4].setEncoding("utf8").on("data", text => {
      const messages = (unread + text).split("\0")
      unread = messages.pop()
      for (const message of messages.map(it => JSON.parse(it))) this.#waiting.get(message.id)?.(message)
    })
  }

  async send(method, params) {
    const id = ++this.#lastId
    this.#process.stdio[3].write(`${JSON.stringify({ id, method, params, sessionId: this.#sessionId })}\0`)
    const { result, error } = await new Promise(resolve => this.#waiting.set(id, resolve))
    this.#waiting.delete(id)
    if (error) throw new Error(`${method}: ${error.message}`)
    return result
  }

  // The function runs in the page, so it can use only its arguments.
  async run(inPage, ...values) {
    const expression = `(${inPage})(...${JSON.stringify(values)})`
    const { result, exceptionDetails } = await this.send("Runtime.evaluate", { expression, awaitPromise: true, returnByValue: true })
    if (exceptionDetails) throw new Error(exceptionDetails.exception.description)
    return result.value
  }

  async visit(person, path) {
    await this.send("Network.clearBrowserCookies")
    for (const [, name, value] of person.cookie.matchAll(/([^\s=]+)=([^;]*)/g)) {
      await this.send("Network.setCookie", { name, value, url: process.env.URL })
    }
    await this.send("Page.navigate", { url: process.env.URL + path })
    await this.waitFor("h1")
  }

  waitFor(selector) {
    return eventually(() => this.run(it => document.querySelector(it) !== null, selector))
  }

  // Presses the first button that has this label.
  click(label) {
    return eventually(() => this.run(label => {
      const buttons = [...document.querySelectorAll("button, [role=menuitem]")]
      const button = buttons.find(it => it.checkVisibility() && (it.ariaLabel ?? it.textContent).startsWith(label))
      button?.click()
      return button !== undefined
    }, label))
  }

  async type(label, text) {
    await this.waitFor(`input[aria-label="${label}"]`)
    await this.run(it => document.querySelector(`input[aria-label="${it}"]`).select(), label)
    await this.send("Input.insertText", { text })
  }

  async resize(width) {
    await this.send("Emulation.setDeviceMetricsOverride", { width, height: 2_000, deviceScaleFactor: 1, mobile: false })

    // A page that measures itself does so in one frame, and is redrawn in the next.
    await this.run(() => new Promise(resolve => requestAnimationFrame(() => requestAnimationFrame(() => setTimeout(resolve)))))
  }
}
