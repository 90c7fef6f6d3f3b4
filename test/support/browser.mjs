// Drives one tab of Chromium for a script, over the DevTools protocol.
import { spawn } from "node:child_process"
import { once } from "node:events"
import { setTimeout as sleep } from "node:timers/promises"
import { eventually } from "./server.mjs"

export class Browser {
  #waiting = new Map()
  #lastId = 0
  #process
  #window
  #sessionId

  async start() {
    const flags = ["--headless", "--remote-debugging-pipe", "--lang=en-US", "--user-data-dir=profile"]
    if (process.env.STET_NO_BROWSER_SANDBOX) flags.push("--no-sandbox")
    const stdio = ["ignore", "ignore", "ignore", "pipe", "pipe"]
    this.#process = spawn(process.env.CHROME ?? "chromium", flags, { stdio, timeout: 900_000 })
    await once(this.#process, "spawn")
    this.#listen()
  }

  async stop() {
    if (this.#process?.kill("SIGINT")) await once(this.#process, "exit")
  }

  #listen() {
    let unread = ""
    this.#process.stdio[4].setEncoding("utf8").on("data", text => {
      const messages = (unread + text).split("\0")
      unread = messages.pop()
      for (const message of messages.map(it => JSON.parse(it))) this.#waiting.get(message.id)?.(message)
    })
  }

  async send(method, params) {
    const id = ++this.#lastId
    this.#process.stdio[3].write(`${JSON.stringify({ id, method, params, sessionId: this.#sessionId })}\0`)
    const reply = new Promise(resolve => this.#waiting.set(id, resolve))
    const { result, error } = await Promise.race([reply, sleep(60_000, { error: { message: "no reply" } }, { ref: false })])
    this.#waiting.delete(id)
    if (error) throw new Error(`${method}: ${error.message}`)
    return result
  }

  // The function runs in the page, so it can use only its arguments.
  async run(inPage, ...values) {
    const expression = `(${inPage})(...${JSON.stringify(values)})`
    const { result, exceptionDetails } = await this.send("Runtime.evaluate", { expression, awaitPromise: true, returnByValue: true })
    if (exceptionDetails) throw new Error(exceptionDetails.exception.description)
    return result.value
  }

  // Each visit has a private window, since the page remembers who used it last, and what they typed.
  async newWindow() {
    this.#sessionId = undefined
    if (this.#window) await this.send("Target.disposeBrowserContext", this.#window)
    this.#window = await this.send("Target.createBrowserContext")
    const { targetId } = await this.send("Target.createTarget", { url: "about:blank", ...this.#window })
    this.#sessionId = (await this.send("Target.attachToTarget", { targetId, flatten: true })).sessionId
    await this.send("Emulation.setEmulatedMedia", { features: [{ name: "prefers-reduced-motion", value: "reduce" }] })
  }

  async visit(person, path) {
    await this.newWindow()
    for (const [, name, value] of person.cookie.matchAll(/([^\s=]+)=([^;]*)/g)) {
      await this.send("Network.setCookie", { name, value, url: process.env.URL })
    }
    await this.send("Page.navigate", { url: process.env.URL + path })
    await this.waitFor("h1")
    await this.#redrawn()
  }

  waitFor(selector) {
    return eventually(() => this.run(it => document.querySelector(it) !== null, selector))
  }

  // Presses Enter on the first button whose label starts with this.
  async press(label) {
    await eventually(() => this.run(label => {
      const buttons = [...document.querySelectorAll("button, [role=menuitem]")]
      const button = buttons.find(it => it.checkVisibility() && (it.ariaLabel ?? it.textContent).startsWith(label))
      button?.focus()
      return document.activeElement === button
    }, label))
    const enter = { key: "Enter", code: "Enter", windowsVirtualKeyCode: 13 }
    await this.send("Input.dispatchKeyEvent", { type: "keyDown", text: "\r", ...enter })
    await this.send("Input.dispatchKeyEvent", { type: "keyUp", ...enter })
    await this.#redrawn()
  }

  async type(label, text) {
    await this.waitFor(`input[aria-label="${label}"]`)
    await this.run(it => document.querySelector(`input[aria-label="${it}"]`).select(), label)
    await this.send("Input.insertText", { text })
  }

  async resize(width) {
    await this.send("Emulation.setDeviceMetricsOverride", { width, height: 2_000, deviceScaleFactor: 1, mobile: false })
    await this.#redrawn()
  }

  // A page that measures itself does so in one frame, and is redrawn in the next.
  #redrawn() {
    return this.run(() => new Promise(resolve => requestAnimationFrame(() => requestAnimationFrame(() => setTimeout(resolve)))))
  }
}
