// Runs the built server for a script, and calls it as the page would.
import { spawn } from "node:child_process"
import { once } from "node:events"
import { setTimeout as sleep } from "node:timers/promises"

const site = process.env.URL
let server, log = ""

export async function start() {
  server = spawn(process.env.PROGRAM, { env: { ...process.env, SMTP: "log" }, timeout: 600_000 })
  for (const stream of [server.stdout, server.stderr]) stream.on("data", text => log += text)
  await eventually(() => fetch(`${site}/healthz`).then(reply => reply.ok, () => false))
}

export async function stop() {
  if (server.kill("SIGKILL")) await once(server, "exit")
}

class Person {
  cookie = ""

  async call(name, body) {
    const headers = { "content-type": "application/json", "idempotency-key": crypto.randomUUID(), origin: site, cookie: this.cookie }
    const reply = await fetch(`${site}/_calls/${name}`, { method: "POST", headers, body: JSON.stringify(body) })
    if (!reply.ok) throw new Error(`${name}: ${reply.status} ${await reply.text()}`)
    this.cookie = reply.headers.getSetCookie().map(line => line.split(";")[0]).join("; ") || this.cookie
    return reply.json()
  }

  async download(path) {
    return (await fetch(`${site}${path}`, { headers: { cookie: this.cookie } })).text()
  }
}

const login = name => ({ email: `${name}@example.com`, password: "a-long-password" })

export async function signUp(name, mailbox = name) {
  const [person, since] = [new Person(), log.length]
  await person.call("account/join", { name, ...login(mailbox) })
  const code = await eventually(() => log.slice(since).match(/(?<![\w-])\w{4}-\w{4}-\w{4}(?![\w-])/)?.[0])
  await person.call("account/join", { name, ...login(mailbox), code })
  return person
}

export async function signIn(name) {
  const person = new Person()
  await person.call("account/sign_in", login(name))
  return person
}

export async function eventually(find) {
  for (let tries = 0; tries < 600; tries++) {
    const found = await find()
    if (found) return found
    await sleep(100)
  }
  throw new Error(`Gave up waiting. The server said:\n${log.slice(-2_000)}`)
}
