#!/usr/bin/env node
// Opens the built page in Chromium, and checks that its words and figures are whole at each width.
// A scene can't do this, since it sees where an element is, but not where its lines break.
import assert from "node:assert/strict"
import { Browser } from "./support/browser.mjs"
import { misfits } from "./support/misfits.mjs"
import { signUp, start, stop } from "./support/server.mjs"
import { acceptAll, fingerprint, readBook, repay } from "./support/trips.mjs"

const browser = new Browser()
const faults = []
const day = n => `2026-12-0${n}`
let ann, bo, max, stranger

// These are the ends of the range, and the widths at which a layout has least room, just after the
// side bar, a table or a second column comes in. EVERY=7 tries every seventh width instead.
const every = Number(process.env.EVERY)
const allWidths = every
  ? Array.from({ length: 1_560 / every + 1 }, (_, at) => 360 + at * every)
  : [360, 480, 768, 769, 900, 1_070, 1_120, 1_280, 1_440, 1_920]

// Each of these makes a name or a description of at most `room` characters. W is the widest letter.
const wordings = {
  "twelve letters": (start, _) => start.padEnd(12, "W"),
  "the longest names": (start, room) => `${start.padEnd(12, "W")} `.padEnd(room, "W"),
}

try {
  await start()
  await browser.start()
  ann = await signUp("Ann")
  bo = await signUp("Bo")
  max = await signUp("Maximiliana")
  stranger = await signUp("Di")
  await browser.visit({ cookie: "" }, "/")
  await check("the welcome", allWidths)
  await checkMorocco(await toMorocco())
  for (const [kind, words] of Object.entries(wordings)) await checkEverything(kind, words)
  for (const fault of faults) console.log(fault)
  assert.equal(faults.length, 0)
} finally {
  await stop()
  await browser.stop()
}

async function check(what, widths, phrases = []) {
  for (const width of widths) {
    await browser.resize(width)
    const found = await browser.run(misfits, phrases)
    if (found.length > 0) faults.push(`${what} at ${width}: ${found.join(", ")}`)
  }
}

// Ann holds the purse, and Bo and Maximiliana join under these names.
async function startTrip(name, home_code, foreign_code, [bos, maxs, ...added]) {
  const trip_id = await ann.call("trips/start", { name, home_code, foreign_code })
  const code = (await ann.call("trips/one", { trip_id })).invite_code
  await bo.call("travelers/join", { trip_id, code, name: bos })
  await max.call("travelers/join", { trip_id, code, name: maxs })
  for (const name of added) await ann.call("travelers/add", { trip_id, name })
  return trip_id
}

function exchange(trip_id, person, date, cash, cost, place = "") {
  return person.call("exchanges/record", { trip_id, details: { date: day(date), cash, cost, place } })
}

function buy(trip_id, description, cash, sharers, category = "food") {
  return ann.call("purchases/record", { trip_id, details: { description, category, date: day(3), cash, sharers } })
}

async function toMorocco() {
  const trip_id = await startTrip("Morocco", "USD", "MAD", ["Bo", "Maximiliana", "Christopher"])
  await exchange(trip_id, bo, 1, "11500", "1150")
  await exchange(trip_id, ann, 2, "1000", "102.50")
  await exchange(trip_id, max, 2, "2000", "201")
  await acceptAll(ann, trip_id)
  await buy(trip_id, "Dinner", "425.50", [0, 1])
  await buy(trip_id, "Taxi", "80", [0, 1], "transport")
  await buy(trip_id, "Riad in Marrakech", "2400", [0, 1, 2, 3], "lodging")
  return trip_id
}

async function checkMorocco(trip_id) {
  const widths = [360, 390, 800, 820, 900, 1_024, 1_100, 1_280]
  const screens = {
    "": ["Maximiliana", "Christopher", "MAD 11,594.50"],
    "/exchanges": ["MAD 11,500.00", "$1,150.00", "$1 = MAD 10.00", "MAD 8,594.50", "$1 = MAD 9.7561", "Maximiliana"],
    "/settle": ["Maximiliana", "Christopher", "MAD 11,594.50"],
    "/travelers": ["Maximiliana", "Christopher"],
    "/history": ["Marrakech", "Maximiliana", "Christopher"],
    "/purchases": ["Marrakech", "Maximiliana", "Christopher", "$240.00", "$60.00"],
  }
  await browser.visit(ann, "/")
  await check("Your trips", widths, ["MAD 11,594.50"])
  for (const [screen, phrases] of Object.entries(screens)) {
    await browser.visit(ann, `/trips/${trip_id}${screen}`)
    await check(`Morocco${screen}`, widths, phrases)
  }
  await check("Purchases as columns", [1_100, 1_280, 1_920], ["Whose cash"])
  await browser.press("Open Riad")
  await browser.waitFor("dialog[open]")
  await check("the riad's receipt", widths, ["Marrakech", "Maximiliana", "Christopher"])

  // Cards always fit, so this checks that a table gets its headings back once there's room.
  await browser.visit(ann, `/trips/${trip_id}/exchanges`)
  await check("Exchanges just too narrow for its columns", [1_100])
  await check("Exchanges as columns", [1_280, 1_920], ["From", "Rate"])

  // A browser would break "−$5.00" after its sign, though not "−MAD 5.00".
  await repay(ann, trip_id, { payer: 0, payee: 1, date: day(4), amount: "9999999.99" })
  await browser.visit(ann, `/trips/${trip_id}/settle`)
  await check("a signed amount", widths, ["−$9,999,999.99"])
}

// Every amount that's entered has nine digits or one, so the rates are as long as they can be too.
async function toExtremes(words) {
  const names = ["M", "Q", "O", "G"].map(start => words(start, 40))
  const trip_id = await startTrip(words("T", 60), "KWD", "XPF", names)
  const place = words("P", 60)
  await exchange(trip_id, bo, 1, "999999999", "999999.999", place)
  await exchange(trip_id, max, 2, "1", "999999.999", place)
  await exchange(trip_id, ann, 2, "888888888", "0.001", place)
  await exchange(trip_id, ann, 3, "888888888", "888888.888", place)
  await acceptAll(ann, trip_id)
  await ann.call("travelers/set_headcount", { trip_id, traveler: 1, change: { was: 1, now: 9 } })
  await buy(trip_id, words("D", 80), "888888888", [0, 1, 2, 3, 4], "handed_out")
  await buy(trip_id, words("R", 80), "444444444", [0, 1])
  const repayment = { payer: 1, payee: 0, date: day(4), amount: "999999.999" }
  await repay(bo, trip_id, repayment)
  await ann.call("repayments/remove", { trip_id, id: await repay(bo, trip_id, repayment) })
  await exchange(trip_id, bo, 1, "999999999", "0.001", place)
  return trip_id
}

// Visits every screen and dialog that shows a name or a figure.
async function checkEverything(kind, words) {
  ann = await signUp(words("A", 40), kind.replaceAll(" ", "-"))
  const trip_id = await toExtremes(words), trip = `/trips/${trip_id}`
  const amount = { KWD: "999,999.999", XPF: "999,999,999" }

  // A step is a button's label, or a field's label and what to type there.
  async function look(person, path, ...steps) {
    await browser.visit(person, path)
    for (const step of steps) await (Array.isArray(step) ? browser.type(...step) : browser.press(step))
    if (steps.length > 0) await browser.waitFor("dialog[open]")
    await check(`${kind}, ${[path.replace(trip_id, "ID"), ...steps].join(" > ")}`, allWidths)
  }

  for (const screen of ["", "/purchases", "/exchanges", "/settle", "/travelers"]) await look(ann, trip + screen)
  await look(bo, trip)
  await look(ann, trip, "Turn down")
  await look(ann, trip, "Add purchase", ["Cash paid", amount.XPF])
  await look(bo, trip, "Put cash in", ["Cash you put in", amount.XPF], ["Cost with fees", amount.KWD])
  await look(ann, `${trip}/purchases`, "Open R")
  await look(ann, `${trip}/settle`, "Mark paid", ["Amount", amount.KWD])
  await look(ann, `${trip}/travelers`, "Options for M", "Set the number of people")
  await look(ann, `${trip}/travelers`, "Options for M", "Remove from the trip")
  await look(ann, `${trip}/settle`, "Close the purse", "Fill in", ["It fetched", amount.KWD], ["Changed back", "1"],
    [`${words("A", 40)} takes`, "444,444,444"])
  await look(ann, `${trip}/settle`, "Close the purse", ["Changed back", "999,999,999,999"], ["It fetched", "999,999,999.999"])

  await acceptAll(ann, trip_id)
  const seen = fingerprint(await readBook(ann, trip_id))
  const details = { date: day(5), taken: ["0", amount.XPF], changed_back: amount.XPF, home_money: amount.KWD, keeper: 2, sharers: [0, 1] }
  await ann.call("closings/close", { trip_id, seen, details })
  await ann.call("travelers/remove", { trip_id, traveler: 1 })
  for (const path of ["/", trip, `${trip}/settle`, `${trip}/history`]) await look(ann, path)
  for (const path of ["/", `/statements/${trip_id}`]) await look(bo, path)

  const link = `/join/${trip_id}/${(await ann.call("trips/one", { trip_id })).invite_code}`
  for (const guest of [bo, stranger]) await look(guest, link)
}
