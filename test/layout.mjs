#!/usr/bin/env node
// Opens the built page in Chromium, and checks that its words and figures are whole at each width.
// A scene can't do this, since it sees where an element is, but not where its lines break.
import assert from "node:assert/strict"
import { Browser } from "./support/browser.mjs"
import { misfits } from "./support/misfits.mjs"
import { signUp, start, stop } from "./support/server.mjs"

const browser = new Browser()
const faults = []
const day = n => `2026-12-0${n}`
let ann, bo, max

try {
  await start()
  await browser.start()
  ann = await signUp("Ann")
  bo = await signUp("Bo")
  max = await signUp("Maximiliana")
  await checkMorocco(await toMorocco())
  for (const fault of faults) console.log(fault)
  assert.equal(faults.length, 0)
} finally {
  await stop()
  await browser.stop()
}

async function check(what, widths, phrases = []) {
  for (const width of widths) {
    await browser.resize(width)
    const found = await browser.run(misfits, phrases)
    if (found.length > 0) faults.push(`${what} at ${width}: ${found.join(", ")}`)
  }
}

// Ann holds the purse, and Bo and Maximiliana join under these names.
async function startTrip(name, home_code, foreign_code, [bos, maxs, ...added]) {
  const trip_id = await ann.call("trips/start", { name, home_code, foreign_code })
  const code = (await ann.call("trips/one", { trip_id })).invite_code
  await bo.call("travelers/join", { trip_id, code, name: bos })
  await max.call("travelers/join", { trip_id, code, name: maxs })
  for (const name of added) await ann.call("travelers/add", { trip_id, name })
  return trip_id
}

function exchange(trip_id, person, date, cash, cost, place = "") {
  return person.call("exchanges/record", { trip_id, details: { date: day(date), cash, cost, place } })
}

async function acceptAll(trip_id) {
  for (const [id, seen] of (await ann.call("trips/one", { trip_id })).book.waiting) {
    await ann.call("exchanges/accept", { trip_id, id, seen })
  }
}

function buy(trip_id, description, cash, sharers, category = "food") {
  return ann.call("purchases/record", { trip_id, details: { description, category, date: day(3), cash, sharers } })
}

async function toMorocco() {
  const trip_id = await startTrip("Morocco", "USD", "MAD", ["Bo", "Maximiliana", "Christopher"])
  await exchange(trip_id, bo, 1, "11500", "1150")
  await exchange(trip_id, ann, 2, "1000", "102.50")
  await exchange(trip_id, max, 2, "2000", "201")
  await acceptAll(trip_id)
  await buy(trip_id, "Dinner", "425.50", [0, 1])
  await buy(trip_id, "Taxi", "80", [0, 1], "transport")
  await buy(trip_id, "Riad in Marrakech", "2400", [0, 1, 2, 3], "lodging")
  return trip_id
}

async function checkMorocco(trip_id) {
  const widths = [360, 390, 800, 820, 900, 1_024, 1_100, 1_280]
  const screens = {
    "": ["Maximiliana", "Christopher", "MAD 11,594.50"],
    "/exchanges": ["MAD 11,500.00", "$1,150.00", "$1 = MAD 10.00", "MAD 8,594.50", "$1 = MAD 9.7561", "Maximiliana"],
    "/settle": ["Maximiliana", "Christopher", "MAD 11,594.50"],
    "/travelers": ["Maximiliana", "Christopher"],
    "/history": ["Marrakech", "Maximiliana", "Christopher"],
    "/purchases": ["Marrakech", "Maximiliana", "Christopher", "$240.00", "$60.00"],
  }
  await browser.visit(ann, "/")
  await check("Your trips", widths, ["MAD 11,594.50"])
  for (const [screen, phrases] of Object.entries(screens)) {
    await browser.visit(ann, `/trips/${trip_id}${screen}`)
    await check(`Morocco${screen}`, widths, phrases)
  }
  await browser.click("Open Riad")
  await browser.waitFor("dialog[open]")
  await check("the riad's receipt", widths, ["Marrakech", "Maximiliana", "Christopher"])
}
