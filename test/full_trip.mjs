#!/usr/bin/env node
// Fills a trip to its limits, and checks that one more of each is refused, that the spreadsheet
// adds up, that it's all there after a restart, and that it's still quick.
import assert from "node:assert/strict"
import { signUp, start, stop } from "./support/server.mjs"

const day = n => new Date(Date.UTC(2020, 0, 1 + n)).toISOString().slice(0, 10)
const exchange = n => ({ date: day(n), cash: "999999999", cost: "9999999.99", place: "x".repeat(60) })
const sharers = [...Array(30).keys()]
const purchase = n => ({ description: "x".repeat(80), category: "other", date: day(n), cash: "149000001", sharers })
const call = (name, body) => ann.call(name, body)
let ann

try {
  await start()
  ann = await signUp("Ann")
  const trip_id = await call("trips/start", { name: "World", home_code: "USD", foreign_code: "VND" })
  await fill(trip_id)
  await stop()
  await start()
  await checkSpreadsheet(trip_id)
  await checkSpeed(trip_id)
} finally {
  await stop()
}

async function fill(trip_id) {
  await toLimit(29, "travelers/add", n => ({ trip_id, name: `Traveler ${n}` }))
  await toLimit(300, "exchanges/record", n => ({ trip_id, details: exchange(n) }))
  await toLimit(300, "repayments/record", n => ({
    trip_id,
    first_unseen: 10_000,
    details: { payer: 1, payee: 0, date: day(n), amount: "9999999.99" },
  }))
  await toLimit(2_000, "purchases/record", n => ({ trip_id, details: purchase(n) }))
}

async function toLimit(limit, name, argumentsFor) {
  const began = Date.now()
  for (let n = 0; n < limit; n++) await call(name, argumentsFor(n))
  await assert.rejects(call(name, argumentsFor(limit)), /no room|more than 30/)
  console.log(`${name}: ${limit} calls in ${Date.now() - began} ms`)
}

async function checkSpreadsheet(trip_id) {
  const text = await ann.download(`/downloads/${trip_id}`)
  const rows = text.trim().replaceAll('"', "").split("\r\n").slice(1)
  assert.equal(rows.length, 2_600)
  for (const row of rows) {
    const cents = row.split(",").slice(5).map(cell => Number(cell.replace(".", "")))
    assert.equal(cents.reduce((sum, each) => sum + each), 0)
  }
}

// Changes are made one at a time, so a slow one holds up every trip. A rename does nothing but
// check the trip and save it, which makes it a measure that suits any machine.
async function checkSpeed(trip_id) {
  const rename = editing("trips/rename", { trip_id }, "name", "World", "Earth")
  const uses = {
    "correcting an exchange":
      editing("exchanges/correct", { trip_id, id: 300 }, "change", exchange(299), exchange(300)),
    "correcting a purchase":
      editing("purchases/correct", { trip_id, id: 2_600 }, "change", purchase(1_999), purchase(2_000)),
    "reading the trip": twice(() => call("trips/one", { trip_id })),
    "listing the trips": twice(() => call("trips/mine", {})),
    "reading the history": twice(() => call("history/page", { trip_id })),
  }

  const slow = []
  for (const [what, use] of Object.entries(uses)) {
    const ratio = await timesAsLong(use, rename)
    console.log(`${what} takes ${ratio.toFixed(1)} times as long as a rename`)
    if (ratio >= 5) slow.push(what)
  }
  assert.deepEqual(slow, [])
}

function twice(read) {
  return () => read().then(read)
}

// Returns a function that edits a value, and then puts it back.
function editing(name, ids, field, saved, other) {
  return async () => {
    await call(name, { ...ids, [field]: { was: saved, now: other } })
    await call(name, { ...ids, [field]: { was: other, now: saved } })
  }
}

// They take turns, and each one's best time counts, so other work on the machine matters little.
async function timesAsLong(work, measure) {
  const best = [Infinity, Infinity]
  for (let round = 0; round < 9; round++) {
    for (const [at, run] of [work, measure].entries()) {
      const began = performance.now()
      await run()
      best[at] = Math.min(best[at], performance.now() - began)
    }
  }
  return best[0] / best[1]
}
