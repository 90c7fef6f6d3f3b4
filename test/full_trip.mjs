#!/usr/bin/env node
// Fills a trip to its limits, and checks that one more of each is refused, that the spreadsheet and
// a statement add up, that it's all there after a restart, that it can be closed, and that it's
// still quick.
import assert from "node:assert/strict"
import { signUp, start, stop } from "./support/server.mjs"
import { acceptAll, fingerprint, readBook, repay, spreadsheetRows } from "./support/trips.mjs"

const day = n => new Date(Date.UTC(2020, 0, 1 + n)).toISOString().slice(0, 10)
const exchange = n => ({ date: day(n), cash: "999999999", cost: "9999999.99", place: "x".repeat(60) })
const sharers = [...Array(30).keys()]
const purchase = n => ({ description: "x".repeat(80), category: "other", date: day(n), cash: "148000001", sharers })
const repayment = n => ({ payer: 1, payee: 0, date: day(n), amount: "9999999.99" })
const call = (name, body) => ann.call(name, body)
let ann, bo

try {
  await start()
  ann = await signUp("Ann")
  bo = await signUp("Bo")
  const trip_id = await call("trips/start", { name: "World", home_code: "USD", foreign_code: "VND" })
  await fill(trip_id)
  await stop()
  await start()
  const balances = await checkSpreadsheet(trip_id)
  await checkSpeed(trip_id, travelersUses(trip_id))
  await call("travelers/remove", { trip_id, traveler: 1 })
  await checkStatement(trip_id, balances[1])
  await checkClosing(trip_id, balances)
} finally {
  await stop()
}

async function fill(trip_id) {
  const code = (await call("trips/one", { trip_id })).invite_code
  await bo.call("travelers/join", { trip_id, code, name: "Bo" })
  await toLimit(28, "travelers", n => call("travelers/add", { trip_id, name: `Traveler ${n}` }))
  await toLimit(300, "exchanges", n => (n < 299 ? bo : ann).call("exchanges/record", { trip_id, details: exchange(n) }))
  await checkWaitingIsNamed(trip_id)
  await acceptAll(ann, trip_id)

  // There's no limit on those that are removed.
  for (let n = 0; n < 1_000; n++) await call("repayments/remove", { trip_id, id: await repay(bo, trip_id, repayment(n)) })
  await toLimit(300, "repayments", n => repay(ann, trip_id, repayment(n)))
  await toLimit(2_000, "purchases", n => call("purchases/record", { trip_id, details: purchase(n) }))
  for (const traveler of sharers) await call("travelers/set_headcount", { trip_id, traveler, change: { was: 1, now: 9 } })
}

// All but the last exchange are Bo's, and a purchase that needs them names each one.
async function checkWaitingIsNamed(trip_id) {
  const refusal = await call("purchases/record", { trip_id, details: purchase(298) }).catch(error => error)
  assert.equal(refusal.message.match(/Bo's 999,999,999 VND/g).length, 299)
}

async function toLimit(limit, what, add) {
  const began = Date.now()
  for (let n = 0; n < limit; n++) await add(n)
  await assert.rejects(add(limit), /no room|more than 30/)
  console.log(`adding ${limit} ${what} takes ${Date.now() - began} ms`)
}

// Returns each traveler's balance.
async function checkSpreadsheet(trip_id) {
  const rows = await spreadsheetRows(ann, trip_id)
  assert.equal(rows.length, 2_600)
  const balances = sharers.map(() => 0)
  for (const row of rows) {
    const cents = row.split(",").slice(5).map(cell => Number(cell.replace(".", "")))
    assert.equal(cents.reduce((sum, each) => sum + each), 0)
    cents.forEach((amount, who) => balances[who] += amount)
  }
  return balances
}

async function checkStatement(trip_id, balance) {
  const { exchanges, purchases, repayments, removed_repayments } = await bo.call("statements/one", { trip_id })
  const total = (lines, field) => lines.reduce((sum, line) => sum + line[field], 0)
  assert.deepEqual([exchanges.length, purchases.length, repayments.length, removed_repayments.length], [299, 2_000, 300, 1_000])
  assert.equal(total(exchanges, "cost_spent") - total(purchases, "share") + total(repayments, "amount"), balance)
  await checkSpeed(trip_id, {
    "reading a statement": twice(() => bo.call("statements/one", { trip_id })),
    "listing the statements": twice(() => bo.call("statements/mine", {})),
  })
}

// The purse has 3,999,997,700 left, at a cent each. Ann's exchange is whole, and the rest is Bo's.
async function checkClosing(trip_id, before) {
  const seen = fingerprint(await readBook(ann, trip_id))
  const taken = sharers.map(who => who === 1 ? "1,000,000,000" : "1000")
  const details = { date: day(2_000), taken, changed_back: "2,000,000,000", home_money: "20,000,000.00", keeper: 2, sharers }
  await call("closings/close", { trip_id, seen, details })

  // 999,968,700 is missing, which is 33,332,290 each.
  const credited = [999_999_999, 2_999_997_701]
  const charged = who => (who === 1 ? 1_000_000_000 : 1_000) + (who === 2 ? 2_000_000_000 : 0) + 33_332_290
  const expected = before.map((balance, who) => balance + (credited[who] ?? 0) - charged(who))
  const rows = (await spreadsheetRows(ann, trip_id)).map(row => row.split(",").slice(-30))
  assert.deepEqual(sharers.map(who => rows.reduce((sum, row) => sum + Number(row[who].replace(".", "")), 0)), expected)
  assert.deepEqual((await bo.call("statements/one", { trip_id })).balance.closing,
    { left: credited[1], taken: 1_000_000_000, home_money: 0, loss: 33_332_290 })

  const { closing } = await readBook(ann, trip_id)
  await checkSpeed(trip_id, {
    "reopening and closing": async () => {
      await call("closings/reopen", { trip_id, seen: closing })
      await call("closings/close", { trip_id, seen, details })
    },
    "refusing a headcount": twice(() => assert.rejects(
      call("travelers/set_headcount", { trip_id, traveler: 1, change: { was: 9, now: 8 } }), /Reopen it/)),
    "reading a closed trip's statement": twice(() => bo.call("statements/one", { trip_id })),
  })
}

function travelersUses(trip_id) {
  return {
    "correcting an exchange":
      editing("exchanges/correct", { trip_id, id: 300 }, "change", exchange(299), exchange(300)),
    "correcting another's exchange and accepting it": correctingAndAccepting(trip_id, 299),
    "correcting a purchase":
      editing("purchases/correct", { trip_id, id: 3_600 }, "change", purchase(1_999), purchase(2_000)),
    "setting a headcount": editing("travelers/set_headcount", { trip_id, traveler: 1 }, "change", 9, 8),
    "reading the trip": twice(() => call("trips/one", { trip_id })),
    "listing the trips": twice(() => call("trips/mine", {})),
    "reading the history": twice(() => call("history/page", { trip_id })),
  }
}

// Bo changes only the place, so that the figures stay as they are.
function correctingAndAccepting(trip_id, id) {
  let was = exchange(id - 1)
  return async () => {
    const now = { ...was, place: crypto.randomUUID() }
    await bo.call("exchanges/correct", { trip_id, id, change: { was, now } })
    const seen = { ...now, contributor: 1, cash: 999_999_999, cost: 999_999_999 }
    await call("exchanges/accept", { trip_id, id, seen })
    was = now
  }
}

// Changes are made one at a time, so a slow one holds up every trip. A rename does nothing but
// check the trip and save it, which makes it a measure that suits any machine.
async function checkSpeed(trip_id, uses) {
  const rename = editing("trips/rename", { trip_id }, "name", "World", "Earth")
  const slow = []
  for (const [what, use] of Object.entries(uses)) {
    const ratio = await timesAsLong(use, rename)
    console.log(`${what} takes ${ratio.toFixed(1)} times as long as a rename`)
    if (ratio >= 5) slow.push(what)
  }
  assert.deepEqual(slow, [])
}

function twice(read) {
  return () => read().then(read)
}

// Returns a function that edits a value, and then puts it back.
function editing(name, ids, field, saved, other) {
  return async () => {
    await call(name, { ...ids, [field]: { was: saved, now: other } })
    await call(name, { ...ids, [field]: { was: other, now: saved } })
  }
}

// They take turns, and each one's best time counts, so other work on the machine matters little.
async function timesAsLong(work, measure) {
  const best = [Infinity, Infinity]
  for (let round = 0; round < 9; round++) {
    for (const [at, run] of [work, measure].entries()) {
      const began = performance.now()
      await run()
      best[at] = Math.min(best[at], performance.now() - began)
    }
  }
  return best[0] / best[1]
}
