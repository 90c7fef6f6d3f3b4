#!/usr/bin/env node
// Starts the server on trips that were saved before exchanges had to wait (commit 7043a93), then
// on one from before a purse could be closed (6432a92), on one from before there were headcounts
// (a048c52), and on one from before a statement listed removed repayments (be96535). In each, Ann
// holds the purse and Bo has joined.
import assert from "node:assert/strict"
import { execFileSync } from "node:child_process"
import { rmSync } from "node:fs"
import { signIn, start, stop } from "./support/server.mjs"
import { fingerprint, readBook, spreadsheetRows } from "./support/trips.mjs"

let ann, bo

try {
  await startOn("before_waiting.tgz")
  const trips = Object.fromEntries((await ann.call("trips/mine", {})).map(trip => [trip.name, trip]))
  await checkDinner(trips["Dinner"])
  await checkIsLocked(trips["Overtaken"])
  await checkStatement()
  await assert.rejects(ann.call("trips/delete", { trip_id: trips["Advance"].id }), /can't be deleted/)
  await ann.call("trips/delete", { trip_id: trips["False start"].id })
  await stop()

  await startOn("before_closing.tgz")
  await checkClosing()
  await stop()

  await startOn("before_headcounts.tgz")
  await checkHeadcounts()
  await stop()

  await startOn("before_removals.tgz")
  await checkRemovedRepayment()
} finally {
  await stop()
}

async function startOn(archive) {
  rmSync("data", { recursive: true, force: true })
  execFileSync("tar", ["-xzf", `${import.meta.dirname}/support/${archive}`])
  await start()
  ann = await signIn("Ann")
  bo = await signIn("Bo")
}

// Bo's ¥10,000 for $70.00 has paid for a dinner of ¥6,000, which they shared.
async function checkDinner(trip) {
  assert.deepEqual(trip.book.waiting, [])
  assert.match((await spreadsheetRows(bo, trip.id)).join("\n"), /Dinner,6000,42.00,-21.00,21.00/)

  const [[id, seen]] = trip.book.purchases
  await ann.call("purchases/remove", { trip_id: trip.id, id, seen })
  await stop()
  await start()
  await checkIsLocked(trip)
}

async function checkIsLocked(trip) {
  const [id, seen] = trip.book.exchanges.find(([, exchange]) => exchange.contributor === 1)
  await assert.rejects(bo.call("exchanges/remove", { trip_id: trip.id, id, seen }), /has been spent/)
}

// He was removed from this one, after the same dinner.
async function checkStatement() {
  const found = await bo.call("statements/mine", {})
  const closing = { left: 0, taken: 0, home_money: 0, loss: 0 }
  assert.deepEqual(found.map(it => [it.trip_name, it.balance]), [["Removed", { paid: 4200, share: 2100, repaid: 0, closing }]])
}

// The only entry is Ann's ¥10,000 for $70.00, and it all goes missing.
async function checkClosing() {
  const [{ id: trip_id, book }] = await ann.call("trips/mine", {})
  assert.equal(book.closing, undefined)
  const details = { date: "2026-12-05", taken: [], changed_back: "", home_money: "", keeper: 0, sharers: [0, 1] }
  await ann.call("closings/close", { trip_id, seen: fingerprint(book), details })
  await stop()
  await start()
  assert.deepEqual((await spreadsheetRows(bo, trip_id)).slice(1), [
    "2026-12-05,Closing,Left in the purse,10000,70.00,70.00,0.00",
    "2026-12-05,Closing,Missing,10000,0.00,0.00,0.00",
    "2026-12-05,Closing,Loss,0,70.00,-35.00,-35.00",
  ])

  await assert.rejects(ann.call("trips/delete", { trip_id }), /while its purse is closed/)
  await ann.call("closings/reopen", { trip_id, seen: (await readBook(ann, trip_id)).closing })
  await ann.call("trips/delete", { trip_id })
}

// Ann, Bo and Cy have shared a dinner and a snack, which Bo's cash paid for.
async function checkHeadcounts() {
  const [{ id: trip_id, book }] = await ann.call("trips/mine", {})
  assert.deepEqual(book.headcounts.above_one, [])
  const purchases = async () => (await spreadsheetRows(bo, trip_id)).slice(3)

  // These are the rows that the old build wrote, with the odd cent on Ann.
  assert.deepEqual(await purchases(), [
    "2026-12-03,Food & drink,Dinner,6000,42.00,-14.00,28.00,-14.00",
    "2026-12-04,Food & drink,Snack,143,1.00,-0.34,0.67,-0.33",
  ])

  await ann.call("travelers/set_headcount", { trip_id, traveler: 1, change: { was: 1, now: 2 } })
  await stop()
  await start()
  assert.deepEqual(await purchases(), [
    "2026-12-03,Food & drink,Dinner,6000,42.00,-10.50,21.00,-10.50",
    "2026-12-04,Food & drink,Snack,143,1.00,-0.25,0.50,-0.25",
  ])
}

// Cy owed $14.00. She recorded that she had paid it to Bo, and left, and then he removed that.
async function checkRemovedRepayment() {
  const [{ balance, repayments, removed_repayments }] = await (await signIn("Cy")).call("statements/mine", {})
  assert.deepEqual([balance.paid, balance.share, balance.repaid, repayments], [0, 1400, 0, []])
  assert.deepEqual(removed_repayments, [{
    repayment: { date: "2026-12-06", other_side: "Bo", amount: 1400 },
    removal: { by: "Bo", at: "2027-01-08T17:26:10.271Z" },
  }])
}
