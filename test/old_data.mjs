#!/usr/bin/env node
// Starts the server on trips that were saved before exchanges had to wait (commit 7043a93). In
// each, Ann holds the purse and Bo has joined.
import assert from "node:assert/strict"
import { execFileSync } from "node:child_process"
import { signIn, start, stop } from "./support/server.mjs"

execFileSync("tar", ["-xzf", `${import.meta.dirname}/support/before_waiting.tgz`])
let ann, bo

try {
  await start()
  ann = await signIn("Ann")
  bo = await signIn("Bo")
  const trips = Object.fromEntries((await ann.call("trips/mine", {})).map(trip => [trip.name, trip]))
  await checkDinner(trips["Dinner"])
  await checkIsLocked(trips["Overtaken"])
  await checkStatement()
  await assert.rejects(ann.call("trips/delete", { trip_id: trips["Advance"].id }), /can't be deleted/)
  await ann.call("trips/delete", { trip_id: trips["False start"].id })
} finally {
  await stop()
}

// Bo's ¥10,000 for $70.00 has paid for a dinner of ¥6,000, which they shared.
async function checkDinner(trip) {
  assert.deepEqual(trip.book.waiting, [])
  const sheet = await bo.download(`/downloads/${trip.id}`)
  assert.match(sheet.replaceAll('"', ""), /Dinner,6000,42.00,-21.00,21.00/)

  const [[id, seen]] = trip.book.purchases
  await ann.call("purchases/remove", { trip_id: trip.id, id, seen })
  await stop()
  await start()
  await checkIsLocked(trip)
}

async function checkIsLocked(trip) {
  const [id, seen] = trip.book.exchanges.find(([, exchange]) => exchange.contributor === 1)
  await assert.rejects(bo.call("exchanges/remove", { trip_id: trip.id, id, seen }), /has been spent/)
}

// He was removed from this one, after the same dinner.
async function checkStatement() {
  const found = await bo.call("statements/mine", {})
  const closing = { left: 0, taken: 0, home_money: 0, loss: 0 }
  assert.deepEqual(found.map(it => [it.trip_name, it.balance]), [["Removed", { paid: 4200, share: 2100, repaid: 0, closing }]])
}
