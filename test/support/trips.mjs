// What the scripts do to a trip. Each function is given the person who does it.
import { createHash } from "node:crypto"

export async function readBook(reader, trip_id) {
  return (await reader.call("trips/one", { trip_id })).book
}

export async function acceptAll(holder, trip_id) {
  for (const [id, seen] of (await readBook(holder, trip_id)).waiting) {
    await holder.call("exchanges/accept", { trip_id, id, seen })
  }
}

// A repayment's form sends the number of the first entry that it hasn't seen, so that the server can
// refuse a repeat. No script has this many entries, so `repay` is never refused for that.
const pastEveryEntry = 10_000

export function repay(recorder, trip_id, details) {
  return recorder.call("repayments/record", { trip_id, first_unseen: pastEveryEntry, details })
}

// This is `Book.fingerprint`, which a closing has to send.
export function fingerprint(book) {
  const seen = [book.exchanges, book.purchases, book.headcounts.above_one].map(part => JSON.stringify(part))
  return createHash("sha256").update(seen.join("")).digest("hex")
}

// Returns the rows below the headings, with their quotation marks taken out.
export async function spreadsheetRows(reader, trip_id) {
  const text = await reader.download(`/downloads/${trip_id}`)
  return text.trim().replaceAll('"', "").split("\r\n").slice(1)
}
