// What's written down about a trip's money. Prices and balances are never saved, but are worked out
// from this (ledger.stet), so they can't disagree with it.
import time { Date }
import ./amounts { Amount }

// A traveler's position in their trip's list, which only ever grows.
pub type TravelerId = Size

// Entries are numbered in the order that they're recorded.
pub type EntryId = Int

pub type Place = Text where it.char_count() <= 60, "Keep this to 60 characters."

pub type Description = Text
  where not it.is_blank() and it.char_count() <= 80, "Say what it was, in up to 80 characters."

// Here and everywhere, `cash` is in the foreign currency, and `cost` is in the home one.
pub data Exchange {
  contributor: TravelerId,
  date: Date,
  cash: Amount,
  cost: Amount,
  place: Place = "",
}

pub table Category | label: Str {
  food             | "Food & drink"
  transport        | "Transport"
  lodging          | "Lodging"
  sights           | "Sights"
  shopping         | "Shopping"
  other            | "Other"
  handed_out       | "Cash handed out"
}

pub type Sharers = List<TravelerId> where not it.is_empty(), "Tick at least one person."

pub data Purchase {
  description: Description,
  category: Category,
  date: Date,
  cash: Amount,
  sharers: Sharers,
}

// Home currency that one traveler has paid another, to settle up.
pub data Repayment { payer: TravelerId, payee: TravelerId, date: Date, amount: Amount }

pub data Book {
  exchanges: Map<EntryId, Exchange> = Map(),
  purchases: Map<EntryId, Purchase> = Map(),
  repayments: Map<EntryId, Repayment> = Map(),
  next_id: EntryId = 1,
}
