// What the screens work out from a trip's book.
import locale
import time { Date }
import ../../share/balances { Balance }
import ../../share/book { Book, EntryId, TravelerId }
import ../../share/ledger { Holding, Ledger, Receipt }
import ../../share/purse { Lot }
import ../../share/sharing
import ../../src/trips { TripView }

pub fn priced(trip: TripView) -> Ledger { ledger.price_saved(trip.book) }

// The exchanges that the holder has yet to accept, oldest first.
pub fn waiting(trip: TripView) -> List<Lot> {
  trip.book.waiting
    .map((id, exchange) => Lot { id, exchange })
    .sorted_by(lot => (lot.exchange.date, lot.id))
}

// Each traveler's balance, by id.
pub fn standings(trip: TripView, prices: Ledger) -> List<Balance> {
  balances.of_book(trip.travelers.size, trip.book, prices)
}

// This leaves out those who have no cash in it.
pub fn in_purse(trip: TripView, prices: Ledger) -> List<Holding> {
  trip.travelers.map(it => ledger.in_purse(trip.book, prices, it.id)).filter(it => it.cash > 0)
}

// Returns none if they didn't share it.
pub fn share_of(trip: TripView, receipt: Receipt, traveler: TravelerId) -> Int? {
  sharing.shares(receipt, trip.book.headcounts)
    .first_where(share => share.traveler == traveler)?.cost
}

// A misplaced digit can't be corrected once the cash is spent, so it's worth a second look now.
// Waiting cash may be false, so it's only a guide when there's no other.
pub fn is_odd_rate(entries: Book, id: EntryId, cash: Int, cost: Int) -> Bool {
  has_guide = entries.exchanges.any((other, _) => other != id)
  guides = if has_guide { entries.exchanges } else { entries.waiting }
  others = guides.filter((other, _) => id != other).values()
  if others.is_empty() { return false }
  usual = F64(others.sum(it => it.cash)) / F64(others.sum(it => it.cost))
  not 0.8 <= F64(cash) / F64(cost) / usual <= 1.25
}

pub fn goes_ahead_of_spent_cash(prices: Ledger, id: EntryId, date: Date) -> Bool {
  prices.lots.any(lot => lot.spent > 0 and (date, id) < (lot.exchange.date, lot.id))
}

pub fn today() -> Date { locale.local_date(Clock.now()) else time.date(Clock.now()) }
