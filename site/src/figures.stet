// What the screens work out from a trip's book.
import locale
import time { Date }
import ../../share/balances { Balance }
import ../../share/book { TravelerId }
import ../../share/ledger { Ledger, Receipt }
import ../../share/purse { Lot }
import ../../src/trips { TripView }

pub fn priced(trip: TripView) -> Ledger {
  ledger.price(trip.book) catch _ { panic("the server only saves what the purse can pay for") }
}

// The exchanges that the holder has yet to accept, oldest first.
pub fn waiting(trip: TripView) -> List<Lot> {
  trip.book.waiting
    .map((id, exchange) => Lot { id, exchange })
    .sorted_by(lot => (lot.exchange.date, lot.id))
}

// Each traveler's balance, by id.
pub fn standings(trip: TripView, prices: Ledger) -> List<Balance> {
  balances.of_travelers(trip.travelers.size, prices.receipts, trip.book.repayments.values())
}

// Returns none if they didn't share it.
pub fn share_of(receipt: Receipt, traveler: TravelerId) -> Int? {
  balances.shares(receipt).first_where(share => share.traveler == traveler)?.cost
}

pub fn today() -> Date { locale.local_date(Clock.now()) else time.date(Clock.now()) }
