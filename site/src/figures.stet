// What the screens work out from a trip's book.
import locale
import time { Date }
import ../../share/ledger { Ledger }
import ../../src/trips { TripView }

pub fn priced(trip: TripView) -> Ledger {
  ledger.price(trip.book) catch _ { panic("the server only saves what the purse can pay for") }
}

pub fn today() -> Date { locale.local_date(Clock.now()) else time.date(Clock.now()) }
