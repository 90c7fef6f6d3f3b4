// Closing the purse at the end of a trip, and reopening it, which only its holder does.
import calls { Seen }
import zone
import server/backend { Tx }
import ../share/amounts
import ../share/book { Closing }
import ../share/forms { ClosingForm }
import ../share/ledger
import ../share/leftovers
import ./access
import ./dates
import ./refusals
import ./saved_trip { Trip }
import ./state { State }
import ./trip_rules

// `seen` is the fingerprint of the book that the holder's figures came from.
export mutation close(
  edit db: State,
  edit tx: Tx,
  trip_id: Text,
  seen: Seen<Text>,
  details: ClosingForm,
) {
  var visit = access.as_holder(db, tx.user_id, trip_id)
  visit.check_is_open()
  if not visit.trip.book.waiting.is_empty() {
    reason = "The purse can't be closed while an exchange is waiting."
    waiting = visit.trip.book.waiting.values()
    fail calls.invalid(refusals.with_waiting_cash(reason, visit.trip, waiting))
  }

  seen.check_unchanged(
    visit.trip.book.fingerprint(),
    "The exchanges, the purchases or how many people someone counts as have changed since you saw these figures. Check them again.",
  )
  closing = checked(visit.trip, details, tx.now)
  spec was = visit.trip
  visit.trip.book.close(closing)
  proof trip_rules.hard_rules_hold(was, visit.trip, tx.user_id)
  db.save_trip(trip_id, visit.trip)
}

export mutation reopen(edit db: State, edit tx: Tx, trip_id: Text, seen: Seen<Closing>) {
  var trip = access.as_holder(db, tx.user_id, trip_id).trip
  saved = trip.book.closing else fail calls.invalid("The purse is already open.")
  seen.check_unchanged(saved)
  trip.book.closing = none
  db.save_trip(trip_id, trip)
}

fn checked(trip: Trip, details: ClosingForm, now: Moment) -> Closing {
  dates.check(details.date, now)
  if trip.book.last_date() is some(last) and details.date < last {
    day = zone.format("%b %-d", last.start_of_day())
    fail calls.invalid("It can't be before the last exchange or purchase, on {day}.", field: "date")
  }

  closing = details.to_closing(trip.home, trip.foreign)
  if not closing.names_only_first(trip.travelers.size) {
    fail calls.invalid("Only people on this trip can be named in a closing.")
  }

  priced = ledger.price_saved(trip.book)
  _ = leftovers.price(closing, priced) catch excess {
    (over, left) = (
      amounts.with_code(excess.cash, trip.foreign),
      amounts.with_code(priced.cash_left(), trip.foreign),
    )
    fail calls.invalid("That's {over} too much. The purse only has {left}.")
  }

  closing
}
