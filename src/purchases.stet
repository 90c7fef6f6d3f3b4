// Spending from the purse, which only its holder does.
import calls { Edit, Seen }
import zone
import server/backend { Tx }
import ../share/amounts
import ../share/book { EntryId, Purchase }
import ../share/forms { PurchaseForm }
import ../share/ledger { Shortfall }
import ./access
import ./dates
import ./refusals
import ./saved_trip { Trip }
import ./state { State }
import ./trip_rules

const max_purchases = 2_000

export mutation record(
  edit db: State,
  edit tx: Tx,
  trip_id: Text,
  details: PurchaseForm,
) -> EntryId {
  var visit = access.as_holder(db, tx.user_id, trip_id)
  visit.check_is_open()
  purchase = checked(visit.trip, details, tx.now)
  if visit.trip.book.purchases.size >= max_purchases {
    fail calls.invalid("This trip has no room for more purchases. Carry on in a new one.")
  }

  spec was = visit.trip
  id = visit.trip.book.new_id()
  visit.trip.book.put_purchase(id, purchase)
  check_covered(visit.trip, id)
  proof trip_rules.hard_rules_hold(was, visit.trip, tx.user_id)
  db.save_trip(trip_id, visit.trip)
  id
}

export mutation correct(
  edit db: State,
  edit tx: Tx,
  trip_id: Text,
  id: EntryId,
  change: Edit<PurchaseForm>,
) -> PurchaseForm {
  var visit = access.as_holder(db, tx.user_id, trip_id)
  visit.check_is_open()
  saved = find(visit.trip, id)
  purchase = checked(visit.trip, change.over(PurchaseForm(saved, visit.trip.foreign)), tx.now)
  spec was = visit.trip
  visit.trip.book.put_purchase(id, purchase)
  check_covered(visit.trip, id)
  proof trip_rules.hard_rules_hold(was, visit.trip, tx.user_id)
  db.save_trip(trip_id, visit.trip)
  PurchaseForm(purchase, visit.trip.foreign)
}

export mutation remove(
  edit db: State,
  edit tx: Tx,
  trip_id: Text,
  id: EntryId,
  seen: Seen<Purchase>,
) {
  var visit = access.as_holder(db, tx.user_id, trip_id)
  visit.check_is_open()
  saved = find(visit.trip, id)
  seen.check_unchanged(saved)
  visit.trip.book.remove_purchase(id)
  db.save_trip(trip_id, visit.trip)
}

fn find(trip: Trip, id: EntryId) -> Purchase {
  trip.book.purchases.get(id) else fail calls.not_found("That purchase has been removed.")
}

fn checked(trip: Trip, details: PurchaseForm, now: Moment) -> Purchase {
  dates.check(details.date, now)
  if details.sharers.any(sharer => sharer >= trip.travelers.size) {
    fail calls.invalid("Only people on this trip can share a purchase.", field: "sharers")
  }

  details.to_purchase(trip.foreign)
}

fn check_covered(trip: Trip, changed: EntryId) {
  claim succeeds == book.never_short(trip.book.exchanges, trip.book.purchases)

  _ = ledger.price(trip.book) catch short {
    date = trip.book.purchases[changed].date
    waiting = trip.book.waiting.values().filter(it => it.date <= date)
    reason = explain(trip, short, changed)
    fail calls.invalid(refusals.with_waiting_cash(reason, trip, waiting), field: "cash")
  }
}

fn explain(trip: Trip, short: Shortfall, changed: EntryId) -> Text {
  day = zone.format("%b %-d", short.purchase.date.start_of_day())
  if short.id == changed {
    available = amounts.with_code(short.available, trip.foreign)
    return "The purse only had {available} on {day}. Has everyone recorded their exchanges?"
  }

  missing = amounts.with_code(short.purchase.cash - short.available, trip.foreign)
  "That would leave the purse {missing} short for “{short.purchase.description}” on {day}."
}
