// Putting cash in the purse.
import calls { Edit, Seen }
import server/backend { Tx }
import ../share/book { EntryId, Exchange }
import ../share/forms { ExchangeForm }
import ./access { Visit }
import ./dates
import ./state { State }
import ./trip_rules

const max_exchanges = 300

export mutation record(
  edit db: State,
  edit tx: Tx,
  trip_id: Text,
  details: ExchangeForm,
) -> EntryId {
  var visit = access.visit(db, tx.user_id, trip_id)
  exchange = checked(visit, details, tx.now)
  if visit.trip.book.exchanges.size >= max_exchanges {
    fail calls.invalid("This trip has no room for more exchanges. Carry on in a new one.")
  }

  id = visit.trip.book.new_id()
  visit.trip.book.put_exchange(id, exchange)
  db.save_trip(trip_id, visit.trip)
  id
}

export mutation correct(
  edit db: State,
  edit tx: Tx,
  trip_id: Text,
  id: EntryId,
  change: Edit<ExchangeForm>,
) -> ExchangeForm {
  var visit = access.visit(db, tx.user_id, trip_id)
  saved = visit.exchange_to_correct(id)
  (home, foreign) = (visit.trip.home, visit.trip.foreign)
  exchange = checked(visit, change.over(ExchangeForm(saved, home, foreign)), tx.now)
  spec was = visit.trip
  visit.trip.book.put_exchange(id, exchange)

  // These help to prove State.rules.
  prove trip_rules.respects_holder(was, visit.trip, tx.user_id)
  prove trip_rules.changes_only_own_exchanges(was, visit.trip, tx.user_id)
  prove trip_rules.changes_only_own_repayments(was, visit.trip, tx.user_id)
  prove trip_rules.keeps_overtaken(was, visit.trip)
  db.save_trip(trip_id, visit.trip)
  ExchangeForm(exchange, home, foreign)
}

export mutation remove(
  edit db: State,
  edit tx: Tx,
  trip_id: Text,
  id: EntryId,
  seen: Seen<Exchange>,
) {
  var visit = access.visit(db, tx.user_id, trip_id)
  saved = visit.exchange_to_correct(id)
  seen.check_unchanged(saved)
  visit.trip.book.remove_exchange(id)
  db.save_trip(trip_id, visit.trip)
}

fn checked(visit: Visit, details: ExchangeForm, now: Moment) -> Exchange {
  claim if succeeds { result.contributor == visit.me }

  dates.check(details.date, now)
  details.to_exchange(visit.me, visit.trip.home, visit.trip.foreign)
}
