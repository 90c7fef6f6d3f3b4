// Putting cash in the purse. Any but the holder's waits until the holder accepts it.
import calls { Edit, Seen }
import server/backend { Tx }
import ../share/book { EntryId, Exchange }
import ../share/forms { ExchangeForm }
import ./access { Visit }
import ./dates
import ./state { State }
import ./trip_rules

const max_exchanges = 300

export mutation record(
  edit db: State,
  edit tx: Tx,
  trip_id: Text,
  details: ExchangeForm,
) -> EntryId {
  var visit = access.visit(db, tx.user_id, trip_id)
  visit.check_is_open()
  exchange = checked(visit, details, tx.now)
  if visit.trip.book.exchanges.size + visit.trip.book.waiting.size >= max_exchanges {
    fail calls.invalid("This trip has no room for more exchanges. Carry on in a new one.")
  }

  spec was = visit.trip
  id = visit.trip.book.new_id()
  enter(edit visit, id, exchange)
  proof trip_rules.hard_rules_hold(was, visit.trip, tx.user_id)
  db.save_trip(trip_id, visit.trip)
  id
}

export mutation correct(
  edit db: State,
  edit tx: Tx,
  trip_id: Text,
  id: EntryId,
  change: Edit<ExchangeForm>,
) -> ExchangeForm {
  var visit = access.visit(db, tx.user_id, trip_id)
  visit.check_is_open()
  saved = visit.exchange_to_correct(id)
  (home, foreign) = (visit.trip.home, visit.trip.foreign)
  exchange = checked(visit, change.over(ExchangeForm(saved, home, foreign)), tx.now)
  if exchange == saved { return ExchangeForm(saved, home, foreign) }
  spec was = visit.trip
  enter(edit visit, id, exchange)
  proof trip_rules.hard_rules_hold(was, visit.trip, tx.user_id)
  db.save_trip(trip_id, visit.trip)
  ExchangeForm(exchange, home, foreign)
}

export mutation remove(
  edit db: State,
  edit tx: Tx,
  trip_id: Text,
  id: EntryId,
  seen: Seen<Exchange>,
) {
  var visit = access.visit(db, tx.user_id, trip_id)
  visit.check_is_open()
  saved = visit.exchange_to_correct(id)
  seen.check_unchanged(saved)
  spec was = visit.trip
  visit.trip.book.remove_exchange(id)
  proof trip_rules.hard_rules_hold(was, visit.trip, tx.user_id)
  db.save_trip(trip_id, visit.trip)
}

// It keeps its id, and so its place among the exchanges of its day.
export mutation accept(
  edit db: State,
  edit tx: Tx,
  trip_id: Text,
  id: EntryId,
  seen: Seen<Exchange>,
) {
  var visit = access.as_holder(db, tx.user_id, trip_id)
  visit.check_is_open()
  saved = visit.exchange_to_decide_on(id)
  seen.check_unchanged(saved)
  spec was = visit.trip
  visit.trip.book.put_exchange(id, saved)
  proof trip_rules.hard_rules_hold(was, visit.trip, tx.user_id)
  db.save_trip(trip_id, visit.trip)
}

export mutation turn_down(
  edit db: State,
  edit tx: Tx,
  trip_id: Text,
  id: EntryId,
  seen: Seen<Exchange>,
) {
  var visit = access.as_holder(db, tx.user_id, trip_id)
  visit.check_is_open()
  seen.check_unchanged(visit.exchange_to_decide_on(id))
  visit.trip.book.remove_exchange(id)
  db.save_trip(trip_id, visit.trip)
}

// One that's waiting goes on waiting, even if its contributor has since been handed the purse.
fn enter(edit visit: Visit, id: EntryId, exchange: Exchange) {
  if visit.is_holder() and not visit.trip.book.waiting.has(id) {
    visit.trip.book.put_exchange(id, exchange)
  } else {
    visit.trip.book.put_waiting(id, exchange)
  }
}

fn checked(visit: Visit, details: ExchangeForm, now: Moment) -> Exchange {
  claim if succeeds { result.contributor == visit.me }

  dates.check(details.date, now)
  details.to_exchange(visit.me, visit.trip.home, visit.trip.foreign)
}
