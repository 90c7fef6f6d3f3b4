// Settling up at home. No money moves through the app, which only keeps the score.
import calls
import server/backend { Tx }
import ../share/book { Book, EntryId, Repayment }
import ../share/forms { RepaymentForm }
import ./access
import ./dates
import ./saved_trip { Trip }
import ./state { State }
import ./trip_rules

const max_repayments = 300

// `first_unseen` is the book's `next_id` as it was when the form was opened.
export mutation record(
  edit db: State,
  edit tx: Tx,
  trip_id: Text,
  first_unseen: EntryId,
  details: RepaymentForm,
) -> EntryId {
  var visit = access.visit(db, tx.user_id, trip_id)
  repayment = checked(visit.trip, details, tx.now)
  visit.check_is_party_to(repayment)
  check_not_repeated(visit.trip.book, repayment, first_unseen)
  if visit.trip.book.repayments.size >= max_repayments {
    fail calls.invalid("This trip has no room for more repayments.")
  }

  spec was = visit.trip
  id = visit.trip.book.new_id()
  visit.trip.book.repayments[id] = repayment
  proof trip_rules.hard_rules_hold(was, visit.trip, tx.user_id)
  db.save_trip(trip_id, visit.trip)
  id
}

// A repayment can't be edited, so its id says all that the caller has seen.
export mutation remove(edit db: State, edit tx: Tx, trip_id: Text, id: EntryId) {
  var visit = access.visit(db, tx.user_id, trip_id)
  saved =
    visit.trip.book.repayments.get(id) else fail calls.not_found("That repayment has been removed.")
  visit.check_is_party_to(saved)
  visit.trip.book.repayments.swap_remove(id)
  db.save_trip(trip_id, visit.trip)
}

fn checked(trip: Trip, details: RepaymentForm, now: Moment) -> Repayment {
  RepaymentForm { payer, payee, date, amount } = details
  dates.check(date, now)
  if payer == payee or max(payer, payee) >= trip.travelers.size {
    fail calls.invalid("Choose two different people from this trip.", field: "payee")
  }

  Repayment { payer, payee, date, amount: forms.amount(amount, trip.home, "amount") }
}

// When one person pays another, both tend to reach for their phones.
fn check_not_repeated(entries: Book, repayment: Repayment, first_unseen: EntryId) {
  for id, other in entries.repayments {
    if id >= first_unseen and other.payer == repayment.payer and other.payee == repayment.payee {
      fail calls.invalid(
        "A repayment between these two has just been recorded. Close this, and check the list."
      )
    }
  }
}
