// Words that more than one kind of refusal uses.
import ../share/amounts
import ../share/book { Exchange }
import ./saved_trip { Trip }

// Gives the holder the reason, and then names any exchanges that they could accept.
pub fn with_waiting_cash(reason: Str, trip: Trip, waiting: [Exchange]) -> Text {
  if waiting.is_empty() { return reason }
  named = waiting
    .sorted_by(it => it.date)
    .map(it => "{trip.travelers[it.contributor].name}'s {amounts.with_code(it.cash, trip.foreign)}")

  "{reason} Waiting for you to accept: {named.join(", ")}."
}
