// Who is on a trip.
import calls { Edit }
import server/backend { Tx, User }
import ../share/book { Headcount, TravelerId }
import ../share/currencies { Currency }
import ./access
import ./names
import ./saved_trip { Traveler, Trip }
import ./state { State }
import ./trip_rules

pub type PersonName = saved_trip.PersonName

const max_travelers = 30

// All that a trip's link shows of it.
pub data Invitation {
  trip_name: Text,
  holder_name: Text,
  home: Currency,
  foreign: Currency,
  free_names: List<Text>,
  my_name: Text?,  // This is none unless they're on the trip, or have been.
}

export query invitation(user: User, db: State, trip_id: Text, code: Text) -> Invitation {
  trip = access.by_invitation(db, trip_id, code)
  Invitation {
    trip_name: trip.name,
    holder_name: trip.holder_name(),
    home: trip.home,
    foreign: trip.foreign,
    free_names: trip.travelers
      .filter(it => it.account is none and not it.has_left)
      .map(it => Text(it.name)),
    my_name: trip.travelers.first_where(it => it.account == user.id).map(it => Text(it.name)),
  }
}

// Someone who has been on the trip comes back as who they were, whatever name they give.
export mutation join(edit db: State, edit tx: Tx, trip_id: Text, code: Text, name: PersonName) {
  var trip = access.by_invitation(db, trip_id, code)
  me = trip.travelers.find_where(it => it.account == tx.user_id)
    else find_or_add(edit trip.travelers, name)
  if trip.travelers[me].account is none and trip.book.has_cash_from(me) {
    panic("whoever puts cash in keeps their account")
  }

  trip.travelers[me].account = tx.user_id
  trip.travelers[me].has_left = false
  db.save_trip(trip_id, trip)
}

// Lets someone share purchases before they have an account, or without ever having one. It also
// brings back such a traveler who was removed.
export mutation add(edit db: State, edit tx: Tx, trip_id: Text, name: PersonName) {
  var trip = access.as_holder(db, tx.user_id, trip_id).trip
  if with_name(trip.travelers, name) is some(id) {
    if trip.travelers[id].account is not none or not trip.travelers[id].has_left {
      fail name_is_taken(name)
    }

    trip.travelers[id].has_left = false
  } else {
    add_new(edit trip.travelers, name)
  }

  db.save_trip(trip_id, trip)
}

export mutation hand_over_purse(edit db: State, edit tx: Tx, trip_id: Text, to: TravelerId) {
  var trip = access.as_holder(db, tx.user_id, trip_id).trip
  if not trip.can_sign_in(to) {
    fail calls.invalid(
      "The purse can only go to someone who has joined the trip and is still on it."
    )
  }

  trip.holder = to
  db.save_trip(trip_id, trip)
}

// This goes for the purchases that are already entered too.
export mutation set_headcount(
  edit db: State,
  edit tx: Tx,
  trip_id: Text,
  traveler: TravelerId,
  change: Edit<Headcount>,
) -> Headcount {
  var visit = access.as_holder(db, tx.user_id, trip_id)
  check_is_listed(visit.trip, traveler)
  saved = visit.trip.book.headcounts.get(traveler)
  headcount = change.over(saved)
  if headcount == saved { return saved }
  visit.check_is_open(advice: "Reopen it from Settle up first.")
  visit.trip.book.headcounts.set(traveler, headcount)
  db.save_trip(trip_id, visit.trip)
  headcount
}

// Their entries and their balance stay. The link is replaced, or they could come straight back.
export mutation remove(edit db: State, edit tx: Tx, trip_id: Text, traveler: TravelerId) {
  var trip = access.to_remove(db, tx.user_id, trip_id, traveler).trip
  check_can_go(trip, traveler)
  spec was = trip
  trip.travelers[traveler].has_left = true
  trip.invite_code = tx.new_id()
  proof trip_rules.hard_rules_hold(was, trip, tx.user_id)
  db.save_trip(trip_id, trip)
}

// Puts out someone who joined under the wrong name, and leaves that for the right person.
export mutation free_name(edit db: State, edit tx: Tx, trip_id: Text, traveler: TravelerId) {
  var trip = access.as_holder(db, tx.user_id, trip_id).trip
  check_can_go(trip, traveler)
  if trip.book.has_cash_from(traveler) {
    fail calls.invalid("They've put cash in the purse, so nobody else can take their name.")
  }

  spec was = trip
  trip.travelers[traveler].account = none
  trip.travelers[traveler].has_left = false
  trip.invite_code = tx.new_id()
  proof trip_rules.hard_rules_hold(was, trip, tx.user_id)
  db.save_trip(trip_id, trip)
}

fn check_is_listed(trip: Trip, traveler: TravelerId) {
  if traveler >= trip.travelers.size { fail calls.not_found("They aren't on this trip.") }
}

fn check_can_go(trip: Trip, traveler: TravelerId) {
  check_is_listed(trip, traveler)
  if traveler == trip.holder { fail calls.invalid("Hand the purse to someone else first.") }
}

// Returns a traveler who has this name, and is waiting to be taken.
fn find_or_add(edit travelers: List<Traveler>, name: PersonName) -> TravelerId {
  claim if succeeds {
    result < travelers.size and travelers[result].account is none and not travelers[result].has_left
  }

  claim if succeeds {
    travelers.size == max(old travelers.size, result + 1) and result <= old travelers.size
  }

  claim every id, traveler in old travelers { travelers[id] == traveler }

  if with_name(travelers, name) is some(id) {
    if travelers[id].account is not none { fail name_is_taken(name) }
    if travelers[id].has_left { fail name_was_removed(name) }
    return id
  }

  add_new(edit travelers, name)
  travelers.size - 1
}

fn add_new(edit travelers: List<Traveler>, name: PersonName) {
  claim travelers == if succeeds { old travelers + [Traveler { name }] } else { old travelers }

  names.check_legible(name)
  if travelers.size >= max_travelers {
    fail calls.invalid("A trip can't have more than {max_travelers} travelers.")
  }

  travelers.push(Traveler { name })
}

// An exact match comes first, since an older trip may have two names with the same key.
fn with_name(travelers: [Traveler], name: Str) -> TravelerId? {
  travelers.find_where(it => it.name == name)
    else travelers.find_where(it => names.key(it.name) == names.key(name))
}

fn name_is_taken(name: Str) -> calls.CallError {
  calls.invalid("This trip already has someone called {name}. Add an initial.", field: "name")
}

fn name_was_removed(name: Str) -> calls.CallError {
  calls.invalid(
    "{name} was taken off this trip. If that's you, ask the purse holder to add your name again. If not, add an initial.",
    field: "name",
  )
}
