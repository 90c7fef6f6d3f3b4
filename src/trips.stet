// Starting a trip, and reading one.
import calls { Edit }
import server/backend { Tx, User }
import server/private_rows { Private }
import ../share/book { Book, EntryId, TravelerId }
import ../share/currencies { Currency }
import ./access { Visit }
import ./saved_trip { Traveler, Trip }
import ./state { State }

pub type TripName = saved_trip.TripName

const max_trips = 100

pub data TravelerView { key id: TravelerId, name: Text, has_account: Bool, has_left: Bool }

// A trip as one of its travelers is shown it. The page works out the prices from its book.
pub data TripView {
  key id: Text,
  name: TripName,
  home: Currency,
  foreign: Currency,
  travelers: List<TravelerView>,
  invite_code: Text,
  holder: TravelerId,
  book: Book,
  me: TravelerId,
  is_holder: Bool,
  changeable: List<EntryId>,   // The exchanges that they may correct or remove.
  acts_for: List<TravelerId>,  // Those whose repayments they may record or remove.
}

fn view_of(visit: Visit) -> TripView {
  Trip { name, home, foreign, travelers, invite_code, holder, book: entries } = visit.trip
  everyone = List.filled_by(travelers.size, id => traveler_view(id, travelers[id]))
  TripView {
    id: visit.trip_id,
    name,
    home,
    foreign,
    travelers: everyone,
    invite_code,
    holder,
    book: entries,
    me: visit.me,
    is_holder: visit.is_holder(),
    changeable: entries.all_exchanges().keys().filter(id => visit.may_correct(id)),
    acts_for: everyone.map(it => it.id).filter(id => visit.acts_for(id)),
  }
}

fn traveler_view(id: TravelerId, traveler: Traveler) -> TravelerView {
  Traveler { name, account, has_left } = traveler
  TravelerView { id, name, has_account: account is not none, has_left }
}

export query one(user: User, db: State, trip_id: Text) -> TripView {
  view_of(access.visit(db, user.id, trip_id))
}

export query mine(user: User, db: State) -> List<TripView> {
  access.visits(db, user.id).map(view_of)
}

// Returns the new trip's id. Whoever starts it holds the purse.
export mutation start(
  edit db: State,
  edit tx: Tx,
  name: TripName,
  home_code: Text,
  foreign_code: Text,
) -> Text {
  (home, foreign) = (currency(home_code, "home_code"), currency(foreign_code, "foreign_code"))
  if home == foreign {
    fail calls.invalid("Choose a currency other than your home one.", field: "foreign_code")
  }

  if db.trips.count_by(it => it.account, tx.user_id) >= max_trips {
    fail calls.invalid("You're already on {max_trips} trips. Leave one before you start another.")
  }

  my_name = db.names.get(tx.user_id) else panic("joining saves a name")
  travelers: List<Traveler> = [Traveler { name: my_name, account: tx.user_id }]
  id = tx.new_id()
  trip = Trip { name, home, foreign, travelers, invite_code: tx.new_id() }
  db.trips.insert(id, Private(id, trip))
  id
}

export mutation rename(
  edit db: State,
  edit tx: Tx,
  trip_id: Text,
  name: Edit<TripName>,
) -> TripName {
  var trip = access.as_holder(db, tx.user_id, trip_id).trip
  trip.name = name.over(trip.name)
  db.save_trip(trip_id, trip)
  trip.name
}

// This isn't in a TripView, since it may take a walk through the whole history.
export query may_delete(user: User, db: State, trip_id: Text) -> Bool {
  access.may_delete(db, user.id, trip_id)
}

// This is for a false start, such as the wrong currency.
export mutation delete(edit db: State, edit tx: Tx, trip_id: Text) {
  if access.as_holder(db, tx.user_id, trip_id).trip.book.is_closed() {
    fail calls.invalid("This trip can't be deleted while its purse is closed.")
  }

  if not access.may_delete(db, tx.user_id, trip_id) {
    fail calls.invalid(
      "This trip has purchases, or has had a repayment or someone else's exchange, so it can't be deleted."
    )
  }

  db.delete_trip(trip_id)
}

fn currency(code: Str, field: Str) -> Currency {
  currencies.with_code(code)
    else fail calls.invalid("Choose a currency from the list.", field: field)
}
