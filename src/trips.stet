// Starting a trip, and reading one.
import calls
import server/backend { Tx, User }
import server/private_rows { Private }
import ../share/currencies { Currency }
import ./access { Visit }
import ./saved_trip { Traveler, Trip }
import ./state { State }

pub type TripName = saved_trip.TripName

const max_trips = 100

// A trip as one of its travelers is shown it.
pub data TripView { key id: Text, name: TripName, home: Currency, foreign: Currency }

fn view_of(visit: Visit) -> TripView {
  trip = visit.trip
  TripView { id: visit.trip_id, name: trip.name, home: trip.home, foreign: trip.foreign }
}

export query mine(user: User, db: State) -> List<TripView> {
  access.visits(db, user.id).map(view_of)
}

// Returns the new trip's id. Whoever starts it holds the purse.
export mutation start(
  edit db: State,
  edit tx: Tx,
  name: TripName,
  home_code: Text,
  foreign_code: Text,
) -> Text {
  (home, foreign) = (currency(home_code, "home_code"), currency(foreign_code, "foreign_code"))
  if home == foreign {
    fail calls.invalid("Choose a currency other than your home one.", field: "foreign_code")
  }

  if db.trips.count_by(it => it.account, tx.user_id) >= max_trips {
    fail calls.invalid("You're already on {max_trips} trips. Leave one before you start another.")
  }

  my_name = db.names.get(tx.user_id) else panic("joining saves a name")
  travelers: List<Traveler> = [Traveler { name: my_name, account: tx.user_id }]
  id = tx.new_id()
  db.trips.insert(id, Private(id, Trip { name, home, foreign, travelers }))
  id
}

fn currency(code: Str, field: Str) -> Currency {
  currencies.with_code(code)
    else fail calls.invalid("Choose a currency from the list.", field: field)
}
