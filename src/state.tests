// These tests break each rule in `State.rules` on purpose. The mutations never do, so nothing else
// would notice if a rule were weakened or removed.
import ../share/currencies { Currency }
import ./saved_trip { Traveler }

// Ann holds the purse, and travels with Bo.
fn sample_trip() -> Trip {
  Trip {
    name: "Japan",
    home: Currency { code: "USD", name: "US dollar", decimals: 2 },
    foreign: Currency { code: "JPY", name: "Japanese yen", decimals: 0 },
    invite_code: "secret",
    travelers: [Traveler { name: "Ann", account: "ann" }, Traveler { name: "Bo", account: "bo" }],
  }
}

// Returns the name of the rule that `caller` would break by this edit, or "" if there's none.
fn broken_by(caller: Str, make_edit: fn(edit State)) -> Text {
  var before = State {}
  before.trips.insert("japan", Private("japan", sample_trip()))
  var after = copy before, tx = saved_state.fake_tx(caller, Moment.epoch())
  make_edit(edit after)
  saved_state.run_rules(before, after, edit tx)
  if tx.broken_rule is some(rule) { "{rule.text()}" } else { "" }
}

fn broken_in_trip(caller: Str, make_edit: fn(edit Trip)) -> Text {
  var trip = sample_trip()
  make_edit(edit trip)
  broken_by(caller, db => db.trips.put("japan", Private("japan", trip)))
}

test "nobody sets the name of someone else's account" {
  expect broken_by("ann", db => db.names.put("ann", "Ann")) == ""
  expect broken_by("bo", db => db.names.put("ann", "Ann")).contains("someone else's account")
}

test "only its travelers change a trip" {
  expect broken_in_trip("ann", trip => { trip.name = "Tokyo" }) == ""
  expect broken_in_trip("mal", trip => { trip.name = "Tokyo" }).contains("only its travelers")
}
