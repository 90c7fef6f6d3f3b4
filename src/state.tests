// These tests break each rule in `State.rules` on purpose. The mutations never do, so nothing else
// would notice if a rule were weakened or removed.
import ../share/book { Book, Closing, Exchange, Purchase, Repayment, TravelerId }
import ../share/currencies { Currency }
import ../share/purse { march }
import ./saved_trip { Traveler }

fn exchange(contributor: TravelerId, day: Int) -> Exchange {
  Exchange { contributor, date: march(day), cash: 1_000, cost: 7_00 }
}

fn purchase(day: Int, cash: Int) -> Purchase {
  Purchase { description: "Tea", category: :food, date: march(day), cash, sharers: [0, 1] }
}

// Ann holds the purse. Bo has two exchanges in it, and some of the first is spent. A third of his
// is waiting. He has repaid Cy.
fn sample_trip() -> Trip {
  Trip {
    name: "Japan",
    home: Currency { code: "USD", name: "US dollar", decimals: 2 },
    foreign: Currency { code: "JPY", name: "Japanese yen", decimals: 0 },
    book: Book {
      exchanges: Map.of_pairs([(1, exchange(1, 2)), (2, exchange(1, 4))]),
      purchases: Map.of_pairs([(3, purchase(3, 600))]),
      repayments: Map.of_pairs([(4, Repayment { payer: 1, payee: 2, date: march(5), amount: 50 })]),
      waiting: Map.of_pairs([(5, exchange(1, 5))]),
      next_id: 6,
    },
    invite_code: "secret",
    travelers: [
      Traveler { name: "Ann", account: "ann" },
      Traveler { name: "Bo", account: "bo" },
      Traveler { name: "Cy", account: "cy" },
    ],
  }
}

// Returns the name of the first rule that `caller` would break by this edit, or "" if there's none.
fn broken_by(
  caller: Str,
  make_edit: fn(edit State),
  from: Trip = sample_trip(),
  deed: events.Deed = :joined,
) -> Text {
  var before = State {}
  before.trips.insert("japan", Private("japan", from))
  before.history.insert(("japan", "1"), Private("japan", Event {
    at: Moment.epoch(),
    who: 1,
    deed,
  }))

  var after = copy before, tx = saved_state.fake_tx(caller, Moment.epoch())
  make_edit(edit after)
  saved_state.run_rules(before, after, edit tx)
  broken_rule(tx)
}

fn broken_rule(tx: saved_state.Tx) -> Text {
  if tx.broken_rule is some(rule) { "{rule.text()}" } else { "" }
}

fn broken_in_trip(caller: Str, make_edit: fn(edit Trip), from: Trip = sample_trip()) -> Text {
  var trip = copy from
  make_edit(edit trip)
  broken_by(caller, db => db.trips.put("japan", Private("japan", trip)), from: from)
}

// ## Accounts' names, and the history

test "nobody sets the name of someone else's account" {
  expect broken_by("ann", db => db.names.put("ann", "Ann")) == ""
  expect broken_by("bo", db => db.names.put("ann", "Ann")).contains("someone else's account")
}

test "a trip's history is never edited" {
  expect broken_by("ann", db => db.history.remove(("japan", "1"))).contains("history")
  as_ann = Private("japan", Event { at: Moment.epoch(), who: 0, deed: :joined })
  expect broken_by("ann", db => db.history.put(("japan", "1"), as_ann)).contains("history")
}

test "nobody adds a made-up event to a history" {
  made_up = Event { at: Moment.epoch(), who: 1, deed: :removed(:exchange(exchange(1, 4))) }
  (caller, trip_id) = (each("mal", "ann", "bo"), each("japan", "nowhere"))
  expect broken_by(caller, db => db.history.insert((trip_id, "2"), Private(trip_id, made_up)))
    .contains("writes in the history")
}

test "a change is told even if another kind of entry has its id" {
  var changed = sample_trip()
  changed.book.exchanges[4] = exchange(1, 9)
  expect events.between(sample_trip(), changed, "bo", Moment.epoch()) == [
    Event { at: Moment.epoch(), who: 1, deed: :added(:exchange(exchange(1, 9))), account: "bo" },
  ]
}

// ## Trips

fn new_trip() -> Trip {
  Trip { ..sample_trip(), book: Book {}, travelers: [Traveler { name: "Ann", account: "ann" }] }
}

test "only its holder starts or deletes a trip, with no money in it but their own cash" {
  with_money = Trip { ..new_trip(), book: sample_trip().book }
  expect broken_by("ann", db => db.save_trip("new", new_trip())) == ""
  expect broken_by("bo", db => db.save_trip("new", new_trip())).contains("starts or deletes")
  expect broken_by("ann", db => db.save_trip("new", with_money)).contains("starts or deletes")
  expect broken_by("ann", db => db.trips.remove("japan")).contains("starts or deletes")
}

test "a trip isn't deleted with any entry but the holder's own exchanges" {
  var from = Trip { ..sample_trip(), book: Book { exchanges: Map.of_pairs([(1, exchange(0, 1))]) } }
  expect broken_by("ann", db => db.delete_trip("japan"), from: from) == ""
  expect broken_by("bo", db => db.delete_trip("japan"), from: from).contains("starts or deletes")
  match each(0, 1, 2, 3) {
    0 => from.book.exchanges[2] = exchange(1, 1)
    1 => from.book.waiting[2] = exchange(1, 1)
    2 => from.book.purchases[2] = purchase(1, 1)
    else => from.book.repayments = sample_trip().book.repayments
  }

  expect broken_by("ann", db => db.delete_trip("japan"), from: from).contains("starts or deletes")
}

test "no trip is started or deleted with its purse closed" {
  closed = Trip { ..new_trip(), book: Book { closing: Closing { date: march(4), sharers: [0] } } }
  expect broken_by("ann", db => db.save_trip("new", closed)).contains("starts or deletes")
  expect broken_by("ann", db => db.delete_trip("japan"), from: closed).contains("starts or deletes")
}

fn deleting_after(entry: events.Entry) -> Text {
  broken_by("ann", db => db.delete_trip("japan"), from: new_trip(), deed: :added(entry))
}

test "no trip is deleted that has had a repayment or another's exchange" {
  advance = Repayment { payer: 1, payee: 0, date: march(1), amount: 200_00 }
  expect deleting_after(each(:exchange(exchange(0, 1)), :purchase(purchase(1, 1)))) == ""
  expect deleting_after(each(:exchange(exchange(1, 1)), :repayment(advance))).contains("has had")
}

test "a new trip has no account but its holder's, and nothing locked" {
  var trip = new_trip()
  trip.travelers.push(Traveler { name: "Bo" })
  expect broken_by("ann", db => db.save_trip("new", trip)) == ""
  match each(0, 1, 2) {
    0 => trip.travelers[1].account = "bo"
    1 => trip.travelers[1].account = "ann"
    else => _ = trip.book.recorded_locks.add(1)
  }

  expect broken_by("ann", db => db.save_trip("new", trip)).contains("a new trip")
}

test "a trip's currencies never change" {
  expect broken_in_trip("ann", trip => { trip.home.code = "CAD" }).contains("currencies")
  expect broken_in_trip("ann", trip => { trip.foreign.decimals = 2 }).contains("currencies")
}

// ## Travelers

test "only its travelers change a trip" {
  expect broken_in_trip("ann", trip => { trip.name = "Tokyo" }) == ""
  expect broken_in_trip("mal", trip => { trip.name = "Tokyo" }).contains("only its travelers")
}

// Cy has left, and Di has only been added by name.
fn with_free_places() -> Trip {
  var trip = sample_trip()
  trip.travelers[2].has_left = true
  trip.travelers.push(Traveler { name: "Di" })
  trip
}

fn take_bo_off(edit trip: Trip, new_code: Str = "new") {
  trip.travelers[1].has_left = true
  trip.invite_code = new_code
}

test "only the holder changes another traveler's place" {
  var changed = Trip { ..sample_trip(), invite_code: "new" }
  match each(0, 1, 2, 3) {
    0 => changed.travelers[2].has_left = true
    1 => changed.travelers[2].account = none
    2 => changed.travelers[2].name = "Di"
    else => changed.travelers.push(Traveler { name: "Di" })
  }

  expect broken_by("ann", db => db.save_trip("japan", changed)) == ""
  expect broken_by("bo", db => db.save_trip("japan", changed)).contains("another traveler's place")
}

test "nobody takes the place of a holder who has put no cash in" {
  thief = each("cy", "mal")
  expect broken_in_trip(thief, trip => { trip.travelers[0].account = thief })
    .contains("another traveler's place")
  expect broken_in_trip("cy", trip => trip.travelers.swap(0, 2))
    .contains("another traveler's place")
}

test "nobody takes a name that the holder has removed" {
  var from = with_free_places()
  from.travelers[3].has_left = true
  taken = Traveler { name: "Di", account: "di" }
  expect broken_in_trip("di", trip => { trip.travelers[3] = taken }, from: from)
    .contains("another traveler's place")
}

test "nobody takes the place of someone who has put cash in" {
  expect broken_in_trip("ann", trip => take_bo_off(edit trip)) == ""
  expect broken_in_trip("ann", trip => { trip.travelers[1].account = "mal" }).contains("the place")

  var from = sample_trip()
  from.book.waiting[9] = exchange(2, 9)
  expect broken_in_trip("ann", trip => { trip.travelers[2].account = "mal" }, from: from)
    .contains("the place")
}

test "people only join a trip by themselves" {
  (from, newcomer) = (with_free_places(), each("cy", "di", "ed"))
  var changed = copy from
  match newcomer {
    "cy" => changed.travelers[2].has_left = false
    "di" => changed.travelers[3].account = "di"
    else => changed.travelers.push(Traveler { name: "Ed", account: "ed" })
  }

  expect broken_by(newcomer, db => db.save_trip("japan", changed), from: from) == ""
  expect broken_by("ann", db => db.save_trip("japan", changed), from: from)
    .contains("by themselves")
}

test "nobody takes a second place on a trip, even after leaving" {
  (from, who) = (with_free_places(), each("ann", "bo", "cy"))
  expect broken_in_trip(who, trip => { trip.travelers[3].account = who }, from: from)
    .contains("second place")
}

test "a trip's list of travelers only grows" {
  expect broken_in_trip(
    each("ann", "bo"),
    trip => trip.travelers.truncate(3),
    from: with_free_places(),
  ).contains("only grows")
}

// ## Purchases, and what else the holder decides

test "no purchase exceeds the cash in the purse on its date" {
  expect broken_in_trip("ann", trip => { trip.book.purchases[9] = purchase(3, 400) }) == ""
  expect broken_in_trip("ann", trip => { trip.book.purchases[9] = purchase(4, 1_400) }) == ""
  too_much = each(purchase(1, 1), purchase(2, 401), purchase(3, 401), purchase(4, 1_401))
  expect broken_in_trip("ann", trip => { trip.book.purchases[9] = too_much }).contains("exceeds")
}

test "only the holder changes the purchases, the name or the holder" {
  expect broken_in_trip("bo", trip => { trip.name = "Tokyo" }).contains("only the holder")
  expect broken_in_trip("ann", trip => { trip.holder = 1 }) == ""
  expect broken_in_trip("ann", trip => trip.book.remove_purchase(3)) == ""
  expect broken_in_trip("bo", trip => { trip.holder = 1 }).contains("only the holder")
  expect broken_in_trip("bo", trip => trip.book.purchases.clear()).contains("only the holder")
}

// ## Exchanges

// Bo can then change his exchanges with nobody's leave.
fn held_by_bo() -> Trip { Trip { ..sample_trip(), holder: 1 } }

test "only the holder lets cash into the purse" {
  rule = "lets cash into the purse"
  expect broken_in_trip("bo", trip => trip.book.put_exchange(9, exchange(1, 9))).contains(rule)
  expect broken_in_trip("bo", trip => { trip.book.exchanges[2].cost = 9_00 }).contains(rule)
  expect broken_in_trip("ann", trip => trip.book.put_exchange(5, exchange(1, 5))) == ""
  expect broken_in_trip(each("bo", "cy"), trip => trip.book.put_exchange(5, exchange(1, 5)))
    .contains(rule)
}

test "nobody records, corrects or removes someone else's exchange" {
  rule = "someone else's exchange"
  expect broken_in_trip("bo", trip => { trip.book.exchanges[2].cost = 9_00 }, from: held_by_bo())
    == ""
  expect broken_in_trip("ann", trip => { trip.book.exchanges[2].cost = 9_00 }).contains(rule)
  expect broken_in_trip("ann", trip => { trip.book.exchanges[2].contributor = 0 }).contains(rule)
  expect broken_in_trip("ann", trip => { trip.book.exchanges[9] = exchange(1, 9) }).contains(rule)
  expect broken_in_trip("ann", trip => { _ = trip.book.exchanges.swap_remove(2) }).contains(rule)
}

test "the holder can accept or turn down what's waiting, but not change it or make it wait" {
  rule = "someone else's exchange"
  expect broken_in_trip(each("ann", "bo"), trip => trip.book.waiting.clear()) == ""
  expect broken_in_trip("bo", trip => { trip.book.waiting[5].cost = 9_00 }) == ""
  expect broken_in_trip("cy", trip => trip.book.waiting.clear()).contains(rule)
  expect broken_in_trip("ann", trip => { trip.book.waiting[5].cost = 9_00 }).contains(rule)
  expect broken_in_trip("ann", trip => { trip.book.waiting[9] = exchange(1, 9) }).contains(rule)
  expect broken_in_trip("ann", trip => trip.book.put_exchange(5, exchange(1, 6))).contains(rule)
  expect broken_in_trip("ann", trip => trip.book.put_waiting(2, exchange(1, 4))).contains(rule)
}

// ## Locks

test "an exchange doesn't change once any of it is spent" {
  expect broken_in_trip("bo", trip => { trip.book.exchanges[1].cost = 9_00 }, from: held_by_bo())
    .contains("is spent")
}

test "no change unlocks a spent exchange" {
  expect broken_in_trip("ann", trip => trip.book.purchases.clear()).contains("unlocks")
  expect broken_in_trip("bo", trip => trip.book.put_exchange(9, exchange(1, 1)), from: held_by_bo())
    == ""
  expect broken_in_trip("bo", trip => {
    trip.book.exchanges[9] = exchange(1, 1)
  }, from: held_by_bo()).contains("unlocks")

  along_with_purchase = broken_in_trip("ann", trip => {
    trip.book.exchanges[8] = exchange(0, 1)
    trip.book.purchases[9] = purchase(3, 1)
  })

  expect along_with_purchase.contains("unlocks")
}

test "an overtaken exchange stays locked for good, whatever happens to the purchases" {
  var late = sample_trip()
  late.book.put_exchange(8, exchange(2, 1))
  expect late.book.recorded_locks == Set.of([1])

  var changed = copy late.book
  match each(0, 1, 2) {
    0 => changed.purchases[9] = purchase(3, 1)
    1 => changed.purchases[3].cash = 1_500  // It's spent again, for now.
    else => changed.remove_purchase(3)
  }

  expect broken_in_trip("ann", trip => { trip.book = changed }, from: late) == ""
  changed.recorded_locks.swap_remove(1)
  expect broken_in_trip("ann", trip => { trip.book = changed }, from: late).contains("for good")
}

test "an exchange is only locked by being spent" {
  id = each(2, 5, 9)
  expect broken_in_trip("ann", trip => { _ = trip.book.recorded_locks.add(1) }) == ""
  expect broken_in_trip("ann", trip => { _ = trip.book.recorded_locks.add(id) })
    .contains("only locked")
}

test "closing locks every exchange, and nothing else" {
  var changed = closed_trip()
  changed.book.recorded_locks.add(9)
  expect broken_by("ann", db => db.save_trip("japan", changed), from: ready_to_close())
    .contains("only locked")
  expect broken_in_trip("ann", trip => { trip.book.closing = closing() }, from: ready_to_close())
    .contains("locks every")
}

// ## Closing the purse

// The purse has 1,400 left.
fn closing() -> Closing {
  Closing { date: march(4), taken: [400, 1_000], sharers: [0] }
}

fn ready_to_close() -> Trip {
  var trip = sample_trip()
  trip.book.waiting.clear()
  trip
}

fn closed_trip() -> Trip {
  var trip = ready_to_close()
  trip.book.close(closing())
  trip
}

fn broken_by_closing(caller: Str, it: Closing, from: Trip = ready_to_close()) -> Text {
  broken_in_trip(caller, trip => trip.book.close(it), from: from)
}

test "only the holder closes or reopens the purse" {
  expect broken_by_closing("ann", closing()) == ""
  expect broken_by_closing("bo", closing()).contains("closes or reopens")
  expect broken_in_trip("ann", trip => { trip.book.closing = none }, from: closed_trip()) == ""
  expect broken_in_trip("bo", trip => { trip.book.closing = none }, from: closed_trip())
    .contains("closes or reopens")
}

test "a closed purse's exchanges, purchases and closing don't change" {
  var changed = closed_trip()
  expect broken_in_trip("bo", trip => trip.book.repayments.clear(), from: changed) == ""
  match each(0, 1, 2, 3) {
    0 => changed.book.put_exchange(9, exchange(0, 4))
    1 => changed.book.purchases[3].sharers = [0]
    2 => changed.book.waiting[9] = exchange(0, 4)
    else => changed.book.closing = Closing { ..closing(), sharers: [1] }
  }

  expect broken_by("ann", db => db.save_trip("japan", changed), from: closed_trip())
    .contains("a closed purse's")
}

test "nor does a purchase change as the purse is closed or reopened" {
  (from, to) = each(
    (ready_to_close(), closed_trip()),
    (closed_trip(), Trip { ..closed_trip(), book: Book { ..closed_trip().book, closing: none } }),
  )
  var changed = copy to
  changed.book.purchases[3].sharers = [0]
  expect broken_by("ann", db => db.save_trip("japan", changed), from: from)
    .contains("a closed purse's")
}

// ## Headcounts

test "only the holder sets a headcount, and only a traveler's" {
  expect broken_in_trip("ann", trip => trip.book.headcounts.set(1, 2)) == ""
  expect broken_in_trip(each("bo", "cy"), trip => trip.book.headcounts.set(1, 2))
    .contains("only the holder")
  expect broken_in_trip("ann", trip => trip.book.headcounts.set(3, 2)).contains("are travelers")

  var trip = new_trip()
  trip.book.headcounts.set(0, 2)
  expect broken_by("ann", db => db.save_trip("new", trip)).contains("starts or deletes")
}

test "a new headcount changes no exchange, purchase or closing" {
  var changed = ready_to_close()
  changed.book.headcounts.set(1, 2)
  change = each(0, 1, 2)
  match change {
    0 => changed.book.put_exchange(9, exchange(0, 4))
    1 => changed.book.purchases[3].cash = 700
    else => changed.book.close(closing())
  }

  expect broken_by("ann", db => db.save_trip("japan", changed), from: ready_to_close())
    .contains(if change == 2 { "a closed purse's" } else { "a new headcount" })
}

test "no headcount changes while the purse is closed, whether or not it would move a balance" {
  expect broken_in_trip("ann", trip => trip.book.headcounts.set(each(1, 2), 2), from: closed_trip())
    .contains("a closed purse's")
}

// ## Repayments

test "nobody records or removes other people's repayments" {
  expect broken_in_trip(each("bo", "cy"), trip => trip.book.repayments.clear()) == ""
  expect broken_in_trip("ann", trip => trip.book.repayments.clear()).contains("repayments")
  again = Repayment { payer: 1, payee: 2, date: march(6), amount: 50 }
  expect broken_in_trip("ann", trip => { trip.book.repayments[9] = again }).contains("repayments")
}

test "a repayment is never edited, even by one of its sides" {
  expect broken_in_trip(each("bo", "cy"), trip => { trip.book.repayments[4].amount = 1 })
    .contains("never edited")
}

// ## Rules that are checked, but not proved

// A proved rule refuses any change to a cost first, so this runs the unproved ones by themselves.
// The test of the link shows that `State.rules` runs them too.
fn broken_unproved(caller: Str, make_edit: fn(edit Trip)) -> Text {
  var before = State {}, after = State {}, trip = sample_trip()
  before.save_trip("japan", trip)
  make_edit(edit trip)
  after.save_trip("japan", trip)
  var tx = saved_state.fake_tx(caller, Moment.epoch())
  unproved_rules(before, after, edit tx, caller)
  broken_rule(tx)
}

test "only the holder changes what a purchase costs" {
  expect broken_in_trip("ann", trip => trip.book.put_exchange(9, exchange(0, 1))) == ""
  expect broken_in_trip("bo", trip => trip.book.remove_exchange(2)) == ""
  expect broken_unproved("cy", trip => trip.book.put_exchange(9, exchange(2, 1))).contains("costs")
  expect broken_unproved("bo", trip => { trip.book.exchanges[1].cost = 9_00 }).contains("costs")
}

test "a trip's link is replaced when someone goes" {
  caller = each("ann", "bo")
  expect broken_in_trip(caller, trip => take_bo_off(edit trip)) == ""
  expect broken_in_trip(caller, trip => take_bo_off(edit trip, "secret")).contains("link")
}

// ## What `State.invariants` checks of every saved trip

test "a trip is saved under its own id, or its travelers couldn't open it" {
  expect broken_by("ann", db => db.trips.put("japan", Private("peru", sample_trip())))
    .contains("its own id")
}

test "a trip that was saved short isn't accepted" {
  var short = sample_trip()
  short.book.purchases[9] = purchase(1, 1)
  expect broken_in_trip("ann", trip => { trip.name = "Tokyo" }, from: short).contains("exceeds")
}

test "waiting cash isn't in the purse" {
  expect broken_in_trip("ann", trip => { trip.book.exchanges[5] = exchange(1, 5) })
    .contains("waiting cash")
}

test "a closing comes after every entry, is within the purse, and names only travelers" {
  impossible = each(
    Closing { ..closing(), date: march(3) },
    Closing { ..closing(), changed_back: 1, home_money: 1 },
  )
  expect broken_by_closing("ann", impossible).contains("within the purse")
  expect broken_by_closing("ann", closing(), from: sample_trip()).contains("within the purse")
  expect broken_by_closing("ann", Closing { ..closing(), sharers: [3] }).contains("are travelers")
}

test "the holder and everyone in the book are travelers" {
  expect broken_in_trip("ann", trip => { trip.holder = 3 }).contains("are travelers")
  expect broken_in_trip("ann", trip => { trip.holder = 2 }, from: with_free_places())
    .contains("are travelers")
  to_stranger = Repayment { payer: 1, payee: 3, date: march(5), amount: 50 }
  expect broken_in_trip("bo", trip => { trip.book.repayments[9] = to_stranger })
    .contains("are travelers")
  expect broken_in_trip("ann", trip => { trip.book.purchases[3].sharers = [3] })
    .contains("are travelers")
}
