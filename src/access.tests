import calls { Edit, Seen }
import server/access_test { Customer }
import server/request_search
import server/scenarios { TestClient, anonymous }
import server/two_worlds
import ../share/book { Closing, EntryId, Exchange }
import ../share/currencies
import ../share/forms { ClosingForm, ExchangeForm, PurchaseForm }
import ./account { joined }
import ./closings
import ./exchanges
import ./group { bought, bring, february, repay, to_japan }
import ./main { play }
import ./purchases
import ./repayments
import ./statements
import ./trips
import ./travelers

// This fails if a user can see or change what's another's. It finds each export by itself.
test "each route keeps users apart" with scenarios {
  set_time_limit(5m)
  access_test.run(play, set_up_users, [
    :shared("/_calls/account/join"),
    :shared("/_calls/reset/*"),
    // A trip's link works for whoever has it.
    :shared_input("/_calls/travelers/invitation /_calls/travelers/join", "code"),
  ])
}

test "no request breaks a rule or panics" (seed: request_search.Seed) with scenarios {
  set_time_limit(5m)
  request_search.run(play, seed, set_up_users)
}

// This plays a scene with the secret and without, and fails if any route answers an outsider
// differently.
test "nobody who is off a trip can tell what it spends, unless it's their cash or their share"
    with scenarios {
  set_time_limit(5m)
  two_worlds.run(play, worlds => {
    (japan, stranger, di) = (to_japan(), joined("Mal"), joined("Di"))
    di.send(Server.travelers.join(japan.id, japan.trip().invite_code, "Di"))
    _ = (japan.exchange(japan.bo, 20, "10000", "80"), japan.exchange(japan.cy, 21, "500", "4"))
    unwanted = japan.record(japan.bo, 21, "1", "9000")
    japan.ann.send(Server.travelers.remove(japan.id, 2))
    japan.ann.send(Server.travelers.free_name(japan.id, 3))
    sake = PurchaseForm { ..bought("Sake", 20, "900"), sharers: [0, 1, 3] }
    outsiders = [japan.cy, di, stranger, anonymous()]
    _ = worlds.secretly(owner: japan.ann, outsiders: outsiders, () => {
      japan.count_as(japan.ann, 1, 7)
      japan.ann.post_call(Server.purchases.record(japan.id, sake))
    })

    for outsider in [japan.cy, di, stranger] {
      guess_at(outsider, japan.id, unwanted + 1, sake)
      guess_at_closing(outsider, japan.id, japan.trip().book.fingerprint())
      counting = Server.travelers.set_headcount(japan.id, 1, Edit.of(7, 2))
      expect outsider.post_call(counting).status() == 404
      turning_down = Server.exchanges.turn_down(japan.id, unwanted, japan.seen(unwanted))
      expect outsider.post_call(turning_down).status() == 404
    }
  })
}

// An exact guess at the purchase is refused just as a wrong one is.
fn guess_at(outsider: TestClient, trip_id: Str, id: EntryId, sake: PurchaseForm) {
  seen = Seen.of(sake.to_purchase(currencies.with_code("JPY") else never))
  expect outsider.post_call(Server.purchases.correct(trip_id, id, Edit.of(sake, sake))).status()
    == 404
  expect outsider.post_call(Server.purchases.remove(trip_id, id, seen)).status() == 404
  expect repay(outsider, trip_id, payer: 0, payee: 2, 21, "1") fails e and e.kind is :not_found
}

fn guess_at_closing(outsider: TestClient, trip_id: Str, fingerprint: Text) {
  details = ClosingForm { date: february(22), sharers: [0] }
  seen = Seen.of(Closing { date: february(22), sharers: [0] })
  expect outsider.post_call(Server.closings.close(trip_id, Seen.of(fingerprint), details)).status()
    == 404
  expect outsider.post_call(Server.closings.reopen(trip_id, seen)).status() == 404
}

test "travelers aren't sent each other's email addresses" with scenarios {
  play(() => {
    japan = to_japan()
    reply = japan.bo.post_call(Server.trips.one(japan.id))
    expect reply.contains("Ann") and not reply.contains("example.com")
  })
}

// This is called for each of two groups, on one server. If the test can't make an export work, it
// prints a line to add here.
fn set_up_users(name: Str) -> Customer {
  (holder, signed_out) = (joined(name), joined("old-{name}"))
  expect signed_out.post("/_calls/sign_out", "").status() == 204
  trip_id = holder.send(Server.trips.start("{name} abroad", "USD", "JPY"))
  friend = bring(holder, trip_id, "friend-{name}")
  (leaver, _) = (bring(holder, trip_id, "left-{name}"), bring(holder, trip_id, "wrong-{name}"))
  holder.send(Server.travelers.free_name(trip_id, 3))
  holder.send(Server.travelers.hand_over_purse(trip_id, 0))
  holder.send(Server.travelers.remove(trip_id, 2))
  holder.send(Server.travelers.add(trip_id, "child-{name}"))
  _ = holder.send(Server.travelers.set_headcount(trip_id, 1, Edit.of(1, 2)))
  close_and_reopen(holder, trip_id)
  change_money(holder, friend, trip_id, name)
  go_shopping(holder, trip_id, name)
  settle_up(friend, trip_id)
  join_and_leave(holder, friend, name)
  Customer {
    people: [holder, friend],
    // `leavers` doesn't fit here, since someone who is put off one trip keeps their others.
    refused: [(signed_out, "/_calls/account/my_name"), (leaver, only_for_travelers)],
  }
}

fn close_and_reopen(holder: TestClient, trip_id: Str) {
  seen = Seen.of(holder.send(Server.trips.one(trip_id)).book.fingerprint())
  details = ClosingForm { date: february(1), taken: ["0", "0"], sharers: [0, 1] }
  holder.send(Server.closings.close(trip_id, seen, details))
  closing = holder.send(Server.trips.one(trip_id)).book.closing else panic("it's closed")
  holder.send(Server.closings.reopen(trip_id, Seen.of(closing)))
}

fn change_money(holder: TestClient, traveler: TestClient, trip_id: Str, name: Str) {
  details = ExchangeForm { date: february(1), cash: "9000", cost: "60.00", place: "{name} bank" }
  recording = Server.exchanges.record(trip_id, details)
  for _ in 0..2 {
    id = traveler.send(recording)
    holder.send(Server.exchanges.accept(trip_id, id, waiting(holder, trip_id, id)))
  }

  spare = traveler.send(recording)
  _ = traveler.send(Server.exchanges.correct(trip_id, spare, Edit.of(details, details)))
  (mistake, unwanted) = (traveler.send(recording), traveler.send(recording))
  traveler.send(Server.exchanges.remove(trip_id, mistake, waiting(traveler, trip_id, mistake)))
  holder.send(Server.exchanges.turn_down(trip_id, unwanted, waiting(holder, trip_id, unwanted)))
}

fn waiting(reader: TestClient, trip_id: Str, id: EntryId) -> Seen<Exchange> {
  Seen.of(reader.send(Server.trips.one(trip_id)).book.waiting[id])
}

fn go_shopping(holder: TestClient, trip_id: Str, name: Str) {
  details = bought("{name} tea", 2, "300")
  tea = holder.send(Server.purchases.record(trip_id, details))
  _ = holder.send(Server.purchases.correct(trip_id, tea, Edit.of(details, details)))
  mistake = holder.send(Server.purchases.record(trip_id, details))
  seen = Seen.of(holder.send(Server.trips.one(trip_id)).book.purchases[mistake])
  holder.send(Server.purchases.remove(trip_id, mistake, seen))
}

fn settle_up(friend: TestClient, trip_id: Str) {
  _ = repay(friend, trip_id, payer: 0, payee: 1, 3, "1.00")
  mistake = repay(friend, trip_id, payer: 0, payee: 1, 3, "1.00")
  friend.send(Server.repayments.remove(trip_id, mistake))
}

// This gives the guest a statement.
fn join_and_leave(guest: TestClient, host: TestClient, name: Str) {
  trip_id = host.send(Server.trips.start("{name} last year", "USD", "EUR"))
  code = host.send(Server.trips.one(trip_id)).invite_code
  guest.send(Server.travelers.join(trip_id, code, name))
  guest.send(Server.travelers.remove(trip_id, 1))
  _ = guest.send(Server.statements.one(trip_id))
}

// This lists the exceptions, so that a route that's added later is refused too.
const only_for_travelers = """
  /downloads/* /_calls/* except /_calls/account/* /_calls/reset/* /_calls/session /_calls/sign_out
  /_calls/trips/mine /_calls/trips/start /_calls/travelers/invitation /_calls/travelers/join
  /_calls/statements/*
  """
