import tasks
import test_tabs { css }
import server/scenarios { TestClient, kill, start, wait }
import ./account { joined }
import ./group { Group, after_three_days, bought, column, february, to_japan }
import ./main { play }
import ./purchases
import ./travelers
import ./trips

with scenarios

const airport = ExchangeForm { date: february(20), cash: "10000", cost: "80.00" }

test "only its contributor can correct or remove an exchange, and not even the holder" {
  play(() => {
    japan = to_japan()
    id = japan.bo.send(Server.exchanges.record(japan.id, airport))
    if each(true, false) { japan.accept(id) }
    correcting = Server.exchanges.correct(japan.id, id, Edit.of(airport, ExchangeForm {
      ..airport,
      cost: "78,5",
    }))

    removing = Server.exchanges.remove(japan.id, id, japan.seen(id))
    refusal = "Only Bo can change this exchange, since they made it."
    for other in [japan.ann, japan.cy] {
      expect other.send(correcting) fails e and e.message == refusal
      expect other.send(removing) fails e and e.message == refusal
    }

    expect japan.bo.send(correcting).cost == "78.50"
    expect japan.bo.send(removing) fails e and e.code == "changed_elsewhere"
    japan.bo.send(Server.exchanges.remove(japan.id, id, japan.seen(id)))
    expect japan.trip().book.is_empty()
  })
}

test "an exchange needs real amounts, and a day that has come" {
  play(() => {
    japan = to_japan()
    expect japan.exchange(japan.bo, 20, "0", "80") fails e
      and e.message.contains("in JPY such as 1250,")
    expect japan.exchange(japan.bo, 20, "100", "-1") fails e
      and e.message.contains("in USD such as 12.50,")
    next_week = ExchangeForm { ..airport, date: february(28).plus_days(7) else never }
    expect japan.bo.send(Server.exchanges.record(japan.id, next_week)) fails e
      and e.message == "That day hasn't come yet."
  })
}

test "the holder can't make someone's cash vanish with the trip, or give it to another" {
  play(() => {
    japan = to_japan()
    id = japan.record(japan.bo, 20, "10000", "80")
    if each(true, false) { japan.accept(id) }
    expect japan.ann.send(Server.trips.delete(japan.id)) fails e
      and e.message.contains("someone else's exchange")
    expect japan.ann.send(Server.travelers.free_name(japan.id, 1)) fails e
      and e.message.contains("put cash in")
  })
}

test "a false exchange with an early date doesn't change what the dinner costs" {
  play(() => {
    japan = to_japan()
    _ = (japan.exchange(japan.ann, 2, "10000", "70"), japan.dine())
    id = japan.record(japan.cy, 1, "1", "9000")
    expect japan.costs() == [42_00] and japan.nets() == [21_00, -21_00, 0]
    expect japan.priced().cash_left() == 4_000
    expect not japan.bo.get("/downloads/{japan.id}").contains("9000")

    for other in [japan.bo, japan.cy] {
      expect other.send(Server.exchanges.accept(japan.id, id, japan.seen(id))) fails e
        and e.kind is :forbidden
      expect other.send(Server.exchanges.turn_down(japan.id, id, japan.seen(id))) fails e
        and e.kind is :forbidden
    }

    japan.turn_down(id)
    expect japan.trip().book.exchange(id) is none and japan.costs() == [42_00]
  })
}

test "once it's accepted, an earlier exchange is spent first, and can't be turned down" {
  play(() => {
    japan = to_japan()
    (anns, _) = (japan.exchange(japan.ann, 2, "10000", "70"), japan.dine())
    bos = japan.record(japan.bo, 1, "5000", "40")
    expect japan.buy("Inn", 3, "4001") fails e and e.message.contains("Bo's 5,000 JPY")
    japan.accept(bos)
    expect japan.costs() == [47_00] and japan.nets() == [-16_50, 16_50, 0]
    expect (japan.priced().cash_left(), japan.priced().cost_left()) == (9_000, 63_00)
    expect japan.trip().book.is_locked(anns) and japan.trip().book.is_locked(bos)
    expect japan.turn_down(bos) fails e and e.message == "That cash is already in the purse."
  })
}

test "exchanges of one day go in the order they were recorded, and not accepted" {
  play(() => {
    japan = to_japan()
    (bos, cys) = (japan.record(japan.bo, 2, "6000", "40"), japan.record(japan.cy, 2, "6000", "50"))
    _ = japan.exchange(japan.ann, 2, "6000", "60")
    for id in [cys, bos] { japan.accept(id) }
    expect japan.priced().lots.map(lot => lot.exchange.contributor) == [1, 2, 0]
  })
}

fn correct_cost(japan: Group, who: TestClient, id: EntryId, cost: Str) {
  trip = japan.trip()
  was = ExchangeForm(japan.seen(id).value, trip.home, trip.foreign)
  _ = who.send(Server.exchanges.correct(japan.id, id, Edit.of(was, ExchangeForm { ..was, cost })))
}

test "the holder decides only on what they saw, and a correction waits again" {
  play(() => {
    japan = to_japan()
    id = japan.record(japan.bo, 2, "5000", "40")
    seen = japan.seen(id)
    correct_cost(japan, japan.bo, id, "400")
    expect japan.ann.send(Server.exchanges.accept(japan.id, id, seen)) fails e
      and e.code == "changed_elsewhere"
    expect japan.ann.send(Server.exchanges.turn_down(japan.id, id, seen)) fails e
      and e.code == "changed_elsewhere"

    correct_cost(japan, japan.bo, id, "40")
    japan.accept(id)
    expect japan.priced().cash_left() == 5_000
    correct_cost(japan, japan.bo, id, "40")  // This changes nothing.
    expect japan.priced().cash_left() == 5_000
    correct_cost(japan, japan.bo, id, "41")
    expect japan.trip().book.waiting[id].cost == 41_00 and japan.priced().cash_left() == 0
  })
}

test "a waiting exchange that's corrected keeps its place among those that wait" {
  play(() => {
    japan = to_japan()
    ids = [1, 2, 3].map(day => japan.record(japan.bo, day, "5000", "40"))
    correct_cost(japan, japan.bo, ids[0], "41")
    expect japan.trip().book.waiting.keys() == ids
  })
}

test "a dearer cost is never let in, if Bo corrects it as Ann accepts it" {
  play(() => {
    japan = to_japan()
    id = japan.bo.send(Server.exchanges.record(japan.id, airport))
    accepting = Server.exchanges.accept(japan.id, id, japan.seen(id))
    dearer = Edit.of(airport, ExchangeForm { ..airport, cost: "800" })
    simulate(only: [], () => {
      _ = tasks.map_index(2, i => if i == 0 {
        japan.ann.post_call(accepting)
      } else {
        japan.bo.post_call(Server.exchanges.correct(japan.id, id, dearer))
      })

      expect japan.trip().book.exchanges.is_empty() and japan.trip().book.waiting[id].cost == 800_00
    })
  })
}

// ## Locks

fn remove_as_bo(japan: Group, id: EntryId) {
  japan.bo.send(Server.exchanges.remove(japan.id, id, Seen.of(japan.trip().book.exchanges[id])))
}

test "one yen spent locks an exchange, even once that purchase is removed" {
  play(() => {
    japan = to_japan()
    (id, gum) = (japan.exchange(japan.bo, 20, "10000", "80"), japan.buy("Gum", 20, "1"))
    was = ExchangeForm { date: february(20), cash: "10000", cost: "80.00" }
    dearer = Edit.of(was, ExchangeForm { ..was, cost: "90" })
    refusal =
      "Some of this cash has been spent or was in a closing, so the exchange can't be changed."
    expect japan.bo.send(Server.exchanges.correct(japan.id, id, dearer)) fails e
      and e.message == refusal
    expect remove_as_bo(japan, id) fails e and e.message == refusal

    japan.remove_purchase(gum)
    expect remove_as_bo(japan, id) fails e and e.message == refusal
  })
}

test "a purchase that's refused locks nothing, but one that's saved and corrected does" {
  play(() => {
    japan = to_japan()
    _ = japan.exchange(japan.ann, 2, "10000", "70")
    (second, inn) = (japan.exchange(japan.ann, 3, "5000", "40"), japan.buy("Inn", 4, "10000"))
    expect japan.buy("Sword", 4, "5001") fails e and e.kind is :invalid
    was = ExchangeForm { date: february(3), cash: "5000", cost: "40.00" }
    now = ExchangeForm { ..was, cost: "41.00" }
    _ = japan.ann.send(Server.exchanges.correct(japan.id, second, Edit.of(was, now)))

    (right, mistyped) = (bought("Inn", 4, "10000"), bought("Inn", 4, "10001"))
    _ = japan.ann.send(Server.purchases.correct(japan.id, inn, Edit.of(right, mistyped)))
    _ = japan.ann.send(Server.purchases.correct(japan.id, inn, Edit.of(mistyped, right)))
    expect japan.ann.send(Server.exchanges.correct(japan.id, second, Edit.of(now, was))) fails e
      and e.message.contains("has been spent")
  })
}

test "a spent exchange can't be swapped for a dearer one with an earlier date" {
  play(() => {
    japan = to_japan()
    (id, _) = (japan.exchange(japan.bo, 20, "10000", "80"), japan.buy("Tea", 20, "400"))
    _ = japan.exchange(japan.bo, 19, "10000", "160")
    expect remove_as_bo(japan, id) fails e and e.message.contains("has been spent")
  })
}

test "an overtaken exchange stays locked as purchases are entered, corrected and removed" {
  play(() => {
    japan = to_japan()
    (id, tea) = (japan.exchange(japan.bo, 20, "10000", "80"), japan.buy("Tea", 20, "400"))
    _ = japan.exchange(japan.cy, 19, "10000", "160")
    gum = japan.buy("Gum", 21, "1")
    expect remove_as_bo(japan, id) fails e and e.message.contains("has been spent")

    cheaper = Edit.of(bought("Tea", 20, "400"), bought("Tea", 20, "300"))
    _ = japan.ann.send(Server.purchases.correct(japan.id, tea, cheaper))
    expect remove_as_bo(japan, id) fails e and e.message.contains("has been spent")

    for purchase in [tea, gum] {
      seen = Seen.of(japan.trip().book.purchases[purchase])
      japan.ann.send(Server.purchases.remove(japan.id, purchase, seen))
    }

    kill()
    start([])
    expect remove_as_bo(japan, id) fails e and e.message.contains("has been spent")
  })
}

test "a spent exchange can't be made dearer by removing the dinner and entering it again" {
  play(() => {
    japan = to_japan()
    id = japan.exchange(japan.ann, 2, "10000", "70")
    japan.remove_purchase(japan.dine())
    if each(true, false) {
      kill()
      start([])
    }

    expect correct_cost(japan, japan.ann, id, "100") fails e and e.kind is :forbidden
    expect japan.ann.send(Server.exchanges.remove(japan.id, id, japan.seen(id))) fails e
      and e.kind is :forbidden
    _ = japan.dine()
    expect japan.costs() == [42_00] and japan.nets() == [21_00, -21_00, 0]
  })
}

test "the recorded locks are sent under the name that pages already know" {
  play(() => {
    japan = to_japan()
    id = japan.exchange(japan.ann, 2, "10000", "70")
    japan.remove_purchase(japan.dine())
    expect japan.bo.post_call(Server.trips.one(japan.id)).contains("\"once_spent\":[{id}]")
  })
}

// ## Through the page

test "exchanges are listed oldest first, with each one's rate and what's left" with test_tabs {
  play(() => {
    japan = after_three_days()
    tab = japan.open(japan.cy, "/exchanges")
    expect tab.texts(css(".titled strong")) == ["Bo", "Cy", "Ann"]
    expect column(tab, 3) == ["¥10,000", "¥24,000", "¥16,000"]
    expect column(tab, 4) == ["$80.00", "$160.00", "$100.00"]
    expect column(tab, 5) == ["$1 = ¥125.00", "$1 = ¥150.00", "$1 = ¥160.00"]
    expect column(tab, 6) == ["All spent", "¥19,500", "¥16,000"]
    expect tab.count(css("tbody .badge")) == 2 and tab.count(css("tbody button")) == 0
  })
}

test "a rate can be read when the home currency is the far smaller one" with test_tabs {
  play(() => {
    ann = joined("Ann")
    trip_id = ann.send(Server.trips.start("Paris", "VND", "EUR"))
    details = ExchangeForm { ..airport, cash: "500", cost: "14,000,000" }
    _ = ann.send(Server.exchanges.record(trip_id, details))
    expect column(ann.open_tab("/trips/{trip_id}/exchanges"), 5) == ["₫1 = €0.00003571"]
  })
}

test "a traveler puts cash in, corrects it and takes it out" with test_tabs {
  play(() => {
    japan = to_japan()
    tab = japan.open(each(japan.ann, japan.bo), "/exchanges")
    tab.click("Put cash in")
    tab.type("Cash you put in", "30,000")
    tab.type("Cost with fees", "lots")
    tab.click("Put it in")
    expect tab.has_text(css(".field-error"), "Enter an amount in USD")
    tab.type("Cost with fees", "200")
    expect tab.is_visible("$1 = ¥150.00")
    tab.click("Put it in")
    expect column(tab, 2) == ["Mar 1, 2027"]

    tab.click("Correct ¥30,000")
    tab.type("Cost with fees", "204.50")
    tab.click("Save")
    expect column(tab, 4) == ["$204.50"]
    tab.click("Remove ¥30,000")
    tab.click("Remove")
    expect tab.is_visible("The purse is empty")
  })
}

test "the form warns of an odd rate, and of a date that would change prices" with test_tabs {
  play(() => {
    japan = after_three_days()
    tab = japan.open(japan.bo, "/exchanges")
    tab.click("Put cash in")
    tab.type("Cash you put in", "30000")
    tab.type("Cost with fees", "200")
    tab.type("Date", "2027-02-21")
    expect tab.count(css(".warning")) == 0
    tab.type("Cost with fees", each("2000", "20"))
    tab.type("Date", "2027-02-20")
    expect tab.has_text(css(".preview"), "far from")
      and tab.has_text(css(".preview"), "priced again")
  })
}

test "a rate is odd just when it's under 0.8 or over 1.25 times the others" with test_tabs {
  play(() => {
    japan = to_japan()
    _ = japan.exchange(japan.ann, 1, "10000", "100")
    tab = japan.open(japan.bo)
    tab.click("Put cash in")
    tab.type("Cost with fees", "100")
    for (cash, is_odd) in [("7999", true), ("8000", false), ("12500", false), ("12501", true)] {
      tab.type("Cash you put in", cash)
      expect tab.is_visible("That's far from the trip's other rates. Check both amounts.") == is_odd
    }
  })
}

test "a correction is refused if the cash is spent while the form is open" with test_tabs {
  play(() => {
    japan = to_japan()
    id = japan.exchange(japan.bo, 20, "10000", "80")
    tab = japan.open(japan.bo, "/exchanges")
    tab.click("Correct ¥10,000")
    tab.type("Cost with fees", "90")
    _ = japan.buy("Tea", 20, "400")
    tab.click("Save")
    expect tab.has_text(css("dialog"), "Some of this cash has been spent")
    expect japan.trip().book.exchanges[id].cost == 80_00
  })
}

test "a correction warns if it would win a tie with spent cash" with test_tabs {
  play(() => {
    japan = after_three_days()
    tab = japan.open(japan.ann, "/exchanges")
    tab.click("Correct ¥16,000")
    expect tab.count(css(".warning")) == 0
    tab.type("Date", "2027-02-21")  // Cy's has that date, but was recorded after Ann's.
    expect tab.has_text(css(".preview"), "priced again")
    tab.click("Save")
    expect column(tab, 6) == ["All spent", "¥11,500", "¥24,000"]
    expect tab.count(css("tbody .badge")) == 3
  })
}

test "everyone sees what's waiting, and it's in none of the figures" with test_tabs {
  play(() => {
    japan = after_three_days()
    _ = japan.record(japan.bo, 19, "5000", "40")
    tab = japan.open(japan.cy)
    expect tab.texts(css(".waiting h2, .waiting strong"))
      == ["Waiting for Ann", "Bo's ¥5,000 for $40.00"]
    expect tab.count(css(".waiting button")) == 0
    expect tab.texts(css(".sum dd"))
      == ["¥50,000", "$340.00", "¥14,500", "$110.00", "¥35,500", "$230.00"]
    tab.click("Exchanges")
    expect column(tab, 6) == ["All spent", "¥19,500", "¥16,000", "Waiting"]
  })
}

test "the holder is warned of an odd rate and of new prices, and decides" with test_tabs {
  play(() => {
    japan = to_japan()
    _ = (japan.exchange(japan.ann, 2, "10000", "70"), japan.dine())
    _ = (japan.record(japan.bo, 2, "5000", "40"), japan.record(japan.cy, 1, "1", "9000"))
    tab = japan.open(japan.ann)
    expect tab.texts(css(".waiting li strong, .waiting small, .waiting .warning")) == [
      "Cy's ¥1 for $9,000.00",
      "$1 = ¥0.0001111 · Feb 1, 2027",
      "That's far from the trip's other rates.",
      "It's older than cash that's been spent, so purchases will be priced again.",
      "Bo's ¥5,000 for $40.00",
      "$1 = ¥125.00 · Feb 2, 2027",
    ]

    tab.click("Turn down Cy's ¥1")
    tab.click("Turn it down")
    tab.click("Accept Bo's ¥5,000")
    expect tab.count(css(".waiting")) == 0 and tab.texts(css(".purse .headline")) == ["¥9,000"]
  })
}

test "with nothing in the purse, waiting rates are compared with each other" with test_tabs {
  play(() => {
    japan = to_japan()
    _ = japan.record(japan.bo, 2, "5000", "40")
    expect japan.open(japan.ann).count(css(".waiting .warning")) == 0
    _ = japan.record(japan.cy, 2, "5000", "400")
    expect japan.open(japan.ann).count(css(".waiting .warning")) == 2
  })
}

test "a tap doesn't accept a cost that was corrected after the screen showed it" with test_tabs {
  play(() => {
    japan = to_japan()
    id = japan.record(japan.bo, 2, "5000", "40")
    tab = japan.open(japan.ann)
    correct_cost(japan, japan.bo, id, "400")
    wait(each(0s, 20s))  // The screen may or may not have caught up.
    tab.click("Accept Bo's ¥5,000")
    expect japan.priced().cash_left() == 0 and tab.is_visible("Bo's ¥5,000 for $400.00")

    correct_cost(japan, japan.bo, id, "40")
    tab.reload()
    tab.click("Accept Bo's ¥5,000")
    expect japan.priced().cash_left() == 5_000
  })
}

test "the form says that anyone but the holder's cash will wait" with test_tabs {
  play(() => {
    japan = to_japan()
    tab = japan.open(japan.bo)
    tab.click("Put cash in")
    expect tab.is_visible("This will wait until Ann accepts it.")
    tab.type("Cash you put in", "5000")
    tab.type("Cost with fees", "40")
    tab.click("Put it in")
    expect tab.is_visible("Your cash is waiting to be accepted")
      and tab.is_visible("Waiting for Ann")
  })
}
