import calls { Edit }
import tasks
import test_tabs { BrowserTab, css }
import server/scenarios { becomes_true, kill, start, wait }
import ./exchanges
import ./group {
  Group, all_changed_back, at_the_end, bought, bring, column, february, repay, some_of_each,
  to_japan,
}
import ./main { play }
import ./travelers
import ./trips
import ./repayments
import ./purchases

with scenarios

// In `at_the_end`, these are the ids of Cy's exchange, Ann's and the dinner.
const cys_cash = 2
const anns_cash = 3
const dinner = 4

test "closing changes the balances, and no purchase's price" {
  play(() => {
    japan = at_the_end()
    (details, nets) = each(
      (all_changed_back(), [-102_00, 46_00, 56_00]),
      (some_of_each(), [-37_00, 40_00, -3_00]),
      (ClosingForm { ..some_of_each(), sharers: [2, 0, 1, 0] }, [-37_00, 40_00, -3_00]),
    )
    japan.close(japan.ann, details)
    expect japan.nets() == nets and japan.costs() == [42_00]
  })
}

fn check_is_refused(japan: Group, details: ClosingForm, why: Str) {
  before = japan.trip().book
  expect japan.close(japan.ann, details) fails e and e.message.contains(why)
  expect japan.trip().book == before and japan.trip().changeable == [anns_cash]
}

test "a closing that can't be right is refused, saying why, and locks nothing" {
  play(() => {
    (japan, fair) = (at_the_end(), some_of_each())
    expect japan.close(japan.bo, fair) fails e and e.kind is :forbidden
    check_is_refused(japan, ClosingForm { ..fair, date: february(2) }, "or purchase, on Feb 3.")
    check_is_refused(
      japan,
      ClosingForm { ..fair, date: february(28).plus_days(9) else never },
      "hasn't come",
    )
    check_is_refused(japan, ClosingForm { ..fair, taken: ["", "9001"] }, "That's 1 JPY too much.")
    check_is_refused(japan, ClosingForm { ..fair, taken: ["-5"] }, "Enter an amount in JPY")
    for nothing in ["", "0"] {
      check_is_refused(japan, ClosingForm { ..fair, changed_back: nothing }, "Enter the cash")
      check_is_refused(japan, ClosingForm { ..fair, home_money: nothing }, "Enter the home money")
    }

    check_is_refused(japan, ClosingForm { ..fair, taken: ["", "", "", "1"] }, "Only people on")
    check_is_refused(japan, ClosingForm { ..fair, keeper: 3 }, "Only people on")
    check_is_refused(japan, ClosingForm { ..fair, sharers: [0, 3] }, "Only people on")

    waiting = japan.record(japan.bo, 9, "2000", "15")
    check_is_refused(japan, fair, "exchange is waiting. Waiting for you to accept: Bo's 2,000 JPY.")
    japan.turn_down(waiting)
    japan.close(japan.ann, ClosingForm { ..fair, date: february(3) })
  })
}

test "a closing is refused if an exchange, a purchase or a headcount has changed since it was seen" {
  play(() => {
    japan = at_the_end()
    closing =
      Server.closings.close(japan.id, Seen.of(japan.trip().book.fingerprint()), some_of_each())
    match each(0, 1, 2, 3) {
      0 => {
        japan.cy.send(Server.exchanges.remove(japan.id, cys_cash, japan.seen(cys_cash)))
        _ = japan.exchange(japan.cy, 2, "10000", "90")
      }
      1 => _ = japan.buy("Tea", 3, "1")
      2 => japan.count_as(japan.ann, 1, 2)
      else => {
        was = bought("Dinner", 3, "6000")
        _ = japan.ann.send(
          Server.purchases.correct(japan.id, dinner, Edit.of(was, forms.PurchaseForm {
            ..was,
            sharers: [0],
          }))
        )
      }
    }

    expect japan.ann.send(closing) fails e and e.message.contains("have changed since")
    expect not japan.trip().book.is_closed() and japan.trip().changeable == [anns_cash]
  })
}

test "but not for a repayment, a newcomer or a restart" {
  play(() => {
    japan = at_the_end()
    closing =
      Server.closings.close(japan.id, Seen.of(japan.trip().book.fingerprint()), some_of_each())
    _ = repay(japan.ann, japan.id, payer: 0, payee: 1, 6, "10")
    _ = bring(japan.ann, japan.id, "Di")
    kill()
    start([])
    japan.ann.send(closing)
    expect japan.nets() == [-27_00, 30_00, -3_00, 0]
  })
}

test "a closed purse takes no entries, until its new holder reopens it" {
  play(() => {
    japan = at_the_end()
    japan.close(japan.ann, all_changed_back())
    kill()
    start([])
    for who in [japan.ann, japan.bo, japan.cy] {
      expect japan.record(who, 4, "100", "1") fails e
        and e.message.starts_with("The purse is closed.")
    }

    same = Edit.of(bought("Dinner", 3, "6000"), bought("Dinner", 3, "5000"))
    for reply in [
      japan.ann.post_call(Server.purchases.record(japan.id, bought("Tea", 4, "1"))),
      japan.ann.post_call(Server.purchases.correct(japan.id, dinner, same)),
      japan.ann.post_call(
        Server.purchases.remove(japan.id, dinner, Seen.of(japan.trip().book.purchases[dinner]))
      ),
      japan.ann.post_call(Server.exchanges.remove(japan.id, anns_cash, japan.seen(anns_cash))),
    ] {
      expect reply.status() == 400 and reply.contains("The purse is closed.")
    }

    expect japan.close(japan.ann, all_changed_back()) fails e and e.message.contains("is closed")

    _ = repay(japan.ann, japan.id, payer: 0, payee: 1, 6, "46")
    japan.ann.send(Server.travelers.hand_over_purse(japan.id, 2))
    expect japan.reopen(japan.ann) fails e and e.kind is :forbidden
    japan.reopen(japan.cy)
    expect japan.priced().cash_left() == 19_000 and japan.nets() == [32_00, -18_00, -14_00]
    expect [1, cys_cash, anns_cash].all(id => japan.trip().book.is_locked(id))
    expect japan.cy.send(Server.exchanges.remove(japan.id, cys_cash, japan.seen(cys_cash))) fails e
      and e.message.contains("was in a closing")

    _ = japan.cy.send(Server.purchases.record(japan.id, bought("Taxi", 4, "3000")))
    japan.close(japan.cy, ClosingForm { ..all_changed_back(), changed_back: "16000" })
    expect japan.costs() == [42_00, 21_00] and japan.nets() == [-56_00, 0, 56_00]
  })
}

test "each refusal of a closed purse has its own words, but repayments come and go" {
  play(() => {
    japan = at_the_end()
    japan.close(japan.ann, all_changed_back())
    buying = Server.purchases.record(japan.id, bought("Tea", 4, "1"))
    expect japan.ann.send(buying) fails e
      and e.message == "The purse is closed. Ann can reopen it from Settle up."
    expect japan.bo.send(buying) fails e
      and e.message == "Only Ann can do that, since they hold the purse."
    expect japan.count_as(japan.ann, 1, 2) fails e
      and e.message == "The purse is closed. Reopen it from Settle up first."
    expect japan.ann.send(Server.trips.delete(japan.id)) fails e
      and e.message == "This trip can't be deleted while its purse is closed."

    id = repay(japan.ann, japan.id, payer: 0, payee: 1, 6, "46")
    expect japan.nets() == [-56_00, 0, 56_00]
    japan.bo.send(Server.repayments.remove(japan.id, id))
    expect japan.trip().book.is_closed() and japan.nets() == [-102_00, 46_00, 56_00]
  })
}

test "a late reopening doesn't take away a newer closing" {
  play(() => {
    japan = at_the_end()
    japan.close(japan.ann, all_changed_back())
    late = Server.closings.reopen(japan.id, Seen.of(japan.trip().book.closing else never))
    japan.reopen(japan.ann)
    expect japan.ann.send(late) fails e and e.message == "The purse is already open."
    japan.close(japan.ann, some_of_each())
    expect japan.ann.send(late) fails _
    expect japan.trip().book.is_closed()
  })
}

test "a trip isn't deleted while its purse is closed, even if that's empty" {
  play(() => {
    japan = to_japan()
    has_cash = each(true, false)
    if has_cash { _ = japan.exchange(japan.ann, 1, "10000", "70") }
    japan.close(japan.ann, ClosingForm { date: february(5), sharers: [0, 1] })
    expect japan.nets() == if has_cash { [35_00, -35_00, 0] } else { [0, 0, 0] }
    expect not japan.ann.send(Server.trips.may_delete(japan.id))
    expect japan.ann.send(Server.trips.delete(japan.id)) fails e and e.message.contains("is closed")
    japan.reopen(japan.ann)
    japan.ann.send(Server.trips.delete(japan.id))
  })
}

test "if Ann closes the purse while Cy takes her cash out, only one of them succeeds" {
  play(() => {
    japan = at_the_end()
    details = ClosingForm { date: february(5), sharers: [0] }
    closing = Server.closings.close(japan.id, Seen.of(japan.trip().book.fingerprint()), details)
    removing = Server.exchanges.remove(japan.id, cys_cash, japan.seen(cys_cash))
    simulate(only: [], () => {
      replies = tasks.map_index(3, i => if i < 2 {
        japan.ann.post_call(closing)
      } else {
        japan.cy.post_call(removing)
      })

      expect replies.count(reply => reply.status() == 200) == 1
      expect japan.trip().book.is_closed() == japan.trip().book.exchanges.has(cys_cash)
    })
  })
}

// ## Through the page

fn begin_closing(japan: Group) -> BrowserTab {
  tab = japan.open(japan.ann, "/settle")
  tab.click("Close the purse")
  tab.type("Date", "2027-02-05")
  tab
}

fn change_back(tab: BrowserTab, cash: Str, home_money: Str, keeper: Str) {
  tab.type("Changed back", cash)
  tab.type("It fetched", home_money)
  tab.type("Who has the money", keeper)
}

fn enter_some_of_each(tab: BrowserTab) {
  tab.type("Ann takes", "7,000")
  tab.type("Bo takes", "1000")
  change_back(tab, "10000", "60", "Cy")
}

fn figures(tab: BrowserTab) -> List<Text> {
  tab.texts(css(".closing-figures :is(.line > *, p:not(.line))"))
}

fn new_balances(tab: BrowserTab) -> List<Text> { tab.texts(css(".new-balances .line > *")) }

test "all the cash is changed back, and Ann pays the others" with test_tabs {
  play(() => {
    japan = at_the_end()
    expect not japan.open(japan.bo, "/settle").is_visible("Close the purse")
    tab = begin_closing(japan)
    change_back(tab, "19000", "123", "Ann")
    expect figures(tab)[4..] == ["Nothing is missing", "A loss, shared by Ann, Bo, Cy", "$30.00"]
    expect new_balances(tab)
      == ["Ann owes", "$102.00", "Bo is owed", "$46.00", "Cy is owed", "$56.00"]
    tab.click("Close it")
    expect tab.texts(css(".transfers div, .transfers strong"))
      == ["Ann pays Cy", "$56.00", "Ann pays Bo", "$46.00"]
    expect not tab.is_visible("Close the purse")
  })
}

test "one tap fills in everyone's own cash, which changes no balance" with test_tabs {
  play(() => {
    japan = at_the_end()
    tab = begin_closing(japan)
    tab.click("Fill in everyone's own")
    expect ["Ann", "Bo", "Cy"].map(name => tab.value("{name} takes")) == ["5000", "4000", "10000"]
    expect tab.is_visible("Nothing is missing") and tab.is_visible("There's no loss")
    tab.click("Close it")
    expect japan.trip().book.is_closed() and japan.nets() == [-14_00, 28_00, -14_00]
  })
}

test "Ann sees what's missing, the loss and the new balances before she confirms" with test_tabs {
  play(() => {
    japan = at_the_end()
    tab = begin_closing(japan)
    enter_some_of_each(tab)
    tab.press_in("It fetched", "enter")
    expect not japan.trip().book.is_closed()
    expect figures(tab) == [
      "¥19,000 was left",
      "$153.00",
      "Ann took ¥7,000",
      "$59.00",
      "Bo took ¥1,000",
      "$7.00",
      "¥10,000 was changed back, and Cy has the money",
      "$60.00",
      "¥1,000 is missing",
      "A loss, shared by Ann, Bo, Cy",
      "$27.00",
    ]
    expect new_balances(tab) == ["Ann owes", "$37.00", "Bo is owed", "$40.00", "Cy owes", "$3.00"]
    tab.click("Close it")
    expect japan.nets() == [-37_00, 40_00, -3_00]
  })
}

test "a gain is shared just as Ann saw, with Di added meanwhile" with test_tabs {
  play(() => {
    japan = at_the_end()
    tab = begin_closing(japan)
    tab.type("Ann takes", "7000")
    japan.ann.send(Server.travelers.add(japan.id, "Di"))
    expect becomes_true(15s, () => tab.is_visible("Di takes"))
    tab.type("Di takes", "3000")
    change_back(tab, "9000", "73.01", "Bo")
    tab.click(css(".ticks label", text: "Cy"))
    expect figures(tab)[2..6] == ["Ann took ¥7,000", "$59.00", "Di took ¥3,000", "$22.00"]
    expect figures(tab)[9..] == ["A gain, shared by Ann, Bo", "$1.01"]
    expect new_balances(tab)
      == ["Ann owes", "$27.49", "Bo owes", "$16.51", "Cy is owed", "$66.00", "Di owes", "$22.00"]

    // This uses up an entry's number, which is what moves a purchase's odd cent.
    japan.turn_down(japan.record(japan.bo, 4, "1", "1"))
    tab.click("Close it")
    expect japan.nets() == [-27_49, -16_51, 66_00, -22_00]
  })
}

test "the form says why it can't be confirmed" with test_tabs {
  play(() => {
    japan = at_the_end()
    japan.ann.send(Server.travelers.remove(japan.id, 2))
    tab = begin_closing(japan)
    expect tab.is_checked("Ann") and tab.is_checked("Bo") and not tab.is_checked("Cy (left)")
    tab.type("Bo takes", "9001")
    change_back(tab, "10000", "60", "Cy")
    expect tab.is_visible("That's ¥1 more than the purse has.")
    tab.click("Close it")
    expect tab.has_text(css("dialog"), "That's 1 JPY too much.")

    tab.type("Bo takes", "lots")
    tab.click("Close it")
    expect tab.attribute("Bo takes", "aria-invalid") == "true"

    tab.type("Bo takes", "")
    for name in ["Ann", "Bo"] { tab.click(css(".ticks label", text: name)) }
    tab.click("Close it")
    expect tab.is_visible("Tick at least one person.")
    expect not japan.trip().book.is_closed() and japan.trip().changeable == [anns_cash]
  })
}

test "figures that have changed on Ann's screen, or behind it, aren't confirmed" with test_tabs {
  set_time_limit(2m)
  play(() => {
    japan = at_the_end()
    tab = begin_closing(japan)
    enter_some_of_each(tab)
    japan.cy.send(Server.exchanges.remove(japan.id, cys_cash, japan.seen(cys_cash)))
    _ = japan.exchange(japan.cy, 2, "10000", "90")
    wait(each(0s, 20s, 20m))
    tab.click("Close it")
    expect not japan.trip().book.is_closed() and tab.has_text(css("dialog"), "changed")

    expect becomes_true(15s, () => figures(tab).last() == "$37.00")
    tab.click("Close it")
    expect japan.nets() == [-40_33, 36_67, 3_66]
  })
}

test "the overview says what was left at the closing, and what became of it" with test_tabs {
  play(() => {
    japan = at_the_end()
    japan.close(japan.ann, all_changed_back())
    tab = japan.open(japan.ann)
    expect tab.texts(css(".sum dt")) == ["Put in", "Spent", "Left at the closing"]
    expect tab.texts(css(".sum dd"))
      == ["¥25,000", "$195.00", "¥6,000", "$42.00", "¥19,000", "$153.00"]
    expect tab.is_visible("The purse was closed on Feb 5, 2027.")
    expect figures(tab)[2..4] == ["¥19,000 was changed back, and Ann has the money", "$123.00"]
    expect tab.texts(css(".purse p")) == ["¥0", "The purse is closed, so nobody has cash in it."]
    expect tab.texts(css(".spending .number")) == ["$42.00"]
      and not tab.screen().contains("The next")
    expect tab.texts(css(".my-balance :is(h2, p, dt, dd)")) == [
      "You owe", "$102.00",
      "All the cash you put in", "+$45.00",
      "Your share of the purchases", "−$14.00",
      "The home money you have", "−$123.00",
      "Your share of the loss", "−$10.00",
    ]

    tab.visit("/")
    expect tab.is_visible("Closed")
    expect tab.texts(css("dt, dd")) == ["You owe", "$102.00", "In the purse", "¥0"]
  })
}

test "Settle up shows how a closing adds up" with test_tabs {
  play(() => {
    japan = at_the_end()
    japan.close(japan.ann, some_of_each())
    tab = japan.open(japan.bo, "/settle")
    expect column(tab, 2) == ["$45.00", "$70.00", "$80.00"]
    expect column(tab, 3) == ["−$68.00", "−$16.00", "−$69.00"]
    expect column(tab, 4) == ["−$14.00", "−$14.00", "−$14.00"]
    expect column(tab, 6) == ["−$37.00", "+$40.00", "−$3.00"]
    expect tab.has_text(css("thead"), "Closing") and tab.is_visible("Cy pays Bo")
    expect not tab.is_visible("Reopen the purse") and not tab.screen().contains("isn't counted")
  })
}

test "How it adds up stays sorted by its third column as the purse is closed" with test_tabs {
  play(() => {
    japan = at_the_end()
    tab = japan.open(japan.bo, "/settle")
    tab.click("In the purse")
    expect column(tab, 3) == ["−$28.00", "−$45.00", "−$80.00"]
    japan.close(japan.ann, all_changed_back())
    expect becomes_true(15s, () => tab.has_text(css("thead"), "Closing"))
    expect column(tab, 3) == ["−$10.00", "−$10.00", "−$133.00"]
  })
}

// Goes through the screens, and counts the buttons that would change an exchange or a purchase.
fn count_offers(tab: BrowserTab) -> Int {
  var count = 0
  for screen in ["Overview", "Exchanges", "Purchases"] {
    tab.click(screen)
    count += ["Put cash in", "Add purchase", "Correct ¥5,000", "Remove ¥5,000"].count(
      it => tab.is_visible(it)
    )
  }

  tab.click("Open Dinner")
  count += ["Correct", "Remove"].count(it => tab.is_visible(it))
  tab.click("Close")
  count
}

test "the page offers no entries while the purse is closed, and Ann reopens it" with test_tabs {
  set_time_limit(2m)
  play(() => {
    japan = at_the_end()
    tab = japan.open(japan.ann)
    expect count_offers(tab) == 8 and not tab.is_visible("Closed")
    tab.click("Settle up")
    tab.click("Close the purse")
    tab.click("Close it")
    expect count_offers(tab) == 0 and tab.is_visible("Closed")

    tab.click("Settle up")
    tab.click("Reopen the purse")
    tab.click("Reopen it")
    expect tab.is_visible("Close the purse") and tab.count(css("dialog")) == 0
    expect column(tab, 6) == ["−$14.00", "+$28.00", "−$14.00"]
    expect tab.has_text(css("thead"), "In the purse")
    expect count_offers(tab) == 6 and not tab.is_visible("Closed")
  })
}

test "an empty purse is closed from the page" with test_tabs {
  play(() => {
    japan = to_japan()
    tab = begin_closing(japan)
    tab.click("Close it")
    tab.click("Overview")
    expect figures(tab) == ["¥0 was left", "$0.00", "Nothing is missing", "There's no loss"]
    expect not tab.is_visible("Fill the purse")
  })
}

test "the page and the server agree on what was seen, whatever its words and order" with test_tabs {
  play(() => {
    japan = at_the_end()
    late = japan.record(japan.bo, 1, "300", "2")
    _ = japan.exchange(japan.ann, 2, "300", "2")
    japan.accept(late)
    for what in ["Thé 🍵 \"</>\" \\ \u{2028}\u{7f}\u{1}", "寿司"] { _ = japan.buy(what, 4, "100") }
    japan.remove_purchase(dinner)
    japan.count_as(japan.ann, 2, 4)
    japan.count_as(japan.ann, 0, 2)
    begin_closing(japan).click("Close it")
    expect japan.trip().book.is_closed()
  })
}
