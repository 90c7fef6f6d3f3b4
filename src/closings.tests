import calls { Edit }
import tasks
import server/scenarios { kill, start }
import ./exchanges
import ./group {
  Group, all_changed_back, at_the_end, bought, bring, february, some_of_each, to_japan,
}
import ./main { play }
import ./travelers
import ./trips

with scenarios

// In `at_the_end`, these are the ids of Cy's exchange, Ann's and the dinner.
const cys_cash = 2
const anns_cash = 3
const dinner = 4

test "closing changes the balances, and no purchase's price" {
  play(() => {
    japan = at_the_end()
    (details, nets) = each(
      (all_changed_back(), [-102_00, 46_00, 56_00]),
      (some_of_each(), [-37_00, 40_00, -3_00]),
      (ClosingForm { ..some_of_each(), sharers: [2, 0, 1, 0] }, [-37_00, 40_00, -3_00]),
    )
    japan.close(japan.ann, details)
    expect japan.nets() == nets and japan.costs() == [42_00]
  })
}

fn check_is_refused(japan: Group, details: ClosingForm, why: Str) {
  before = japan.trip().book
  expect japan.close(japan.ann, details) fails e and e.message.contains(why)
  expect japan.trip().book == before and japan.trip().changeable == [anns_cash]
}

test "a closing that can't be right is refused, saying why, and locks nothing" {
  play(() => {
    (japan, fair) = (at_the_end(), some_of_each())
    expect japan.close(japan.bo, fair) fails e and e.kind is :forbidden
    check_is_refused(japan, ClosingForm { ..fair, date: february(2) }, "or purchase, on Feb 3.")
    check_is_refused(
      japan,
      ClosingForm { ..fair, date: february(28).plus_days(9) else never },
      "hasn't come",
    )
    check_is_refused(japan, ClosingForm { ..fair, taken: ["", "9001"] }, "That's 1 JPY too much.")
    check_is_refused(japan, ClosingForm { ..fair, taken: ["-5"] }, "Enter an amount in JPY")
    for nothing in ["", "0"] {
      check_is_refused(japan, ClosingForm { ..fair, changed_back: nothing }, "Enter the cash")
      check_is_refused(japan, ClosingForm { ..fair, home_money: nothing }, "Enter the home money")
    }

    check_is_refused(japan, ClosingForm { ..fair, taken: ["", "", "", "1"] }, "Only people on")
    check_is_refused(japan, ClosingForm { ..fair, keeper: 3 }, "Only people on")
    check_is_refused(japan, ClosingForm { ..fair, sharers: [0, 3] }, "Only people on")

    waiting = japan.record(japan.bo, 9, "2000", "15")
    check_is_refused(japan, fair, "Waiting for you to accept: Bo's 2,000 JPY.")
    japan.turn_down(waiting)
    japan.close(japan.ann, ClosingForm { ..fair, date: february(3) })
  })
}

test "a closing is refused if an exchange or a purchase has changed since it was seen" {
  play(() => {
    japan = at_the_end()
    closing =
      Server.closings.close(japan.id, Seen.of(japan.trip().book.fingerprint()), some_of_each())
    match each(0, 1, 2) {
      0 => {
        japan.cy.send(Server.exchanges.remove(japan.id, cys_cash, japan.seen(cys_cash)))
        _ = japan.exchange(japan.cy, 2, "10000", "90")
      }
      1 => _ = japan.buy("Tea", 3, "1")
      else => {
        was = bought("Dinner", 3, "6000")
        _ = japan.ann.send(
          Server.purchases.correct(japan.id, dinner, Edit.of(was, forms.PurchaseForm {
            ..was,
            sharers: [0],
          }))
        )
      }
    }

    expect japan.ann.send(closing) fails e and e.message.contains("have changed since")
    expect not japan.trip().book.is_closed() and japan.trip().changeable == [anns_cash]
  })
}

test "but not for a repayment, a newcomer or a restart" {
  play(() => {
    japan = at_the_end()
    closing =
      Server.closings.close(japan.id, Seen.of(japan.trip().book.fingerprint()), some_of_each())
    japan.ann_pays_bo("10")
    _ = bring(japan.ann, japan.id, "Di")
    kill()
    start([])
    japan.ann.send(closing)
    expect japan.nets() == [-27_00, 30_00, -3_00, 0]
  })
}

test "a closed purse takes no entries, until its new holder reopens it" {
  play(() => {
    japan = at_the_end()
    japan.close(japan.ann, all_changed_back())
    kill()
    start([])
    for who in [japan.ann, japan.bo, japan.cy] {
      expect japan.record(who, 4, "100", "1") fails e
        and e.message.starts_with("The purse is closed.")
    }

    same = Edit.of(bought("Dinner", 3, "6000"), bought("Dinner", 3, "5000"))
    for reply in [
      japan.ann.post_call(Server.purchases.record(japan.id, bought("Tea", 4, "1"))),
      japan.ann.post_call(Server.purchases.correct(japan.id, dinner, same)),
      japan.ann.post_call(
        Server.purchases.remove(japan.id, dinner, Seen.of(japan.trip().book.purchases[dinner]))
      ),
      japan.ann.post_call(Server.exchanges.remove(japan.id, anns_cash, japan.seen(anns_cash))),
    ] {
      expect reply.status() == 400 and reply.contains("The purse is closed.")
    }

    expect japan.close(japan.ann, all_changed_back()) fails e and e.message.contains("is closed")

    japan.ann_pays_bo("46")
    japan.ann.send(Server.travelers.hand_over_purse(japan.id, 2))
    expect japan.reopen(japan.ann) fails e and e.kind is :forbidden
    japan.reopen(japan.cy)
    expect japan.priced().cash_left() == 19_000 and japan.nets() == [32_00, -18_00, -14_00]
    expect [1, cys_cash, anns_cash].all(id => japan.trip().book.is_locked(id))
    expect japan.cy.send(Server.exchanges.remove(japan.id, cys_cash, japan.seen(cys_cash))) fails e
      and e.message.contains("was in a closing")

    _ = japan.cy.send(Server.purchases.record(japan.id, bought("Taxi", 4, "3000")))
    japan.close(japan.cy, ClosingForm { ..all_changed_back(), changed_back: "16000" })
    expect japan.costs() == [42_00, 21_00] and japan.nets() == [-56_00, 0, 56_00]
  })
}

test "a late reopening doesn't take away a newer closing" {
  play(() => {
    japan = at_the_end()
    japan.close(japan.ann, all_changed_back())
    late = Server.closings.reopen(japan.id, Seen.of(japan.trip().book.closing else never))
    japan.reopen(japan.ann)
    expect japan.ann.send(late) fails e and e.message == "The purse is already open."
    japan.close(japan.ann, some_of_each())
    expect japan.ann.send(late) fails _
    expect japan.trip().book.is_closed()
  })
}

test "a trip isn't deleted while its purse is closed, even if that's empty" {
  play(() => {
    japan = to_japan()
    has_cash = each(true, false)
    if has_cash { _ = japan.exchange(japan.ann, 1, "10000", "70") }
    japan.close(japan.ann, ClosingForm { date: february(5), sharers: [0, 1] })
    expect japan.nets() == if has_cash { [35_00, -35_00, 0] } else { [0, 0, 0] }
    expect not japan.ann.send(Server.trips.may_delete(japan.id))
    expect japan.ann.send(Server.trips.delete(japan.id)) fails e and e.message.contains("is closed")
    japan.reopen(japan.ann)
    japan.ann.send(Server.trips.delete(japan.id))
  })
}

test "if Ann closes the purse while Cy takes her cash out, only one of them succeeds" {
  play(() => {
    japan = at_the_end()
    details = ClosingForm { date: february(5), sharers: [0] }
    closing = Server.closings.close(japan.id, Seen.of(japan.trip().book.fingerprint()), details)
    removing = Server.exchanges.remove(japan.id, cys_cash, japan.seen(cys_cash))
    simulate(only: [], () => {
      replies = tasks.map_index(3, i => if i < 2 {
        japan.ann.post_call(closing)
      } else {
        japan.cy.post_call(removing)
      })

      expect replies.count(reply => reply.status() == 200) == 1
      expect japan.trip().book.is_closed() == japan.trip().book.exchanges.has(cys_cash)
    })
  })
}
