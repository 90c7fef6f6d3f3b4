import calls { Edit, Seen }
import test_tabs { css }
import server/scenarios
import ../share/forms { ClosingForm }
import ./group { all_changed_back, at_the_end, bought, february, repay, to_japan }
import ./main { play }
import ./purchases
import ./travelers

with scenarios

test "everyone can see what the holder changed, and what it was before" with test_tabs {
  play(() => {
    japan = to_japan()
    _ = japan.exchange(japan.bo, 20, "10000", "80")
    tea = japan.buy("Tea", 21, "400")
    dearer = Edit.of(bought("Tea", 21, "400"), bought("Tea", 21, "900"))
    _ = japan.ann.send(Server.purchases.correct(japan.id, tea, dearer))
    japan.ann.send(
      Server.purchases.remove(japan.id, tea, Seen.of(japan.trip().book.purchases[tea]))
    )
    _ = repay(japan.bo, japan.id, payer: 2, payee: 1, 22, "5")
    japan.cy.send(Server.travelers.remove(japan.id, 2))
    japan.ann.send(Server.travelers.hand_over_purse(japan.id, 1))

    tab = japan.open(japan.bo, "/history")
    expect tab.texts(css(".history strong, .history small")) == [
      "Ann handed the purse to Bo",
      "Cy left the trip",
      "Bo recorded a repayment",
      "Cy paid Bo $5.00 · Feb 22, 2027",
      "Ann removed a purchase",
      "Tea · ¥900 for Ann, Bo, Cy · Food & drink · Feb 21, 2027",
      "Ann corrected a purchase",
      "Tea · ¥400 for Ann, Bo, Cy · Food & drink · Feb 21, 2027",
      "Tea · ¥900 for Ann, Bo, Cy · Food & drink · Feb 21, 2027",
      "Ann recorded a purchase",
      "Tea · ¥400 for Ann, Bo, Cy · Food & drink · Feb 21, 2027",
      "Ann accepted Bo's exchange",
      "¥10,000 for $80.00 · Feb 20, 2027",
      "Bo recorded an exchange",
      "¥10,000 for $80.00 · Feb 20, 2027",
      "Cy joined the trip",
      "Bo joined the trip",
    ]
  })
}

test "everyone can see who recorded a false exchange, and who turned it down" with test_tabs {
  play(() => {
    japan = to_japan()
    japan.turn_down(japan.record(japan.cy, 1, "1", "9000"))
    expect japan.open(japan.bo, "/history").texts(css(".history strong, .history small"))[..4] == [
      "Ann turned down Cy's exchange",
      "¥1 for $9,000.00 · Feb 1, 2027",
      "Cy recorded an exchange",
      "¥1 for $9,000.00 · Feb 1, 2027",
    ]
  })
}

test "each closing is told with the figures that it had, and each reopening" with test_tabs {
  play(() => {
    japan = at_the_end()
    japan.close(japan.ann, all_changed_back())
    japan.ann.send(Server.travelers.hand_over_purse(japan.id, 2))
    japan.reopen(japan.cy)
    _ = japan.cy.send(Server.purchases.record(japan.id, bought("Taxi", 4, "3000")))
    japan.close(japan.cy, ClosingForm {
      ..all_changed_back(),
      date: february(6),
      changed_back: "16000",
    })

    tab = japan.open(japan.bo, "/history")
    expect tab.texts(css(".history li > div > strong"))[..5] == [
      "Cy closed the purse",
      "Cy recorded a purchase",
      "Cy reopened the purse",
      "Ann handed the purse to Cy",
      "Ann closed the purse",
    ]
    expect tab.texts(css(".history small"))[0] == "Feb 6, 2027"
    expect tab.texts(css(".closing-figures .line > *")) == [
      "¥16,000 was left",
      "$132.00",
      "¥16,000 was changed back, and Ann has the money",
      "$123.00",
      "A loss, shared by Ann, Bo, Cy",
      "$9.00",
      "¥19,000 was left",
      "$153.00",
      "¥19,000 was changed back, and Ann has the money",
      "$123.00",
      "A loss, shared by Ann, Bo, Cy",
      "$30.00",
    ]
  })
}

test "each new headcount is told, with what it was before" with test_tabs {
  play(() => {
    japan = to_japan()
    for headcount in 1..=2 { japan.count_as(japan.ann, 1, headcount) }
    japan.count_as(japan.ann, 1, 1)
    expect japan.open(japan.bo, "/history").texts(css(".history strong"))[..3] == [
      "Ann set Bo to count as 1 person, instead of 2",
      "Ann set Bo to count as 2 people, instead of 1",
      "Cy joined the trip",
    ]
  })
}

test "a long history comes in pages" with test_tabs {
  play(() => {
    japan = to_japan()
    for _ in 0..49 { _ = japan.record(japan.bo, 20, "100", "1") }
    tab = japan.open(japan.bo, "/history")
    expect tab.count(css(".history li")) == 50
    tab.click("Older")
    expect tab.texts(css(".history strong")) == ["Bo joined the trip"]
  })
}
