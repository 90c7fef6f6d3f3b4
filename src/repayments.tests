import test_tabs { css }
import server/scenarios
import ./group { after_three_days, column, repay, to_japan }
import ./main { play }
import ./travelers

with scenarios

test "only its two sides record or remove a repayment" {
  play(() => {
    japan = to_japan()
    expect repay(japan.ann, japan.id, payer: 1, payee: 2, 28, "10") fails e and e.kind is :forbidden
    removing =
      Server.repayments.remove(japan.id, repay(japan.bo, japan.id, payer: 1, payee: 2, 28, "10"))
    expect japan.ann.send(removing) fails e and e.kind is :forbidden
    japan.cy.send(removing)
    expect japan.bo.send(removing) fails e and e.message == "That repayment has been removed."
  })
}

test "the holder stands in for someone who has no account" {
  play(() => {
    japan = to_japan()
    japan.ann.send(Server.travelers.add(japan.id, "Di"))
    expect repay(japan.cy, japan.id, payer: 3, payee: 1, 28, "10") fails e and e.kind is :forbidden
    _ = repay(japan.ann, japan.id, payer: 3, payee: 1, 28, "10")
  })
}

test "a repayment is between two people on the trip" {
  play(() => {
    japan = to_japan()
    for payee in [1, 3] {
      expect repay(japan.bo, japan.id, payer: 1, payee: payee, 28, "10") fails e
        and e.message.contains("two different people")
    }
  })
}

// ## Through the page

test "Ann pays in part and then in full, until nobody owes anything" with test_tabs {
  play(() => {
    japan = after_three_days()
    (tab, transfers) = (japan.open(japan.ann, "/settle"), css(".transfers div, .transfers strong"))
    expect tab.texts(transfers) == ["Ann pays Bo", "$41.34", "Ann pays Cy", "$7.33"]
    tab.click("New repayment")
    tab.type("Who was paid", "Cy")
    tab.type("Amount", "5")
    tab.click("Record it")
    expect tab.texts(transfers) == ["Ann pays Bo", "$41.34", "Ann pays Cy", "$2.33"]
    expect column(tab, 2) == ["$100.00", "$80.00", "$160.00"]
    expect column(tab, 3) == ["−$100.00", "$0.00", "−$130.00"]
    expect column(tab, 4) == ["−$48.67", "−$38.66", "−$22.67"]
    expect column(tab, 5) == ["+$5.00", "$0.00", "−$5.00"]
    expect column(tab, 6) == ["−$43.67", "+$41.34", "+$2.33"]

    for payee in ["Bo", "Cy"] {
      tab.click("Mark paid: Ann pays {payee}")
      tab.click("Record it")
    }

    expect tab.is_visible("Nobody owes anything.")
    expect tab.texts(css(".repayments strong")) == ["$2.33", "$41.34", "$5.00"]
    tab.click("Overview")
    expect tab.texts(css(".my-balance h2, .my-balance dd"))
      == ["You're even", "$0.00", "−$48.67", "+$48.67"]
  })
}

test "if both sides record a repayment at once, it only counts once" with test_tabs {
  play(() => {
    japan = after_three_days()
    (ann, bo) = (japan.open(japan.ann, "/settle"), japan.open(japan.bo, "/settle"))
    expect not bo.is_visible("Mark paid: Ann pays Cy")
    for tab in [ann, bo] { tab.click("Mark paid: Ann pays Bo") }
    for tab in [ann, bo] { tab.click("Record it") }
    expect bo.has_text(css("dialog"), "has just been recorded")
    expect japan.trip().book.repayments.size == 1

    bo.click("Cancel")
    bo.click("Remove: Ann paid Bo")
    bo.click("Remove")
    expect bo.is_visible("Ann pays Bo")
  })
}

test "whoever keeps the cash that's left pays what it cost" with test_tabs {
  play(() => {
    japan = after_three_days()
    _ = japan.buy("Leftovers", 23, "35500", [1], :handed_out)
    tab = japan.open(japan.bo, "/settle")
    expect column(tab, 6) == ["+$51.33", "−$188.66", "+$137.33"]
    expect tab.texts(css(".transfers div")) == ["Bo pays Cy", "Bo pays Ann"]
  })
}

test "How it adds up keeps a long name whole" with test_tabs {
  play(() => {
    japan = after_three_days()
    japan.ann.send(Server.travelers.add(japan.id, "Maximiliana"))
    tab = japan.open(japan.ann, "/settle")
    for width in [1_100, 900] {
      tab.resize(width, 1_200)
      [ann, _, _, maximiliana] = tab.bounding_boxes(css("td .titled strong")) else never
      expect maximiliana.height == ann.height
    }
  })
}
