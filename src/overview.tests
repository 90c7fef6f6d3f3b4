// A trip's first screen. Its waiting cash is tested in exchanges.tests, and a closed purse's
// figures in closings.tests.
import test_tabs { BrowserTab, css }
import server/scenarios
import ../share/forms { ClosingForm }
import ./group { after_three_days, all_changed_back, at_the_end, column, repay, set_off }
import ./main { play }
import ./travelers

with scenarios

test "each traveler sees what they owe or are owed, and whose money is in the purse"
    with test_tabs {
  play(() => {
    japan = after_three_days()
    (ann, bo) = (japan.open(japan.ann), japan.open(japan.bo))
    balance = css(".my-balance h2, .my-balance p, .my-balance dd")
    expect ann.texts(balance) == ["You owe", "$48.67", "$0.00", "−$48.67"]
    expect bo.texts(balance) == ["You're owed", "$41.34", "+$80.00", "−$38.66"]
    expect bo.texts(css(".standings small")) == ["owes", "is owed", "is owed"]
    expect bo.texts(css(".standings .number")) == ["$48.67", "$41.34", "$7.33"]

    expect ann.texts(css(".purse .headline, .purse span"))
      == ["¥35,500", "¥16,000 is yours", "cost $100.00", "¥19,500 is Cy's", "cost $130.00"]
    expect ann.is_visible("Add purchase") and not bo.is_visible("Add purchase")

    bo.visit("/")
    expect bo.texts(css("dt, dd")) == ["You're owed", "$41.34", "In the purse", "¥35,500"]
  })
}

test "someone who has changed money twice is shown what's left of both" with test_tabs {
  play(() => {
    japan = after_three_days()
    _ = japan.exchange(japan.cy, 23, "7000", "50")
    expect japan.open(japan.cy).texts(css(".purse .headline, .purse span"))
      == ["¥42,500", "¥16,000 is Ann's", "cost $100.00", "¥26,500 is yours", "cost $180.00"]
  })
}

test "the overview shows what was put in as the spending plus the cash left" with test_tabs {
  play(() => {
    japan = after_three_days()
    tab = japan.open(japan.cy)
    expect tab.texts(css(".sum dd"))
      == ["¥50,000", "$340.00", "¥14,500", "$110.00", "¥35,500", "$230.00"]
    expect tab.is_visible("The next ¥19,500 is Cy's, at $1 = ¥150.00.")
    expect tab.texts(css(".spending strong, .spending .number"))
      == ["Food & drink", "$68.00", "Transport", "$32.00", "Sights", "$10.00"]
  })
}

test "someone who has left is only listed while they owe or are owed" with test_tabs {
  play(() => {
    japan = at_the_end()
    _ = repay(japan.cy, japan.id, payer: 2, payee: 1, 4, "14")
    japan.cy.send(Server.travelers.remove(japan.id, 2))
    (tab, standings) = (japan.open(japan.ann), css(".standings :is(strong, small, .number)"))
    expect tab.texts(standings) == ["Ann", "owes", "$14.00", "Bo", "is owed", "$14.00"]
    expect tab.is_visible("¥10,000 is Cy's")
    tab.click("Settle up")
    expect column(tab, 6) == ["−$14.00", "+$14.00", "$0.00"]

    japan.close(japan.ann, ClosingForm { ..all_changed_back(), home_money: "156" })
    tab.visit("/trips/{japan.id}")
    expect tab.texts(standings)
      == ["Ann", "owes", "$124.00", "Bo", "is owed", "$43.00", "Cy", "is owed", "$81.00"]
    cys = japan.cy.open_tab("/statements/{japan.id}")
    expect cys.texts(css(".my-balance :is(dt, dd)"))[4..6] == ["Your share of the gain", "+$1.00"]
  })
}

// Gives the width of `part` in each of a list's three items.
fn widths(tab: BrowserTab, list: Str, part: Str = "") -> List<Text> {
  [1, 2, 3].map(number => {
    style = tab.attribute(css("{list} li:nth-child({number}) {part}"), "style") else ""
    Text(style.replace("width:", "").replace(";", "").trim())
  })
}

test "the overview's drawings are to scale" with test_tabs {
  play(() => {
    japan = after_three_days()
    tab = japan.open(japan.cy)
    expect widths(tab, ".queue", ".note") == ["20%", "48%", "32%"]
    expect widths(tab, ".queue", ".note span") == ["100%", "18.7%", "0%"]
    expect widths(tab, ".standings", ".seesaw span") == ["50%", "42.4%", "7.5%"]
    expect tab.count(css(".owes")) == 1 and tab.count(css(".standings li:first-child .owes")) == 1
    expect widths(tab, ".spending", ".bar span") == ["61.8%", "29%", "9%"]
  })
}

test "on a phone, every rate can be read, and the three totals are apart" with test_tabs {
  play(() => {
    morocco = set_off("Morocco", "GBP", "MAD")
    _ = morocco.exchange(morocco.bo, 1, "3500", "280.15")
    _ = morocco.exchange(morocco.cy, 2, "300", "25")
    _ = morocco.exchange(morocco.ann, 3, "8950.50", "718.73")
    _ = morocco.buy("Riad", 3, "10040")
    tab = morocco.open(morocco.ann)
    tab.resize(each(320, 390), 800)
    expect tab.texts(css(".queue small")).size == 3
    expect not tab.overflows_horizontally(css(".queue small, .card, .sum, .sum dd, html"))
    for boxes in [tab.bounding_boxes(css(".queue small")), tab.bounding_boxes(css(".sum > div"))] {
      expect [1, 2].all(at => boxes[at].y >= boxes[at - 1].y + boxes[at - 1].height)
    }
  })
}
