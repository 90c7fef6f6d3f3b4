// Follows the example in README.md, step by step.
import test_tabs { BrowserTab, css, open_tab }
import server/scenarios { becomes_true }
import ./account { join_by_form }
import ./main { play }

fn put_cash_in(tab: BrowserTab, cash: Str, cost: Str) {
  tab.click("Put cash in")
  tab.type("Cash you put in", cash)
  tab.type("Cost with fees", cost)
  tab.click("Put it in")
}

test "the example in README.md gives the figures that it shows" with scenarios, test_tabs {
  play(() => {
    ann = open_tab("/")
    join_by_form(ann, "Ann")
    ann.click("New trip")
    ann.type("Trip name", "Japan")
    ann.type("Currency you'll spend there", "JPY")
    ann.press("enter")
    ann.type("Currency you'll settle up in at home", "USD")
    ann.press("enter")
    ann.click("Start trip")
    ann.click("Travelers")
    ann.click("Copy link")

    link = ann.copied() else panic("she has copied it")
    bo = open_tab("/join/{link.cut_text("/join/").1 else ""}", browser: "private")
    join_by_form(bo, "Bo")
    bo.click("Join the trip")
    put_cash_in(bo, "10000", "80")

    ann.click("Overview")
    expect becomes_true(15s, () => ann.is_visible("Accept Bo's ¥10,000"))
    ann.click("Accept Bo's ¥10,000")
    put_cash_in(ann, "15000", "100")
    ann.click("Add purchase")
    ann.type("Cash paid", "13000")
    ann.type("What for", "Dinner")
    expect ann.texts(css(".draw > span, .total strong")) == [
      "¥10,000 from Bo at $1 = ¥125.00", "$80.00",
      "¥3,000 from Ann at $1 = ¥150.00", "$20.00",
      "$100.00",
    ]

    ann.click("Pay from the purse")
    expect ann.texts(css(".standings :is(strong, small, .number)"))
      == ["Ann", "owes", "$30.00", "Bo", "is owed", "$30.00"]
    expect ann.is_visible("¥12,000 is yours")
  })
}
