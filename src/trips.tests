import test_tabs { BrowserTab, css, open_tab }
import server/scenarios { TestClient, becomes_true }
import ../share/currencies
import ./account { join_by_form, joined }
import ./group { Group, after_three_days, repay, set_off, to_japan }
import ./main { play }
import ./repayments
import ./travelers

with scenarios

test "a newcomer starts a trip, which nobody else is shown" with test_tabs {
  play(() => {
    tab = open_tab("/")
    join_by_form(tab, "Ann")
    expect tab.is_visible("Where are you off to?")
    tab.click("New trip")
    tab.type("Trip name", "Japan")
    tab.type("Currency you'll spend there", "yen")
    tab.press("enter")
    tab.type("Currency you'll settle up in at home", "usd")
    tab.press("enter")
    tab.click("Start trip")
    expect tab.is_visible("Fill the purse")
    tab.visit("/")
    expect tab.texts(css(".trip-cards h2")) == ["Japan"] and tab.is_visible("USD → JPY")
    expect joined("Bo").send(Server.trips.mine()).is_empty()
  })
}

const currency_fields: List<Text> = [
  "Currency you'll spend there",
  "Currency you'll settle up in at home",
]

fn starting_a_trip() -> BrowserTab {
  tab = joined("Ann").open_tab("/")
  tab.click("New trip")
  tab
}

fn choose(tab: BrowserTab, field: Str, typed: Str) -> Text {
  tab.type(field, typed)
  tab.press("enter")
  tab.value(field)
}

test "a currency's code comes before the names that have those letters" with test_tabs {
  play(() => {
    tab = starting_a_trip()
    for field in currency_fields {
      tab.type(field, "krone")
      expect tab.texts(css("[role=option]")) == ["Danish krone (DKK)", "Norwegian krone (NOK)"]
      tab.type(field, "ron")
      expect tab.texts(css("[role=option]")) == [
        "Romanian leu (RON)", "Danish krone (DKK)", "Icelandic króna (ISK)",
        "Norwegian krone (NOK)", "Swedish krona (SEK)",
      ]
      expect choose(tab, field, "yen") == "Japanese yen (JPY)"
    }

    expect choose(tab, currency_fields[0], "RON") == "Romanian leu (RON)"
    expect choose(tab, currency_fields[1], "NAD") == "Namibian dollar (NAD)"
    tab.type("Trip name", "Romania")
    tab.click("Start trip")
    tab.visit("/")
    expect tab.is_visible("NAD → RON")
  })
}

test "every code chooses its own currency, in capitals or small letters" with test_tabs {
  set_time_limit(2m)
  play(() => {
    (tab, field) = (starting_a_trip(), currency_fields[each(0, 1)])
    for currency in currencies.known {
      for typed in [currency.code, currency.code.lower_ascii()] {
        expect choose(tab, field, typed) == "{currency.name} ({currency.code})"
      }
    }
  })
}

test "a trip needs two different currencies from the list" {
  play(() => {
    ann = joined("Ann")
    expect ann.send(Server.trips.start("Home", "USD", "USD")) fails e
      and e.message == "Choose a currency other than your home one."
    expect ann.send(Server.trips.start("Narnia", "USD", "XXX")) fails e
      and e.message == "Choose a currency from the list."
  })
}

test "only the holder renames a trip, or deletes an empty one" with test_tabs {
  play(() => {
    japan = to_japan()
    expect japan.bo.send(Server.trips.rename(japan.id, Edit.of("Japan", "Mine"))) fails e
      and e.kind is :forbidden
    expect japan.bo.send(Server.trips.delete(japan.id)) fails e and e.kind is :forbidden

    tab = japan.open(japan.ann, "/travelers")
    tab.type("Trip name", "Kyoto")
    tab.click("Rename")
    expect japan.trip().name == "Kyoto"
    tab.click("Delete this trip")
    tab.click("Delete")
    expect tab.is_visible("Where are you off to?") and japan.bo.send(Server.trips.mine()).is_empty()
  })
}

fn check_is_kept(japan: Group, holder: TestClient) {
  expect holder.send(Server.trips.delete(japan.id)) fails e
    and e.message.contains("can't be deleted")
}

test "the record of an advance can't be wiped out with the trip" with test_tabs {
  play(() => {
    japan = to_japan()
    id = repay(each(japan.bo, japan.ann), japan.id, payer: 1, payee: 0, 1, "200")
    japan.ann.send(Server.repayments.remove(japan.id, id))
    check_is_kept(japan, japan.ann)
    expect not japan.open(japan.ann, "/travelers").is_visible("Delete this trip")
  })
}

test "nor can that of an exchange that was turned down" {
  play(() => {
    japan = to_japan()
    japan.turn_down(japan.record(japan.cy, 1, "10000", "70"))
    check_is_kept(japan, japan.ann)
  })
}

test "handing the purse on doesn't get round that, even to whoever takes the contributor's name" {
  play(() => {
    (japan, mal) = (to_japan(), joined("Mal"))
    japan.turn_down(japan.record(japan.cy, 1, "10000", "70"))
    japan.ann.send(Server.travelers.free_name(japan.id, 2))
    mal.send(Server.travelers.join(japan.id, japan.trip().invite_code, each("Mal", "Cy")))
    japan.ann.send(
      Server.travelers.hand_over_purse(japan.id, mal.send(Server.trips.one(japan.id)).me)
    )
    check_is_kept(japan, mal)
  })
}

test "whose exchanges are someone else's depends on who holds the purse now" {
  play(() => {
    japan = to_japan()
    id = japan.record(japan.bo, 1, "10000", "70")
    check_is_kept(japan, japan.ann)
    japan.ann.send(Server.travelers.hand_over_purse(japan.id, 1))
    expect japan.trip().book.waiting.has(id)
    japan.bo.send(Server.trips.delete(japan.id))
  })
}

test "the holder's own locked cash doesn't keep a trip that has no purchases now" with test_tabs {
  play(() => {
    japan = to_japan()
    (_, dinner) = (japan.exchange(japan.ann, 2, "10000", "70"), japan.dine())
    check_is_kept(japan, japan.ann)
    tab = japan.open(japan.ann, "/travelers")
    expect not tab.is_visible("Delete this trip")

    japan.remove_purchase(dinner)
    expect becomes_true(15s, () => tab.is_visible("Delete this trip"))
    tab.click("Delete this trip")
    tab.click("Delete")
    expect tab.is_visible("Where are you off to?") and japan.bo.send(Server.trips.mine()).is_empty()
  })
}

test "each traveler sees what they owe or are owed, and whose money is in the purse"
    with test_tabs {
  play(() => {
    japan = after_three_days()
    (ann, bo) = (japan.open(japan.ann), japan.open(japan.bo))
    balance = css(".my-balance h2, .my-balance p, .my-balance dd")
    expect ann.texts(balance) == ["You owe", "$48.67", "$0.00", "−$48.67"]
    expect bo.texts(balance) == ["You're owed", "$41.34", "+$80.00", "−$38.66"]
    expect bo.texts(css(".standings small")) == ["owes", "is owed", "is owed"]
    expect bo.texts(css(".standings .number")) == ["$48.67", "$41.34", "$7.33"]

    expect ann.texts(css(".purse .headline, .purse span"))
      == ["¥35,500", "¥16,000 is yours", "cost $100.00", "¥19,500 is Cy's", "cost $130.00"]
    expect ann.is_visible("Add purchase") and not bo.is_visible("Add purchase")

    bo.visit("/")
    expect bo.texts(css("dt, dd")) == ["You're owed", "$41.34", "In the purse", "¥35,500"]
  })
}

test "someone who has changed money twice is shown what's left of both" with test_tabs {
  play(() => {
    japan = after_three_days()
    _ = japan.exchange(japan.cy, 23, "7000", "50")
    expect japan.open(japan.cy).texts(css(".purse .headline, .purse span"))
      == ["¥42,500", "¥16,000 is Ann's", "cost $100.00", "¥26,500 is yours", "cost $180.00"]
  })
}

test "the overview shows what was put in as the spending plus the cash left" with test_tabs {
  play(() => {
    japan = after_three_days()
    tab = japan.open(japan.cy)
    expect tab.texts(css(".sum dd"))
      == ["¥50,000", "$340.00", "¥14,500", "$110.00", "¥35,500", "$230.00"]
    expect tab.is_visible("The next ¥19,500 is Cy's, at $1 = ¥150.00.")
    expect tab.texts(css(".spending strong, .spending .number"))
      == ["Food & drink", "$68.00", "Transport", "$32.00", "Sights", "$10.00"]
  })
}

// Gives the width of `part` in each of a list's three items.
fn widths(tab: BrowserTab, list: Str, part: Str = "") -> List<Text> {
  [1, 2, 3].map(number => {
    style = tab.attribute(css("{list} li:nth-child({number}) {part}"), "style") else ""
    Text(style.replace("width:", "").replace(";", "").trim())
  })
}

test "the overview's drawings are to scale" with test_tabs {
  play(() => {
    japan = after_three_days()
    tab = japan.open(japan.cy)
    expect widths(tab, ".queue", ".note") == ["20%", "48%", "32%"]
    expect widths(tab, ".queue", ".note span") == ["100%", "18.7%", "0%"]
    expect widths(tab, ".standings", ".seesaw span") == ["50%", "42.4%", "7.5%"]
    expect tab.count(css(".owes")) == 1 and tab.count(css(".standings li:first-child .owes")) == 1
    expect widths(tab, ".spending", ".bar span") == ["61.8%", "29%", "9%"]
  })
}

test "on a phone, every rate can be read, and the three totals are apart" with test_tabs {
  play(() => {
    morocco = set_off("Morocco", "GBP", "MAD")
    _ = morocco.exchange(morocco.bo, 1, "3500", "280.15")
    _ = morocco.exchange(morocco.cy, 2, "300", "25")
    _ = morocco.exchange(morocco.ann, 3, "8950.50", "718.73")
    _ = morocco.buy("Riad", 3, "10040")
    tab = morocco.open(morocco.ann)
    tab.resize(each(320, 390), 800)
    expect tab.texts(css(".queue small")).size == 3
    expect not tab.overflows_horizontally(css(".queue small, .card, .sum, .sum dd, html"))
    for boxes in [tab.bounding_boxes(css(".queue small")), tab.bounding_boxes(css(".sum > div"))] {
      expect [1, 2].all(at => boxes[at].y >= boxes[at - 1].y + boxes[at - 1].height)
    }
  })
}
