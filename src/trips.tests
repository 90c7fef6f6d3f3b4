import test_tabs { BrowserTab, css, open_tab }
import server/scenarios { TestClient, becomes_true }
import ../share/currencies
import ./account { join_by_form, joined }
import ./group { Group, repay, to_japan }
import ./main { play }
import ./repayments
import ./travelers

with scenarios

test "a newcomer starts a trip, which nobody else is shown" with test_tabs {
  play(() => {
    tab = open_tab("/")
    join_by_form(tab, "Ann")
    expect tab.is_visible("Where are you off to?")
    tab.click("New trip")
    tab.type("Trip name", "Japan")
    tab.type("Currency you'll spend there", "yen")
    tab.press("enter")
    tab.type("Currency you'll settle up in at home", "usd")
    tab.press("enter")
    tab.click("Start trip")
    expect tab.is_visible("Fill the purse")
    tab.visit("/")
    expect tab.texts(css(".trip-cards h2")) == ["Japan"] and tab.is_visible("USD → JPY")
    expect joined("Bo").send(Server.trips.mine()).is_empty()
  })
}

const currency_fields: List<Text> = [
  "Currency you'll spend there",
  "Currency you'll settle up in at home",
]

fn starting_a_trip() -> BrowserTab {
  tab = joined("Ann").open_tab("/")
  tab.click("New trip")
  tab
}

fn choose(tab: BrowserTab, field: Str, typed: Str) -> Text {
  tab.type(field, typed)
  tab.press("enter")
  tab.value(field)
}

test "a currency's code comes before the names that have those letters" with test_tabs {
  play(() => {
    tab = starting_a_trip()
    for field in currency_fields {
      tab.type(field, "krone")
      expect tab.texts(css("[role=option]")) == ["Danish krone (DKK)", "Norwegian krone (NOK)"]
      tab.type(field, "ron")
      expect tab.texts(css("[role=option]")) == [
        "Romanian leu (RON)", "Danish krone (DKK)", "Icelandic króna (ISK)",
        "Norwegian krone (NOK)", "Swedish krona (SEK)",
      ]
      expect choose(tab, field, "yen") == "Japanese yen (JPY)"
    }

    expect choose(tab, currency_fields[0], "RON") == "Romanian leu (RON)"
    expect choose(tab, currency_fields[1], "NAD") == "Namibian dollar (NAD)"
    tab.type("Trip name", "Romania")
    tab.click("Start trip")
    tab.visit("/")
    expect tab.is_visible("NAD → RON")
  })
}

test "every code chooses its own currency, in capitals or small letters" with test_tabs {
  set_time_limit(2m)
  play(() => {
    (tab, field) = (starting_a_trip(), currency_fields[each(0, 1)])
    for currency in currencies.known {
      for typed in [currency.code, currency.code.lower_ascii()] {
        expect choose(tab, field, typed) == "{currency.name} ({currency.code})"
      }
    }
  })
}

test "a trip needs two different currencies from the list" {
  play(() => {
    ann = joined("Ann")
    expect ann.send(Server.trips.start("Home", "USD", "USD")) fails e
      and e.message == "Choose a currency other than your home one."
    expect ann.send(Server.trips.start("Narnia", "USD", "XXX")) fails e
      and e.message == "Choose a currency from the list."
  })
}

test "only the holder renames a trip, or deletes an empty one" with test_tabs {
  play(() => {
    japan = to_japan()
    expect japan.bo.send(Server.trips.rename(japan.id, Edit.of("Japan", "Mine"))) fails e
      and e.kind is :forbidden
    expect japan.bo.send(Server.trips.delete(japan.id)) fails e and e.kind is :forbidden

    tab = japan.open(japan.ann, "/travelers")
    tab.type("Trip name", "Kyoto")
    tab.click("Rename")
    expect japan.trip().name == "Kyoto"
    tab.click("Delete this trip")
    tab.click("Delete")
    expect tab.is_visible("Where are you off to?") and japan.bo.send(Server.trips.mine()).is_empty()
  })
}

fn check_is_kept(japan: Group, holder: TestClient) {
  expect holder.send(Server.trips.delete(japan.id)) fails e
    and e.message.contains("can't be deleted")
}

test "the record of an advance can't be wiped out with the trip" with test_tabs {
  play(() => {
    japan = to_japan()
    id = repay(each(japan.bo, japan.ann), japan.id, payer: 1, payee: 0, 1, "200")
    japan.ann.send(Server.repayments.remove(japan.id, id))
    check_is_kept(japan, japan.ann)
    expect not japan.open(japan.ann, "/travelers").is_visible("Delete this trip")
  })
}

test "nor can that of an exchange that was turned down" {
  play(() => {
    japan = to_japan()
    japan.turn_down(japan.record(japan.cy, 1, "10000", "70"))
    check_is_kept(japan, japan.ann)
  })
}

test "handing the purse on doesn't get round that, even to whoever takes the contributor's name" {
  play(() => {
    (japan, mal) = (to_japan(), joined("Mal"))
    japan.turn_down(japan.record(japan.cy, 1, "10000", "70"))
    japan.ann.send(Server.travelers.free_name(japan.id, 2))
    mal.send(Server.travelers.join(japan.id, japan.trip().invite_code, each("Mal", "Cy")))
    japan.ann.send(
      Server.travelers.hand_over_purse(japan.id, mal.send(Server.trips.one(japan.id)).me)
    )
    check_is_kept(japan, mal)
  })
}

test "whose exchanges are someone else's depends on who holds the purse now" {
  play(() => {
    japan = to_japan()
    id = japan.record(japan.bo, 1, "10000", "70")
    check_is_kept(japan, japan.ann)
    japan.ann.send(Server.travelers.hand_over_purse(japan.id, 1))
    expect japan.trip().book.waiting.has(id)
    japan.bo.send(Server.trips.delete(japan.id))
  })
}

test "the holder's own locked cash doesn't keep a trip that has no purchases now" with test_tabs {
  play(() => {
    japan = to_japan()
    (_, dinner) = (japan.exchange(japan.ann, 2, "10000", "70"), japan.dine())
    check_is_kept(japan, japan.ann)
    tab = japan.open(japan.ann, "/travelers")
    expect not tab.is_visible("Delete this trip")

    japan.remove_purchase(dinner)
    expect becomes_true(15s, () => tab.is_visible("Delete this trip"))
    tab.click("Delete this trip")
    tab.click("Delete")
    expect tab.is_visible("Where are you off to?") and japan.bo.send(Server.trips.mine()).is_empty()
  })
}
