import test_tabs { css, open_tab }
import server/scenarios
import ./account { join_by_form, joined }
import ./group { to_japan }
import ./main { play }

with scenarios

test "a newcomer starts a trip, which nobody else is shown" with test_tabs {
  play(() => {
    tab = open_tab("/")
    join_by_form(tab, "Ann")
    expect tab.is_visible("Where are you off to?")
    tab.click("New trip")
    tab.type("Trip name", "Japan")
    tab.type("Currency you'll spend there", "yen")
    tab.press("enter")
    tab.type("Currency you'll settle up in at home", "usd")
    tab.press("enter")
    tab.click("Start trip")
    tab.visit("/")
    expect tab.texts(css(".trip-cards h2")) == ["Japan"] and tab.is_visible("USD → JPY")
    expect joined("Bo").send(Server.trips.mine()).is_empty()
  })
}

test "a trip needs two different currencies from the list" {
  play(() => {
    ann = joined("Ann")
    expect ann.send(Server.trips.start("Home", "USD", "USD")) fails e
      and e.message == "Choose a currency other than your home one."
    expect ann.send(Server.trips.start("Narnia", "USD", "XXX")) fails e
      and e.message == "Choose a currency from the list."
  })
}

test "only the holder renames a trip, or deletes an empty one" with test_tabs {
  play(() => {
    japan = to_japan()
    expect japan.bo.send(Server.trips.rename(japan.id, Edit.of("Japan", "Mine"))) fails e
      and e.kind is :forbidden
    expect japan.bo.send(Server.trips.delete(japan.id)) fails e and e.kind is :forbidden

    tab = japan.open(japan.ann, "/travelers")
    tab.type("Trip name", "Kyoto")
    tab.click("Rename")
    expect japan.trip().name == "Kyoto"
    tab.click("Delete this trip")
    tab.click("Delete")
    expect tab.is_visible("Where are you off to?") and japan.bo.send(Server.trips.mine()).is_empty()
  })
}
