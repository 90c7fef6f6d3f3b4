import test_tabs { css }
import server/scenarios
import ./group { Group, to_japan }
import ./main { play }
import ./travelers

with scenarios

// Some of Bo's cash has paid for a dinner, and Ann has removed him.
fn without_bo() -> Group {
  japan = to_japan()
  _ = (japan.exchange(japan.bo, 2, "10000", "70"), japan.dine())
  japan.ann.send(Server.travelers.remove(japan.id, 1))
  japan
}

// ## Through the page

test "someone who's removed finds what they're owed among their trips" with test_tabs {
  play(() => {
    tab = without_bo().bo.open_tab("/")
    expect tab.texts(css(".trip-cards h2, dt, dd"))
      == ["Japan", "You're owed", "$21.00", "Yours in the purse", "¥4,000"]
  })
}
