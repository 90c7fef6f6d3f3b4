import tasks
import test_tabs { BrowserTab, css, open_blank_tab }
import server/scenarios { becomes_true, kill, start, wait }
import ../share/amounts
import ./account { joined, sign_in_by_form }
import ./exchanges
import ./group {
  Group, after_three_days, at_the_end, bought, column, february, in_morocco, set_off, to_japan,
}
import ./main { play }
import ./travelers

with scenarios

test "a purchase can't exceed the cash in the purse on its date" {
  play(() => {
    japan = to_japan()
    _ = (japan.exchange(japan.bo, 20, "10000", "80"), japan.exchange(japan.cy, 22, "30000", "200"))
    _ = japan.buy("Train", 20, "4000")
    expect japan.buy("Dinner", 21, "6001") fails e
      and e.message.starts_with("The purse only had 6,000 JPY on Feb 21.")
    expect japan.buy("Gum", 19, "1") fails e and e.message.starts_with("The purse only had 0 JPY")
    _ = japan.buy("Dinner", 21, "6000")
  })
}

test "an earlier purchase, new or corrected, can't leave a later one short" {
  play(() => {
    japan = to_japan()
    _ = japan.exchange(japan.bo, 20, "10000", "80")
    (train, _) = (japan.buy("Train", 20, "4000"), japan.buy("Dinner", 22, "5000"))
    refusal = "That would leave the purse 500 JPY short for “Dinner” on Feb 22."
    expect japan.buy("Taxi", 21, "1500") fails e and e.message == refusal

    dearer = Edit.of(bought("Train", 20, "4000"), bought("Train", 20, "5500"))
    expect japan.ann.send(Server.purchases.correct(japan.id, train, dearer)) fails e
      and e.message == refusal
    expect japan.trip().book.cash_spent() == 9_000
  })
}

test "a refusal names the waiting cash that's dated on or before the purchase" {
  play(() => {
    japan = to_japan()
    _ = japan.exchange(japan.ann, 20, "10000", "80")
    (train, _) = (japan.buy("Train", 20, "4000"), japan.buy("Dinner", 23, "5000"))
    _ = (japan.record(japan.cy, 21, "700", "5"), japan.record(japan.bo, 20, "5000", "40"))
    _ = japan.record(japan.cy, 22, "900", "7")
    expect japan.buy("Gum", 19, "1") fails e and not e.message.contains("Waiting")
    expect japan.buy("Taxi", 21, each("1001", "6001")) fails e
      and e.message.ends_with(" Waiting for you to accept: Bo's 5,000 JPY, Cy's 700 JPY.")

    dearer = Edit.of(bought("Train", 20, "4000"), bought("Train", 20, "10001"))
    expect japan.ann.send(Server.purchases.correct(japan.id, train, dearer)) fails e
      and e.message.ends_with(" Waiting for you to accept: Bo's 5,000 JPY.")
  })
}

test "only the holder enters, corrects or removes a purchase" {
  play(() => {
    japan = to_japan()
    _ = japan.exchange(japan.bo, 20, "10000", "80")
    (id, tea) = (japan.buy("Tea", 20, "400"), bought("Tea", 20, "400"))
    seen = Seen.of(japan.trip().book.purchases[id])
    expect japan.bo.send(Server.purchases.record(japan.id, tea)) fails e and e.kind is :forbidden
    expect japan.bo.send(Server.purchases.correct(japan.id, id, Edit.of(tea, tea))) fails e
      and e.kind is :forbidden
    expect japan.bo.send(Server.purchases.remove(japan.id, id, seen)) fails e
      and e.kind is :forbidden
  })
}

test "nobody is charged twice for a purchase, and no stranger at all" {
  play(() => {
    japan = to_japan()
    _ = japan.exchange(japan.bo, 20, "10000", "80")
    id = japan.buy("Tea", 20, "400", [1, 0, 1])
    expect japan.trip().book.purchases[id].sharers == [0, 1]
    expect japan.buy("Tea", 20, "400", [3]) fails e and e.message.contains("on this trip")
  })
}

test "of five purchases at once, only as many succeed as the purse can pay for" {
  play(() => {
    japan = to_japan()
    _ = japan.exchange(japan.bo, 20, "10000", "80")
    simulate(only: [], () => {
      buying = Server.purchases.record(japan.id, bought("Tea", 20, "3000"))
      replies = tasks.map_index(5, _ => japan.ann.post_call(buying))
      expect replies.count(reply => reply.status() == 200) == 3
    })
  })
}

test "cash isn't both spent and taken back, if Ann and Bo act at once" {
  play(() => {
    japan = to_japan()
    id = japan.exchange(japan.bo, 20, "10000", "80")
    buying = Server.purchases.record(japan.id, bought("Tea", 20, "400"))
    removing = Server.exchanges.remove(japan.id, id, Seen.of(japan.trip().book.exchanges[id]))
    simulate(only: [], () => {
      replies = tasks.map_index(2, i => if i == 0 {
        japan.ann.post_call(buying)
      } else {
        japan.bo.post_call(removing)
      })

      expect replies.count(reply => reply.status() == 200) == 1
      expect japan.trip().book.exchanges.size == japan.trip().book.purchases.size
    })
  })
}

test "a purchase is saved once, through a crash, a failing disk or a restart" {
  play(() => {
    japan = to_japan()
    _ = japan.exchange(japan.bo, 20, "10000", "80")
    same_call = japan.ann.with_header("idempotency-key", "tea")
    buying = Server.purchases.record(japan.id, bought("Tea", 20, "400"))
    _ = simulate(() => same_call.post_call(buying))
    kill()
    start([])
    _ = same_call.send(buying)
    expect japan.trip().book.cash_spent() == 400
  })
}

// ## Through the page

test "purchases are listed newest first, with their cost and the reader's share" with test_tabs {
  play(() => {
    japan = after_three_days()
    tab = japan.open(japan.bo, "/purchases")
    expect tab.texts(css(".titled strong")) == ["Temple", "Dinner", "Train"]
    expect tab.texts(css(".titled small")) == ["Ann", "Ann, Bo, Cy", "Ann, Bo"]
    expect column(tab, 3) == ["Cy", "Bo, Cy", "Bo"]
    expect column(tab, 4) == ["¥1,500", "¥9,000", "¥4,000"]
    expect column(tab, 5) == ["$10.00", "$68.00", "$32.00"]
    expect column(tab, 6) == ["–", "$22.66", "$16.00"]
  })
}

test "a dinner's receipt shows both exchanges that it drew on, and each share" with test_tabs {
  play(() => {
    japan = after_three_days()
    tab = japan.open(japan.bo, "/purchases")
    tab.click("Open Dinner")
    expect tab.texts(css(".draw > span"))
      == ["¥6,000 from Bo at $1 = ¥125.00", "$48.00", "¥3,000 from Cy at $1 = ¥150.00", "$20.00"]
    expect tab.texts(css(".shares .number")) == ["$22.67", "$22.66", "$22.67"]
    expect ["Add purchase", "Correct", "Remove"].all(label => not tab.is_visible(label))
  })
}

test "the holder sees the price as they type, and the others see the purchase come" with test_tabs {
  play(() => {
    japan = after_three_days()
    (tab, cy) = (japan.open(japan.ann, "/purchases"), japan.open(japan.cy, "/purchases"))
    tab.click("Add purchase")
    expect tab.is_visible("The purse has ¥35,500.")
    tab.type("Cash paid", "21,100")
    tab.type("What for", "Inn")
    tab.click("Bo")
    expect tab.texts(css(".total strong")) == ["$140.00"] and tab.is_visible("about $70.00 each")
    tab.click("Pay from the purse")
    expect becomes_true(15s, () => cy.is_visible("Open Inn")) and column(cy, 6)[0] == "$70.00"
  })
}

test "a purchase that's too dear, or that nobody shares, is explained" with test_tabs {
  play(() => {
    japan = after_three_days()
    tab = japan.open(japan.ann, "/purchases")
    tab.click("Add purchase")
    tab.type("Cash paid", "40000")
    tab.type("What for", "Sword")
    expect tab.is_visible("The purse only has ¥35,500 on that day.")
    tab.click("Pay from the purse")
    expect tab.has_text(css(".field-error"), "The purse only had 35,500 JPY on Mar 1.")

    tab.type("Cash paid", "400")
    for name in ["Ann", "Bo", "Cy"] { tab.click(name) }
    tab.click("Pay from the purse")
    expect tab.has_text(css("dialog"), "Tick at least one person.")
  })
}

test "the form prices an earlier purchase, which then makes a later one dearer" with test_tabs {
  play(() => {
    japan = at_the_end()
    tab = japan.open(japan.ann, "/purchases")
    tab.click("Add purchase")
    tab.type("Date", "2027-02-02")
    tab.type("What for", "Inn")
    tab.type("Cash paid", "20001")
    expect tab.is_visible("The purse only has ¥20,000 on that day.")
    tab.type("Cash paid", "19001")
    expect tab.is_visible("That would leave too little for “Dinner” on Feb 3.")
    tab.type("Cash paid", "19000")
    expect tab.texts(css(".draw > span"))
      == ["¥10,000 from Bo at $1 = ¥142.86", "$70.00", "¥9,000 from Cy at $1 = ¥125.00", "$72.00"]
    expect tab.is_visible("about $47.34 each")
    tab.click("Pay from the purse")
    expect listed(tab) == ["Dinner", "Inn"] and column(tab, 5) == ["$53.00", "$142.00"]
  })
}

test "the holder corrects a purchase and removes it, and the dinner is priced again"
    with test_tabs {
  play(() => {
    japan = after_three_days()
    tab = japan.open(japan.ann, "/purchases")
    tab.click("Open Train")
    tab.click("Correct")
    tab.type("Cash paid", "7000")
    tab.click("Save")
    expect column(tab, 5) == ["$10.00", "$64.00", "$56.00"]
    tab.click("Remove")
    tab.click("Remove it")
    expect column(tab, 5) == ["$11.33", "$72.00"] and tab.count(css("dialog")) == 0
  })
}

test "a purchase is added once, whatever the network does" with test_tabs {
  play(() => {
    japan = after_three_days()
    tab = japan.open(japan.ann, "/purchases")
    tab.click("Add purchase")
    tab.type("Cash paid", "400")
    tab.type("What for", "Tea")
    tab.set_network(each(:lost_request(1), :lost_reply(1), :repeat(5s)))
    tab.click("Pay from the purse")
    wait(45s)
    expect japan.trip().book.purchases.size == 4 and tab.is_visible("Open Tea")
  })
}

test "a new purchase starts with the local date, and those still on the trip" with test_tabs {
  play(() => {
    japan = after_three_days()
    japan.cy.send(Server.travelers.remove(japan.id, 2))
    wait(7h)  // It's now past midnight in Tokyo, but not in UTC.
    tab = open_blank_tab()
    tab.set_time_zone("Asia/Tokyo")
    tab.visit("/trips/{japan.id}")
    sign_in_by_form(tab, "Ann", "a-password")
    tab.click("Add purchase")
    tab.type("Cash paid", "400")
    tab.type("What for", "Tea")
    tab.click("Pay from the purse")
    tea = japan.trip().book.purchases[7]
    expect "{tea.date}" == "2027-03-02" and tea.sharers == [0, 1]
  })
}

// ## Searching

fn listed(tab: BrowserTab) -> List<Text> { tab.texts(css("tbody .titled strong")) }

fn search(tab: BrowserTab, typed: Str) -> List<Text> {
  tab.type(css("input[type=search]"), typed)
  wait(1s)
  listed(tab)
}

test "a purchase is found by its price, its cost or the reader's share, which sort by size"
    with test_tabs {
  play(() => {
    morocco = in_morocco()
    tab = morocco.open(morocco.ann, "/purchases")
    for typed in ["425.50", "42.55"] { expect search(tab, typed) == ["Dinner"] }
    expect search(tab, "80.00") == ["Taxi"]
    for typed in ["2,400.00", "2400", "60.00", "marrakech"] {
      expect search(tab, typed) == ["Riad in Marrakech"]
    }

    for typed in ["42,550", "42550", "8,000"] { expect search(tab, typed).is_empty() }
    expect search(tab, "").size == 3
    for heading in ["Price", "At home", "Your share"] {
      tab.click(heading)
      expect listed(tab) == ["Taxi", "Dinner", "Riad in Marrakech"]
    }
  })
}

// There's a price and a cost of each length, from one digit to nine.
fn with_every_size(home: Str, foreign: Str) -> Group {
  world = set_off("World", home, foreign)
  trip = world.trip()
  for shift in 0..9 {
    price = amounts.plain(987_654_320 / 10.pow(shift), trip.foreign.decimals)
    cost = amounts.plain(501_350_790 / 10.pow(8 - shift), trip.home.decimals)
    _ = (world.exchange(world.ann, 1, price, cost), world.buy("Rug", 1, price))
  }

  world
}

test "each figure is found as it's shown, with or without its separators, and finds no other"
    with test_tabs {
  set_time_limit(2m)
  play(() => {
    (home, foreign, language, separator) =
      each(("USD", "KWD", "en-US", ","), ("EUR", "JPY", "en-ZA", " "), ("VND", "MAD", "en-CH", "'"))
    world = with_every_size(home, foreign)
    world.ann.open_tab("/", browser: "phone").close()  // This signs her in there.
    tab = open_blank_tab(browser: "phone")
    tab.set_language(language)
    tab.visit("/trips/{world.id}/purchases")
    figures = css("tbody td:nth-child(n+4)")
    shown = tab.texts(figures)
    expect shown.size == 27
    for figure in shown {
      for typed in [figure, figure.replace(separator, "")] {
        _ = search(tab, typed)
        expect tab.texts(figures).has(figure)
        expect tab.texts(figures).chunks(3).all(row => shows(row.join(" "), typed, separator))
      }
    }
  })
}

// The table searches word by word, and reads the date too. It takes 9.876 for 9876 as well, since
// that's how some people write it.
fn shows(row: Str, typed: Str, separator: Str) -> Bool {
  searched = "{row} {row.replace(separator, "")} 2027-02-01"
  typed.split(' ').list().all(word => {
    may_be_thousands = word.cut('.').1?.size == 3
    searched.contains(word) or (may_be_thousands and searched.contains(word.replace(".", "")))
  })
}
