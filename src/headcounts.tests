// Counting a traveler as more than one person. In `at_the_end`, all three have shared a dinner that
// cost $42.
import calls { Edit, Seen }
import tasks
import test_tabs { BrowserTab, css }
import server/scenarios { becomes_true, kill, start }
import ../share/book { Headcount }
import ../share/sharing
import ./account { joined }
import ./closings
import ./group { Group, all_changed_back, at_the_end, column }
import ./main { play }
import ./travelers

with scenarios

fn headcounts(japan: Group) -> List<Int> {
  trip = japan.trip()
  trip.travelers.map(it => Int(trip.book.headcounts.get(it.id)))
}

fn last_shares(japan: Group) -> List<Int> {
  receipt = japan.priced().receipts.last() else panic("there's a purchase")
  sharing.shares(receipt, japan.trip().book.headcounts).map(share => share.cost)
}

test "a headcount goes for what's already entered, and moves no price and nobody's cash" {
  play(() => {
    japan = at_the_end()
    (entries, priced) = (japan.trip().book, japan.priced())
    japan.count_as(japan.ann, 1, 2)
    kill()
    start([])
    expect japan.priced() == priced and last_shares(japan) == [10_50, 21_00, 10_50]
    expect japan.nets() == [-10_50, 21_00, -10_50]

    japan.count_as(japan.ann, 1, 1)
    expect japan.trip().book == entries and japan.nets() == [-14_00, 28_00, -14_00]
  })
}

test "each share is rounded up or down, and they add up" {
  play(() => {
    japan = at_the_end()
    japan.count_as(japan.ann, 1, 2)
    japan.count_as(japan.ann, 2, 4)
    for _ in 0..7 {
      _ = japan.buy("Snack", 4, "143")
      [anns, bos, cys] = last_shares(japan) else panic("three shared it")
      expect anns is 14 | 15 and bos is 28 | 29 and cys is 57 | 58
      expect anns + bos + cys == japan.costs().last()
    }
  })
}

test "only whoever holds the purse sets a headcount" {
  play(() => {
    japan = at_the_end()
    for traveler in 1..=2 {
      expect japan.count_as(japan.bo, traveler, 2) fails e and e.kind is :forbidden
    }

    expect japan.count_as(japan.ann, 3, 2) fails e and e.kind is :not_found
    expect headcounts(japan) == [1, 1, 1]

    japan.count_as(japan.ann, 0, 9)
    japan.ann.send(Server.travelers.hand_over_purse(japan.id, 2))
    expect japan.count_as(japan.ann, 0, 1) fails e and e.kind is :forbidden
    expect headcounts(japan) == [9, 1, 1]
    japan.count_as(japan.cy, 0, 1)
    expect headcounts(japan) == [1, 1, 1]
  })
}

test "the server takes only a whole number from 1 to 9" {
  play(() => {
    japan = at_the_end()
    for (sent, status) in [("0", 400), ("10", 400), ("1.5", 400), ("-2", 400), ("9", 200)] {
      body = "\{\"trip_id\":\"{japan.id}\",\"traveler\":1,\"change\":\{\"was\":1,\"now\":{sent}}}"
      expect japan.ann.post("/_calls/travelers/set_headcount", body).status() == status
      expect headcounts(japan) == [1, if status == 200 { 9 } else { 1 }, 1]
    }
  })
}

test "a headcount stays with the name, whoever comes and goes" {
  play(() => {
    japan = at_the_end()
    japan.count_as(japan.ann, 1, 2)
    japan.bo.send(Server.travelers.remove(japan.id, 1))
    japan.bo.send(Server.travelers.join(japan.id, japan.trip().invite_code, "Bo"))

    japan.ann.send(Server.travelers.add(japan.id, "Di"))
    japan.ann.send(Server.travelers.remove(japan.id, 3))
    japan.count_as(japan.ann, 3, 3)
    japan.ann.send(Server.travelers.add(japan.id, "Di"))
    joined("Dinah").send(Server.travelers.join(japan.id, japan.trip().invite_code, "Di"))
    japan.ann.send(Server.travelers.free_name(japan.id, 3))
    expect headcounts(japan) == [1, 2, 1, 3]
  })
}

test "the limit of 30 travelers counts names" {
  play(() => {
    japan = at_the_end()
    for traveler in 0..3 { japan.count_as(japan.ann, traveler, 9) }
    for number in 4..=30 {
      japan.ann.send(Server.travelers.add(japan.id, "Scout {number}"))
    }
  })
}

test "a closed purse refuses every new headcount, even one that would move no balance" {
  play(() => {
    japan = at_the_end()
    japan.close(japan.ann, all_changed_back())
    japan.ann.send(Server.travelers.add(japan.id, "Di"))
    for traveler in [3, 1] {
      expect japan.count_as(japan.ann, traveler, 2) fails e and e.message.contains("Reopen it")
    }

    japan.count_as(japan.ann, 1, 1)  // This one isn't new.
    expect headcounts(japan) == [1, 1, 1, 1] and japan.nets() == [-102_00, 46_00, 56_00, 0]

    japan.reopen(japan.ann)
    for traveler in [3, 1] { japan.count_as(japan.ann, traveler, 2) }
    expect headcounts(japan) == [1, 2, 1, 2] and japan.nets() == [-10_50, 21_00, -10_50, 0]
  })
}

test "if Ann sets Bo's headcount from two screens at once, only one of them is saved" {
  play(() => {
    japan = at_the_end()
    simulate(only: [], () => {
      replies = tasks.map_index(2, i => {
        japan.ann.post_call(
          Server.travelers.set_headcount(japan.id, 1, Edit.of(1, Headcount(2 + i)))
        )
      })

      expect replies.count(reply => reply.status() == 200) == 1
      expect replies[headcounts(japan)[1] - 2].status() == 200
    })
  })
}

test "if Ann sets a headcount as she closes the purse, only one of them succeeds" {
  play(() => {
    japan = at_the_end()
    seen = Seen.of(japan.trip().book.fingerprint())
    simulate(only: [], () => {
      replies = tasks.map_index(2, i => if i == 0 {
        japan.ann.post_call(Server.closings.close(japan.id, seen, all_changed_back()))
      } else {
        japan.ann.post_call(Server.travelers.set_headcount(japan.id, 1, Edit.of(1, 2)))
      })

      expect replies.count(reply => reply.status() == 200) == 1
      expect japan.nets()
        == if japan.trip().book.is_closed() {
          [-102_00, 46_00, 56_00]
        } else {
          [-10_50, 21_00, -10_50]
        }
    })
  })
}

// ## Through the page

fn begin_counting(tab: BrowserTab, name: Str, typed: Str) {
  tab.click("Options for {name}")
  tab.click("Set the number of people")
  tab.type("People, from 1 to 9", typed)
}

fn count_as(tab: BrowserTab, name: Str, typed: Str) {
  begin_counting(tab, name, typed)
  tab.click("Save")
}

fn names(tab: BrowserTab) -> List<Text> { tab.texts(css(".travelers strong")) }

test "Ann sets anyone's headcount on Travelers, where everyone sees it" with test_tabs {
  play(() => {
    japan = at_the_end()
    japan.ann.send(Server.travelers.add(japan.id, "Di"))
    japan.ann.send(Server.travelers.remove(japan.id, 3))
    (ann, bo) = (japan.open(japan.ann, "/travelers"), japan.open(japan.bo, "/travelers"))
    for (name, typed) in [("Ann", "9"), ("Bo", "2"), ("Di", "3")] { count_as(ann, name, typed) }
    expect becomes_true(15s, () => names(bo) == ["Ann ×9", "Bo ×2", "Cy", "Di ×3"])
    expect bo.count(css("[aria-label^='Options for']")) == 0

    count_as(ann, "Ann", "1")
    expect names(ann) == ["Ann", "Bo ×2", "Cy", "Di ×3"]
    ann.click("Options for Ann")
    expect ann.texts(css("[role=menuitem]")) == ["Set the number of people"]
  })
}

test "the form says why a number is refused" with test_tabs {
  play(() => {
    japan = at_the_end()
    tab = japan.open(japan.ann, "/travelers")
    count_as(tab, "Bo", each("0", "10", "1.5", "two"))
    expect tab.has_text(css("dialog"), "Enter a whole number")

    japan.close(japan.ann, all_changed_back())
    tab.type("People, from 1 to 9", "2")
    tab.click("Save")
    expect tab.has_text(css("dialog"), "Reopen it from Settle up first.")
    expect headcounts(japan) == [1, 1, 1]
  })
}

test "a headcount that's set elsewhere meanwhile isn't overwritten unseen" with test_tabs {
  play(() => {
    japan = at_the_end()
    tab = japan.open(japan.ann, "/travelers")
    begin_counting(tab, "Bo", "2")
    japan.count_as(japan.ann, 1, 3)
    tab.click("Save")
    expect headcounts(japan) == [1, 3, 1] and tab.has_text(css("dialog"), "changed")
  })
}

fn receipt(tab: BrowserTab, description: Str) -> List<Text> {
  tab.click("Open {description}")
  found = tab.texts(css(".total strong, .shares li > :is(div, .number)"))
  tab.click("Close")
  found
}

test "the receipt, the list of purchases and Settle up follow a headcount" with test_tabs {
  play(() => {
    japan = at_the_end()
    japan.count_as(japan.ann, 1, 2)
    tab = japan.open(japan.bo, "/purchases")
    expect column(tab, 6) == ["$21.00"]
    expect receipt(tab, "Dinner") == ["$42.00", "Ann", "$10.50", "Bo ×2", "$21.00", "Cy", "$10.50"]

    tab.click("Settle up")
    expect tab.texts(css(".transfers div, .transfers strong"))
      == ["Ann pays Bo", "$10.50", "Cy pays Bo", "$10.50"]
  })
}

fn begin_purchase(tab: BrowserTab, what: Str, cash: Str, unticked: [Str]) {
  tab.click("Add purchase")
  tab.type("Cash paid", cash)
  tab.type("Date", "2027-02-04")
  tab.type("What for", what)
  for label in unticked { tab.click(css(".ticks label", text: label)) }
}

test "the purchase form gives the amount for one person" with test_tabs {
  play(() => {
    japan = at_the_end()
    japan.count_as(japan.ann, 1, 2)
    japan.count_as(japan.ann, 2, 3)
    tab = japan.open(japan.ann, "/purchases")
    expect receipt(tab, "Dinner")[1..] == ["Ann", "$7.00", "Bo ×2", "$14.00", "Cy ×3", "$21.00"]

    begin_purchase(tab, "Taxi", "5000", ["Cy ×3"])
    expect tab.texts(css(".ticks label")) == ["Ann", "Bo ×2", "Cy ×3"]
    expect tab.texts(css(".total strong")) == ["$36.00"] and tab.is_visible("about $12.00 a person")
    tab.click("Pay from the purse")
    expect receipt(tab, "Taxi") == ["$36.00", "Ann", "$12.00", "Bo ×2", "$24.00"]

    begin_purchase(tab, "Tea", "500", ["Ann", "Bo ×2"])
    expect not tab.screen().contains("Split")
    tab.click("Pay from the purse")
    expect receipt(tab, "Tea") == ["$4.00", "Cy ×3", "$4.00"]

    tab.click("Settle up")
    expect column(tab, 6) == ["−$19.00", "+$32.00", "−$13.00"]
  })
}

test "a closing's loss or gain is split by headcount, just as Ann saw" with test_tabs {
  play(() => {
    japan = at_the_end()
    japan.count_as(japan.ann, 1, 2)
    (fetched, anns, bos, cys) =
      each(("123", "$96.00", "$34.00", "$62.00"), ("163", "$126.00", "$54.00", "$72.00"))
    tab = japan.open(japan.ann, "/settle")
    tab.click("Close the purse")
    tab.type("Date", "2027-02-05")
    tab.type("Changed back", "19000")
    tab.type("It fetched", fetched)
    expect tab.texts(css(".ticks label")) == ["Ann", "Bo ×2", "Cy"]
    expect tab.texts(css(".new-balances .line > *"))
      == ["Ann owes", anns, "Bo is owed", bos, "Cy is owed", cys]
    tab.click("Close it")
    expect japan.trip().book.is_closed() and column(tab, 6) == ["−{anns}", "+{bos}", "+{cys}"]
  })
}
