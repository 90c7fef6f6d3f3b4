import calls { Edit, Seen }
import test_tabs { BrowserTab, css, open_blank_tab }
import time { Date }
import server/scenarios { TestClient, becomes_true, kill, start, wait }
import ../share/amounts
import ../share/book { EntryId, Headcount, TravelerId }
import ../share/closing_parts { ClosingPart }
import ../share/forms { ClosingForm }
import ../share/ledger { Day, Few }
import ./account { joined }
import ./closings
import ./group {
  Group, at_the_end, bought, bring, february, repay, set_off, some_of_each, to_japan,
}
import ./main { play }
import ./purchases
import ./repayments
import ./statement_contents { RepaymentLine }
import ./travelers
import ./trips

with scenarios

// Some of Bo's cash has paid for a dinner, and Ann has removed him.
fn without_bo() -> Group {
  japan = to_japan()
  _ = (japan.exchange(japan.bo, 2, "10000", "70"), japan.dine())
  japan.ann.send(Server.travelers.remove(japan.id, 1))
  japan
}

// Ann goes on to charge him for a taxi, buys tea for herself, and repays him a little.
fn charge_bo(japan: Group) {
  _ = (japan.buy("Taxi", 4, "2000", [1]), japan.buy("Tea", 4, "1000", [0]))
  _ = repay(japan.ann, japan.id, payer: 0, payee: 1, 4, "5")
}

test "Bo is sent his own entries and nothing else, and can change nothing" {
  play(() => {
    japan = without_bo()
    charge_bo(japan)
    _ = japan.exchange(japan.cy, 5, "777", "5")
    for reply in [
      japan.bo.post_call(Server.statements.one(japan.id)),
      japan.bo.post_call(Server.statements.mine()),
    ] {
      expect reply.contains("Taxi")
      for secret in ["Tea", "Cy", "777", "6000", japan.trip().invite_code] {
        expect not reply.body.replace(japan.id, "").contains(secret)
      }
    }

    expect japan.record(japan.bo, 5, "1", "1") fails e and e.kind is :not_found
    repayment = japan.trip().book.repayments.keys()[0]
    expect japan.bo.send(Server.repayments.remove(japan.id, repayment)) fails e
      and e.kind is :not_found
    expect japan.bo.get("/downloads/{japan.id}").status() == 404
  })
}

fn closed_without_bo() -> Group {
  japan = at_the_end()
  japan.ann.send(Server.travelers.remove(japan.id, 1))
  japan.close(japan.ann, some_of_each())
  japan
}

test "Bo is sent the same for any closing in which his own part is the same" {
  play(() => {
    japan = closed_without_bo()
    first = japan.bo.post_call(Server.statements.one(japan.id)).body
    for secret in ["5900", "2700", "02-05"] {
      expect not first.replace(japan.id, "").contains(secret)
    }

    // Ann's cash costs $45, Cy's $16 and the rest $85, so there's a loss of $18 for two to share.
    japan.reopen(japan.ann)
    japan.close(japan.ann, ClosingForm {
      date: february(9),
      taken: ["5000", "1000", "2000"],
      changed_back: "8000",
      home_money: "67",
      keeper: 0,
      sharers: [1, 2],
    })

    expect japan.bo.post_call(Server.statements.one(japan.id)).body == first
    expect japan.bo.send(Server.statements.mine())
      == [japan.bo.send(Server.statements.one(japan.id))]
  })
}

test "a stranger is told the same as for a trip that doesn't exist" {
  play(() => {
    (japan, mal) = (without_bo(), joined("Mal"))
    (real, made_up) = (
      mal.post_call(Server.statements.one(japan.id)),
      mal.post_call(Server.statements.one("nowhere")),
    )
    expect real.status() == 404 and made_up.status() == 404 and real.body == made_up.body
    expect mal.send(Server.statements.mine()).is_empty()
  })
}

test "there's no statement for someone who has come back, or whose name was freed" {
  play(() => {
    japan = without_bo()
    japan.bo.send(Server.travelers.join(japan.id, japan.trip().invite_code, "Bo"))
    if each(true, false) { japan.ann.send(Server.travelers.remove(japan.id, 2)) }
    japan.ann.send(Server.travelers.free_name(japan.id, 2))
    for client in [japan.bo, japan.cy] {
      expect client.send(Server.statements.mine()).is_empty()
      expect client.send(Server.statements.one(japan.id)) fails e and e.kind is :not_found
    }
  })
}

test "a statement doesn't count toward the 100 trips" {
  play(() => {
    (japan, starting) = (without_bo(), Server.trips.start("Peru", "USD", "PEN"))
    for _ in 0..100 { _ = japan.bo.send(starting) }
    expect japan.bo.send(starting) fails e and e.message.contains("already on 100 trips")
    expect japan.bo.send(Server.statements.mine()).size == 1
  })
}

// ## Through the page

fn standing(tab: BrowserTab) -> List<Text> { tab.texts(css(".my-balance :is(h2, p)")) }

test "someone who's removed finds what they're owed among their trips" with test_tabs {
  play(() => {
    tab = without_bo().bo.open_tab("/")
    expect tab.texts(css(".trip-cards h2, dt, dd"))
      == ["Japan", "You're owed", "$21.00", "Yours in the purse", "¥4,000"]
  })
}

test "Bo's statement follows what Ann does after he has gone" with test_tabs {
  play(() => {
    japan = without_bo()
    tab = japan.bo.open_tab("/")
    tab.click("Japan")
    figures = css(".my-balance h2, .headline, dd, .purse .muted")
    expect tab.texts(figures) == [
      "You're owed",
      "$21.00",
      "+$42.00",
      "−$21.00",
      "¥4,000",
      "It cost you $28.00, and isn't counted in your balance.",
    ]

    charge_bo(japan)
    expect becomes_true(15s, () => tab.is_visible("Ann paid you"))
    expect tab.texts(figures) == [
      "You're owed",
      "$23.00",
      "+$63.00",
      "−$35.00",
      "−$5.00",
      "¥1,000",
      "It cost you $7.00, and isn't counted in your balance.",
    ]
    expect tab.texts(css(".my-exchanges tbody td"))
      == ["Feb 2, 2027", "¥10,000", "$70.00", "¥9,000", "+$63.00"]
    expect tab.texts(css(".my-shares tbody td"))
      == ["Taxi", "Feb 4, 2027", "−$14.00", "Dinner", "Feb 3, 2027", "−$21.00"]
    expect tab.texts(css(".repayments small, .repayments strong")) == ["Feb 4, 2027", "−$5.00"]
    expect tab.has_text(css("hgroup"), "Ann holds the purse.")
  })
}

test "Bo's statement says that the purse is closed, and gives his part in that" with test_tabs {
  play(() => {
    tab = closed_without_bo().bo.open_tab("/")
    expect tab.is_visible("Closed")
    tab.click("Japan")
    expect tab.texts(css(".my-balance :is(h2, p, dt, dd)")) == [
      "You're owed", "$40.00",
      "All the cash you put in", "+$70.00",
      "Your share of the purchases", "−$14.00",
      "The cash you took", "−$7.00",
      "Your share of the loss", "−$9.00",
    ]
    expect tab.texts(css(".purse p")) == [
      "¥0",
      "The purse is closed, and you have no cash in it.",
      "¥4,000 of yours was left. You're credited with the $28.00 that it cost.",
      "You took ¥1,000, and are charged $7.00 for it.",
    ]
  })
}

test "Di's statement says what she counts as, and follows that" with test_tabs {
  play(() => {
    japan = at_the_end()
    japan.ann.send(Server.travelers.add(japan.id, "Di"))
    japan.count_as(japan.ann, 3, 3)
    _ = japan.buy("Museum", 4, "2000", [0, 3], :sights)
    di = bring(japan.ann, japan.id, "Di")
    di.send(Server.travelers.remove(japan.id, 3))
    tab = di.open_tab("/statements/{japan.id}")
    figures = css(".my-balance :is(h2, p), .my-shares td:last-child")
    expect tab.has_text(css("hgroup"), "You count as 3 people.")
    expect tab.texts(figures) == ["You owe", "$10.50", "−$10.50"]

    japan.count_as(japan.ann, 3, 1)
    expect becomes_true(15s, () => tab.texts(figures) == ["You owe", "$7.00", "−$7.00"])
    expect not tab.screen().contains("You count as")
  })
}

test "a statement's purchases come 25 to a page, newest first" with test_tabs {
  play(() => {
    japan = at_the_end()
    for number in 1..=25 { _ = japan.buy("Tea {number}", 4, "100", [2]) }
    japan.cy.send(Server.travelers.remove(japan.id, 2))
    tab = japan.cy.open_tab("/statements/{japan.id}")
    expect standing(tab) == ["You owe", "$31.50"]
    expect tab.texts(css(".my-shares .titled")) == List.filled_by(25, at => "Tea {25 - at}")
    tab.click("Next page")
    expect tab.texts(css(".my-shares tbody td")) == ["Dinner", "Feb 3, 2027", "−$14.00"]
  })
}

test "the trip's old address leads to the statement, which marks cash that's waiting"
    with test_tabs {
  play(() => {
    japan = to_japan()
    _ = japan.record(japan.bo, 2, "5000", "40")
    japan.ann.send(Server.travelers.remove(japan.id, 1))
    expect not japan.open(joined("Mal")).is_visible("Read your statement")
    tab = japan.open(japan.bo, each("", "/settle"))
    tab.click("Read your statement")
    expect tab.texts(css(".headline")) == ["$0.00", "¥0"] and tab.is_visible("Waiting")
    expect tab.is_visible("You share no purchases.") and tab.is_visible("None have been recorded.")
  })
}

test "a phone's statement keeps each amount on one line" with test_tabs {
  play(() => {
    morocco = set_off("Morocco", "USD", "MAD")
    _ = (morocco.exchange(morocco.bo, 1, "1150", "9"), morocco.buy("Rug", 2, "1150"))
    morocco.ann.send(Server.travelers.remove(morocco.id, 1))
    tab = morocco.bo.open_tab("/statements/{morocco.id}")
    for width in [320, 390] {
      tab.resize(width, 800)
      cells = tab.bounding_boxes(css(".my-exchanges td:not(.card-top)"))

      // A heading and one line are some 45 pixels high.
      expect cells.size == 4 and cells.all(it => it.height < 55.0)
      expect cells.all(it => it.x + it.width <= F64(width))
    }
  })
}

// ## Repayments that were removed

fn repayment_words(tab: BrowserTab) -> List<Text> {
  tab.texts(css(".repayments li :is(span, small, .number)"))
}

test "Cy's statement still lists her repayment once Bo has removed it" with test_tabs {
  play(() => {
    japan = at_the_end()
    id = repay(japan.cy, japan.id, payer: 2, payee: 1, 6, "14")
    japan.cy.send(Server.travelers.remove(japan.id, 2))
    japan.bo.send(Server.repayments.remove(japan.id, id))
    kill()
    start([])
    tab = japan.cy.open_tab("/statements/{japan.id}")
    removed: List<Text> = ["You paid Bo", "Feb 6, 2027", "Removed by Bo on Mar 1, 2027", "$14.00"]
    expect standing(tab) == ["You owe", "$14.00"] and repayment_words(tab) == removed
    expect not tab.is_visible("None have been recorded.")

    _ = repay(japan.ann, japan.id, payer: 2, payee: 1, 6, "14")
    expect becomes_true(15s, () => standing(tab) == ["You're even", "$0.00"])
    expect repayment_words(tab) == ["You paid Bo", "Feb 6, 2027", "+$14.00"] + removed
  })
}

test "it lists one that she removed before she went, and none between other people" with test_tabs {
  play(() => {
    japan = at_the_end()
    japan.cy.send(
      Server.repayments.remove(japan.id, repay(japan.bo, japan.id, payer: 1, payee: 2, 4, "5"))
    )
    japan.ann.send(Server.travelers.remove(japan.id, 2))
    sent = japan.cy.post_call(Server.statements.one(japan.id)).body

    japan.cy.send(Server.travelers.join(japan.id, japan.trip().invite_code, "Cy"))
    japan.ann.send(
      Server.repayments.remove(japan.id, repay(japan.ann, japan.id, payer: 0, payee: 1, 5, "9"))
    )
    japan.ann.send(Server.travelers.remove(japan.id, 2))
    expect japan.cy.post_call(Server.statements.one(japan.id)).body == sent
    expect japan.cy.send(Server.statements.mine())
      == [japan.cy.send(Server.statements.one(japan.id))]

    tab = japan.cy.open_tab("/statements/{japan.id}")
    expect standing(tab) == ["You owe", "$14.00"]
    expect repayment_words(tab)
      == ["Bo paid you", "Feb 4, 2027", "Removed by you on Mar 1, 2027", "$5.00"]
  })
}

test "a freed name's repayments pass to its next owner, and the first gets no statement"
    with test_tabs {
  play(() => {
    japan = at_the_end()
    di = bring(japan.ann, japan.id, "Di")
    _ = repay(di, japan.id, payer: 3, payee: 0, 4, "20")
    mistake = repay(di, japan.id, payer: 3, payee: 0, 5, "5")
    japan.ann.send(Server.repayments.remove(japan.id, mistake))
    anns = japan.open(japan.ann, "/travelers")
    for label in ["Options for Di", "The wrong person took this name", "Free it"] {
      anns.click(label)
    }

    ed = joined("Ed")
    ed.send(Server.travelers.join(japan.id, japan.trip().invite_code, "Di"))
    ed.send(Server.travelers.remove(japan.id, 3))
    tab = ed.open_tab("/statements/{japan.id}")
    expect standing(tab) == ["You're owed", "$20.00"]
    expect repayment_words(tab) == [
      "You paid Ann", "Feb 4, 2027", "+$20.00",
      "You paid Ann", "Feb 5, 2027", "Removed by Ann on Mar 1, 2027", "$5.00",
    ]
    expect di.send(Server.statements.mine()).is_empty()
    expect di.send(Server.statements.one(japan.id)) fails e and e.kind is :not_found
  })
}

test "the day of a removal is the day that it was, where the reader is" with test_tabs {
  play(() => {
    // It's just after 09:00 UTC, which is 23:00 the day before in Hawaii.
    japan = without_bo()
    japan.ann.send(
      Server.repayments.remove(japan.id, repay(japan.ann, japan.id, payer: 0, payee: 1, 6, "14"))
    )
    wait(48h)
    japan.bo.open_tab("/", browser: "phone").close()  // This signs him in there.
    tab = open_blank_tab(browser: "phone")
    tab.set_time_zone("Pacific/Honolulu")
    tab.visit("/statements/{japan.id}")
    expect tab.is_visible("Removed by Ann on Feb 28, 2027")
  })
}

// ## Whatever the group does

type Who = Int where 0 <= it <= 2

// `pick` counts around the repayments so far.
type Step =
  | exchange(who: Who, day: Day, cash: Few, cost: Few, is_accepted: Bool)
  | buy(day: Day, cash: Few, first_sharer: Who, last_sharer: Who)
  | close(taken: (Few, Few), home_money: Few, keeper: Who, first_sharer: Who)
  | reopen
  | count_as(who: Who, headcount: Headcount)
  | repay(recorder: Who, payer: Who, payee: Who, day: Day, amount: Few)
  | remove_repayment(remover: Who, pick: u8)
  | come_or_go(who: Who)

type Steps = List<Step> where it.size <= 16

// A repayment that the server accepted, as someone who was watching would have noted it.
data Noted { id: EntryId, payer: Who, payee: Who, day: Day, amount: Few, remover: Who? = none }

fn take_steps(japan: Group, steps: [Step], edit notes: List<Noted>) {
  for step in steps { take_step(japan, step, edit notes) }
}

// The server may refuse a purchase, a closing, a headcount, a repayment or its removal. Ann, who
// holds the purse, never goes.
fn take_step(japan: Group, step: Step, edit notes: List<Noted>) {
  (clients, trip) = ([japan.ann, japan.bo, japan.cy], japan.trip())
  match step {
    :exchange(who, day, cash, cost, is_accepted) => {
      if trip.travelers[who].has_left or trip.book.is_closed() { return }
      id = japan.record(clients[who], day, "{cash}", "{cost}")
      if who != 0 and is_accepted { japan.accept(id) }
    }
    :buy(day, cash, first, last) => {
      var details = bought("Tea", day, "{cash}")
      details.sharers.retain(it => min(first, last) <= it <= max(first, last))
      _ = japan.ann.post_call(Server.purchases.record(japan.id, details))
    }
    :close((anns, bos), home_money, keeper, first) => {
      details = ClosingForm {
        date: february(9),
        taken: ["{anns / 4}", "{bos / 4}"],
        changed_back: "1",
        home_money: "{home_money}",
        keeper,
        sharers: List.filled_by(3 - first, at => first + at),
      }

      seen = Seen.of(trip.book.fingerprint())
      _ = japan.ann.post_call(Server.closings.close(japan.id, seen, details))
    }
    :reopen => if trip.book.is_closed() { japan.reopen(japan.ann) }
    :count_as(who, headcount) => {
      change = Edit.of(trip.book.headcounts.get(who), headcount)
      _ = japan.ann.post_call(Server.travelers.set_headcount(japan.id, who, change))
    }
    :repay(recorder, payer, payee, day, amount) => {
      // If the recorder is refused, each side tries, so that most of these are saved.
      for who in [recorder, payer, payee] {
        id = repay(clients[who], japan.id, payer, payee, day, "{amount}") catch _ { continue }
        notes.push(Noted { id, payer, payee, day, amount })
        break
      }
    }
    :remove_repayment(remover, pick) => {
      if notes.is_empty() { return }
      edit noted = notes[Int(pick) % notes.size]
      clients[remover].send(Server.repayments.remove(japan.id, noted.id)) catch _ { return }
      noted.remover = remover
    }
    :come_or_go(who) if trip.travelers[who].has_left =>
      clients[who].send(Server.travelers.join(japan.id, trip.invite_code, "Me"))
    :come_or_go(who) => if who != 0 { clients[who].send(Server.travelers.remove(japan.id, who)) }
  }
}

// The rate leaves odd cents, and the first purchase is one that Bo shares.
const first_purchase: List<Step> = [:exchange(1, 2, 37, 11, true), :buy(2, 10, 0, 2)]

// Bo goes just once, between the two lists of steps.
fn with_bo_gone(before: Steps, is_removed: Bool, after: Steps) -> Group {
  japan = to_japan()
  var notes = List<Noted>()
  take_steps(japan, first_purchase + before.filter(it => it != :come_or_go(1)), edit notes)
  remover = if is_removed { japan.ann } else { japan.bo }
  remover.send(Server.travelers.remove(japan.id, 1))
  take_steps(japan, after.filter(it => it != :come_or_go(1)), edit notes)
  japan
}

test "a statement lists each of Bo's entries, and they add up to his balance" (
  before: Steps,
  after: Steps,
) {
  set_time_limit(2m)
  play(() => {
    japan = with_bo_gone(before, true, after)
    (his, entries) = (japan.bo.send(Server.statements.one(japan.id)), japan.trip().book)
    expect his.exchanges.size == entries.all_exchanges().count((_, it) => it.contributor == 1)
    expect his.headcount == entries.headcounts.get(1)
    expect his.purchases.size == entries.purchases.count((_, it) => it.sharers.has(1))
    expect his.repayments.size
      == entries.repayments.count((_, it) => it.payer == 1 or it.payee == 1)
    expect his.exchanges.sum(it => it.cost_spent)
        - his.purchases.sum(it => it.share)
        + his.repayments.sum(it => it.amount)
        + his.balance.closing.net()
      == japan.nets()[1]

    accepted = his.exchanges.filter(it => not it.is_waiting)
    expect accepted.sum(it => it.exchange.cash - it.cash_spent)
      == his.cash_left + (his.closing?.cash_left else 0)
    expect accepted.sum(it => it.exchange.cost - it.cost_spent)
      == his.cost_left + his.balance.closing.left
    expect if entries.is_closed() {
      (his.cash_left, his.cost_left) == (0, 0)
    } else {
      his.closing is none and his.balance.closing == ClosingPart {}
    }
  })
}

test "whatever happens before and after Bo goes, he sees the balance that the others do" (
  before: Steps,
  is_removed: Bool,
  after: Steps,
) with test_tabs {
  set_time_limit(2m)
  play(() => {
    japan = with_bo_gone(before, is_removed, after)
    net = japan.nets()[1]
    standing = if net > 0 { "You're owed" } else if net < 0 { "You owe" } else { "You're even" }
    expect japan.bo.open_tab("/").texts(css(".trip-cards dl > :first-child > *"))
      == [standing, "${amounts.plain(net.abs(), 2)}"]
  })
}

// Two of these are alike in every way. Each reader has a removed one that the other mustn't see.
const first_repayments: List<Step> = [
  :repay(1, 1, 2, 1, 5),
  :repay(1, 1, 2, 1, 5),
  :repay(0, 0, 1, 2, 3),
  :repay(2, 0, 2, 2, 4),
  :remove_repayment(0, 2),
  :remove_repayment(2, 3),
]

// The other kinds of step have no bearing on the list of repayments.
type RepaymentStep = Step
  where it is :repay(_, _, _, _, _) | :remove_repayment(_, _) | :come_or_go(_)

type RepaymentSteps = List<RepaymentStep> where it.size <= 16

// This is what a line says: its date, the other side, its amount, and who removed it.
type Told = (Date, Text, Int, Text?)

// Returns none if it's no business of the reader's.
fn Noted.told_to(self, reader: Who) -> Told? {
  if reader != @payer and reader != @payee { return none }
  var names: List<Text> = ["Ann", "Bo", "Cy"]
  names[reader] = "you"
  (other, cents) = if @payer == reader { (@payee, @amount * 100) } else { (@payer, @amount * -100) }
  (february(@day), names[other], cents, @remover.map(who => copy names[who]))
}

fn told(line: RepaymentLine, remover: Text?) -> Told {
  (line.date, line.other_side, line.amount, remover)
}

test "a statement lists each repayment that its reader ever had just once, and nobody else's" (
  steps: RepaymentSteps,
) {
  set_time_limit(2m)
  play(() => {
    japan = to_japan()
    var notes = List<Noted>()
    take_steps(japan, first_repayments + steps, edit notes)
    for (reader, client) in [(Who(1), japan.bo), (Who(2), japan.cy)] {
      japan.ann.send(Server.travelers.remove(japan.id, reader))
      sent = client.send(Server.statements.one(japan.id))
      lines = sent.repayments.map(it => told(it, none))
        + sent.removed_repayments.map(it => told(it.repayment, it.removal.by else "you"))
      expected = notes.filter_map(it => it.told_to(reader))
      for line in lines + expected {
        expect lines.count(it => it == line) == expected.count(it => it == line)
      }
    }
  })
}
