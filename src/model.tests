// Compares the server with a plain model of NOTES.md, which counts single coins. The rules in
// state.stet would hold if everything were refused, so this checks what's accepted too.
import calls { Edit, Seen }
import server/scenarios { TestClient }
import ../share/book { Closing, EntryId, Exchange, Headcount, Purchase }
import ../share/forms { ClosingForm, ExchangeForm, PurchaseForm }
import ../share/leftovers { Reckoning }
import ./closings
import ./events { Deed, Entry }
import ./exchanges
import ./group { bought, february, to_japan }
import ./history
import ./main { play }
import ./purchases
import ./travelers
import ./trips

// Small numbers make ties, shortfalls and overtaking common.
type Who = Int where 0 <= it <= 2
type Day = Int where 1 <= it <= 3
type Few = Int where 1 <= it <= 4

// `pick` counts around the entries so far.
type Step =
  | exchange(day: Day, cash: Few)
  | buy(day: Day, cash: Few)
  | correct(pick: u8, day: Day, cash: Few)
  | remove(pick: u8)
  | decide(pick: u8, accepts: Bool)
  | hand_over(to: Who)
  | close(day: Day, taken: Few)
  | reopen
  | count_as(traveler: Who, headcount: Headcount)

type Steps = List<(Who, Step)> where it.size <= 24

// A purchase has no contributor.
data Line { id: EntryId, contributor: Who?, day: Day, cash: Few }

data Model {
  holder: Who = 0,
  lines: List<Line> = [],
  next_id: EntryId = 1,
  waiting: List<EntryId> = [],
  drawn_on: List<EntryId> = [],
  closed_with: List<EntryId> = [],
  is_closed: Bool = false,
  headcounts: List<Headcount> = [1, 1, 1],
  told: List<(Int, Deed)> = [(1, :joined), (2, :joined)],
}

// Gives the exchange that each spent coin came from, or none if the purse runs out.
fn spent_coins(lines: [Line], waiting: [EntryId]) -> List<EntryId>? {
  var coins = Deque<EntryId>(), spent = List<EntryId>()
  for line in lines.sorted_by(it => (it.day, it.contributor is none, it.id)) {
    if waiting.has(line.id) { continue }
    for _ in 0..line.cash {
      if line.contributor is none {
        spent.push(try coins.pop_front())
      } else {
        coins.push_back(line.id)
      }
    }
  }

  spent
}

fn Model.may_change(self, who: Who, line: Line) -> Bool {
  if @is_closed { return false }
  contributor = line.contributor else return who == @holder
  who == contributor and not @drawn_on.has(line.id) and not @closed_with.has(line.id)
}

// Puts `now` in the place of `was`, if that's allowed. Either may be none.
fn Model.change(edit self, who: Who, was: Line?, now: Line?) -> Bool {
  if not @may_change(who, was else now else panic("there's a line")) { return false }
  var lines = @lines.filter(line => line != was)
  if now is some(line) { lines.push(line) }
  var waiting = copy @waiting
  if now is some(line) and now != was and who != @holder { waiting.push(line.id) }
  @drawn_on += spent_coins(lines, waiting) else return false
  (@lines, @waiting) = (lines, waiting)
  if was is none { @next_id += 1 }
  match (was, now) {
    (none, some(line)) => @told.push((who, :added(line.entry())))
    (some(line), none) => @told.push((who, :removed(line.entry())))
    (some(first), some(second)) if first != second =>
      @told.push((who, :corrected(first.entry(), second.entry())))
    else => {}
  }

  true
}

fn Model.decide(edit self, who: Who, id: EntryId, exchange: Exchange, accepts: Bool) -> Bool {
  if who != @holder or not @waiting.has(id) { return false }
  @waiting.retain(other => other != id)
  if not accepts { @lines.retain(line => line.id != id) }
  @drawn_on += spent_coins(@lines, @waiting) else panic("no cash has left the purse")
  @told.push((who, if accepts { :accepted(exchange) } else { :removed(:exchange(exchange)) }))
  true
}

// Ann takes some cash, and the rest is missing.
fn closing_of(day: Day, taken: Few) -> Closing {
  Closing { date: february(day), taken: [taken], sharers: [0, 1, 2] }
}

fn Model.close(edit self, who: Who, day: Day, taken: Few) -> Bool {
  left = @lines.sum(line => if line.contributor is none { -line.cash } else { line.cash })
  if who != @holder or @is_closed or taken > left { return false }
  if @lines.any(line => line.day > day or @waiting.has(line.id)) { return false }
  @is_closed = true
  @closed_with += @lines.map(line => line.id)
  @told.push((who, closed(closing_of(day, taken), left, left - taken)))
  true
}

// This leaves out the costs, which share/leftovers.tests has a model of.
fn closed(closing: Closing, cash_left: Int, cash_missing: Int) -> Deed {
  :closed(Reckoning { closing, cash_left, cash_missing, cost_left: 0, cost_taken: [], loss: 0 })
}

fn without_costs(deed: Deed) -> Deed {
  if deed is :closed(it) { closed(it.closing, it.cash_left, it.cash_missing) } else { deed }
}

fn Model.reopen(edit self, who: Who) -> Bool {
  if who != @holder or not @is_closed { return false }
  @is_closed = false
  @told.push((who, :reopened))
  true
}

fn Model.count_as(edit self, who: Who, traveler: Who, headcount: Headcount) -> Bool {
  if who != @holder or (@is_closed and headcount != @headcounts[traveler]) { return false }
  was = replace(edit @headcounts[traveler], headcount)
  if was != headcount { @told.push((who, :counted(traveler, was, headcount))) }
  true
}

fn Line.entry(self) -> Entry {
  (date, cash) = (february(@day), @cash)
  match @contributor {
    some(contributor) => :exchange(Exchange { contributor, date, cash, cost: 1_00 })
    none =>
      :purchase(Purchase { description: "Tea", category: :food, date, cash, sharers: [0, 1, 2] })
  }
}

fn Line.exchange_form(self) -> ExchangeForm {
  ExchangeForm { date: february(@day), cash: "{@cash}", cost: "1.00" }
}

fn Line.purchase_form(self) -> PurchaseForm { bought("Tea", @day, "{@cash}") }

// Asks the server for the same change, and returns its status.
fn send_change(client: TestClient, trip_id: Str, was: Line?, now: Line?) -> Int {
  line = now else was else panic("there's a line")
  reply = match (line.entry(), was, now) {
    (:exchange(_), none, _) =>
      client.post_call(Server.exchanges.record(trip_id, line.exchange_form()))
    (:purchase(_), none, _) =>
      client.post_call(Server.purchases.record(trip_id, line.purchase_form()))
    (:exchange(seen), _, none) =>
      client.post_call(Server.exchanges.remove(trip_id, line.id, Seen.of(seen)))
    (:purchase(seen), _, none) =>
      client.post_call(Server.purchases.remove(trip_id, line.id, Seen.of(seen)))
    (:exchange(_), some(first), _) => {
      client.post_call(
        Server.exchanges.correct(
          trip_id,
          line.id,
          Edit.of(first.exchange_form(), line.exchange_form()),
        )
      )
    }
    (:purchase(_), some(first), _) => {
      client.post_call(
        Server.purchases.correct(
          trip_id,
          line.id,
          Edit.of(first.purchase_form(), line.purchase_form()),
        )
      )
    }
    (:repayment(_), _, _) => panic("no line is a repayment")
  }

  reply.status()
}

// Takes the step in both, and returns the model's answer and the server's status.
fn take_step(
  edit model: Model,
  client: TestClient,
  trip_id: Str,
  who: Who,
  step: Step,
) -> (Bool, Int) {
  var was: Line? = none, now: Line? = none
  match step {
    :exchange(day, cash) => now = Line { id: model.next_id, contributor: who, day, cash }
    :buy(day, cash) => now = Line { id: model.next_id, contributor: none, day, cash }
    :remove(pick) => was = model.lines[Int(pick) % model.lines.size]
    :correct(pick, day, cash) => {
      line = model.lines[Int(pick) % model.lines.size]
      (was, now) = (line, Line { ..line, day, cash })
    }
    :decide(pick, accepts) => {
      line = model.lines[Int(pick) % model.lines.size]
      :exchange(exchange) = line.entry() else return (true, 200)
      reply = if accepts {
        client.post_call(Server.exchanges.accept(trip_id, line.id, Seen.of(exchange)))
      } else {
        client.post_call(Server.exchanges.turn_down(trip_id, line.id, Seen.of(exchange)))
      }

      return (model.decide(who, line.id, exchange, accepts), reply.status())
    }
    :close(day, taken) => {
      seen = Seen.of(client.send(Server.trips.one(trip_id)).book.fingerprint())
      details = ClosingForm { date: february(day), taken: ["{taken}"], sharers: [0, 1, 2] }
      reply = client.post_call(Server.closings.close(trip_id, seen, details))
      return (model.close(who, day, taken), reply.status())
    }
    :reopen => {
      seen = Seen.of(client.send(Server.trips.one(trip_id)).book.closing else closing_of(1, 1))
      return (model.reopen(who), client.post_call(Server.closings.reopen(trip_id, seen)).status())
    }
    :count_as(traveler, headcount) => {
      change = Edit.of(model.headcounts[traveler], headcount)
      reply = client.post_call(Server.travelers.set_headcount(trip_id, traveler, change))
      return (model.count_as(who, traveler, headcount), reply.status())
    }
    :hand_over(to) => {
      is_allowed = who == model.holder
      if is_allowed and to != who {
        model.holder = to
        model.told.push((who, :handed_purse_to(to)))
      }

      return (is_allowed, client.post_call(Server.travelers.hand_over_purse(trip_id, to)).status())
    }
  }

  (model.change(who, was, now), send_change(client, trip_id, was, now))
}

// Each run starts with a spent exchange that an earlier one can overtake, an unspent one, and
// an earlier one that's waiting.
const opening: List<(Who, Step)> = [
  (1, :exchange(2, 3)),
  (2, :exchange(3, 4)),
  (0, :decide(0, true)),
  (0, :decide(1, true)),
  (0, :buy(2, 1)),
  (2, :exchange(1, 2)),
]

// Chance seldom gets as far as a closing, so some runs have one next.
const ending: List<(Who, Step)> = [(0, :decide(3, true)), (0, :close(3, 2))]

test "the server accepts, saves and tells just what a plain model does" (
  steps: Steps,
  starts_closed: Bool,
) with scenarios {
  set_time_limit(2m)
  play(() => {
    japan = to_japan()
    clients = [japan.ann, japan.bo, japan.cy]
    var model = Model {}
    for (who, step) in opening + (if starts_closed { ending } else { [] }) + steps {
      if model.lines.is_empty() and step is :correct(_, _, _) | :remove(_) | :decide(_, _) {
        continue
      }

      (holder, was_closed, priced, nets) =
        (model.holder, model.is_closed, japan.priced(), japan.nets())
      costs = priced.receipts.map(receipt => receipt.cost)
      (is_allowed, status) = take_step(edit model, clients[who], japan.id, who, step)
      expect if is_allowed { status == 200 } else { status is 400 | 403 }
      expect (who == holder and step is not :close(_, _) | :reopen) or japan.costs() == costs
      if step is :count_as(_, _) { expect japan.priced() == priced }
      if was_closed and model.is_closed { expect japan.nets() == nets }
    }

    for who in 0..=2 {
      trip = clients[who].send(Server.trips.one(japan.id))
      theirs =
        model.lines.filter(line => line.contributor is not none and model.may_change(who, line))
      expect trip.changeable.sorted() == theirs.map(line => line.id).sorted()
    }

    saved = japan.trip().book
    expect List.filled_by(3, who => saved.headcounts.get(who)) == model.headcounts
    expect saved.waiting.keys().sorted()
      == model.lines.map(line => line.id).filter(id => model.waiting.has(id)).sorted()
    entries = saved.all_exchanges().map((id, it) => (id, Entry.exchange(it)))
      + saved.purchases.map((id, it) => (id, Entry.purchase(it)))
    expect Map.of_pairs(entries) == Map.of(model.lines, line => (line.id, line.entry()))

    told = japan.ann.send(Server.history.page(japan.id, none)).events.reversed()
    expect told.map(event => (Int(event.who), without_costs(event.deed))) == model.told
  })
}
