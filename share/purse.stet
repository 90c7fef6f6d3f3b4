// The cash in the purse, and what it costs to spend some.
import time { Date }
import ./amounts { Amount }
import ./book { EntryId, Exchange, TravelerId }

// The cash from one exchange, and how much of it has gone.
pub data Lot { key id: EntryId, exchange: Exchange, spent: Int = 0 }
  where 0 <= spent <= exchange.cash

// The part of a purchase that was paid from one lot.
pub data Draw { key exchange_id: EntryId, contributor: TravelerId, cash: Int, cost: Int }

// What this much of an exchange's cash cost, to the nearest cent.
pub spec fn cost_of(exchange: Exchange, cash: Int) -> Int {
  opaque

  (cash * exchange.cost + exchange.cash / 2) / exchange.cash
}

// This rounds the total so far, and not each purchase, so no cent is lost however many there are.
pub fn Lot.cost_spent(self) -> Int {
  // It's at the contributor's own rate, to the nearest cent.
  claim (2 * (result * @exchange.cash - @spent * @exchange.cost)).abs() <= @exchange.cash
  claim result == cost_of(@exchange, @spent)
  claim 0 <= result <= @exchange.cost
  claim if @spent == 0 { result == 0 }
  claim if @spent == @exchange.cash { result == @exchange.cost }

  (@spent * @exchange.cost + @exchange.cash / 2) / @exchange.cash
}

pub fn Lot.cash_left(self) -> Int { @exchange.cash - @spent }
pub fn Lot.cost_left(self) -> Int { @exchange.cost - @cost_spent() }

// What's left of this lot to spend on that day.
pub fn Lot.cash_on(self, date: Date) -> Int {
  if @exchange.date <= date { @cash_left() } else { 0 }
}

// What's left of one traveler's lots.
pub spec fn cash_held(lots: [Lot], owner: Int) -> Int {
  lots.sum(lot => if lot.exchange.contributor == owner { lot.cash_left() } else { 0 })
}

pub spec fn cost_held(lots: [Lot], owner: Int) -> Int {
  lots.sum(lot => if lot.exchange.contributor == owner { lot.cost_left() } else { 0 })
}

// What these draws took from one traveler.
pub spec fn cash_drawn(draws: [Draw], owner: Int) -> Int {
  draws.sum(draw => if draw.contributor == owner { draw.cash } else { 0 })
}

pub spec fn cost_drawn(draws: [Draw], owner: Int) -> Int {
  draws.sum(draw => if draw.contributor == owner { draw.cost } else { 0 })
}

// Whether the draw names this lot and its contributor, and is just what has gone from it.
pub spec fn is_drawn_from(draw: Draw, before: Lot, after: Lot) -> Bool {
  draw.exchange_id == after.id
    and draw.contributor == after.exchange.contributor
    and draw.cash == after.spent - before.spent
    and draw.cash > 0
    and draw.cost == cost_of(after.exchange, after.spent) - cost_of(after.exchange, before.spent)
}

pub fn Lot.draw(edit self, cash: Int) -> Draw {
  require 0 < cash <= @cash_left()
  claim self == Lot { ..old self, spent: old @spent + cash }
  claim result.cash == cash and result.cost == @cost_spent() - old @cost_spent()
  claim result.exchange_id == @id and result.contributor == @exchange.contributor
  claim result.cost >= 0
  claim is_drawn_from(result, old self, self)

  cost_before = @cost_spent()
  @spent += cash
  Draw {
    exchange_id: @id,
    contributor: @exchange.contributor,
    cash,
    cost: @cost_spent() - cost_before,
  }
}

// Takes `cash` out of the lots, first to last. Returns none if they don't hold that much on `date`.
pub fn spend(edit lots: List<Lot>, date: Date, cash: Amount) -> List<Draw>? {
  claim (result is none) == (cash > (old lots).sum(lot => lot.cash_on(date)))
  claim lots.size == old lots.size
  claim every i in 0..lots.size {
    lots[i].id == (old lots)[i].id and lots[i].exchange == (old lots)[i].exchange
  }

  // What leaves the purse is just what the purchase is charged, in both currencies.
  claim if result is some(paid) {
    paid.sum(draw => draw.cash) == cash
      and lots.sum(lot => lot.cash_left()) + cash == (old lots).sum(lot => lot.cash_left())
      and lots.sum(lot => lot.cost_left()) + paid.sum(draw => draw.cost)
        == (old lots).sum(lot => lot.cost_left())
  }

  claim every i in 0..lots.size { lots[i] == (old lots)[i] or is_next(lots, i, date) }

  // Each draw is in the name of the person whose cash it took.
  claim if result is some(paid) {
    every draw in paid {
      any i in 0..lots.size { is_drawn_from(draw, (old lots)[i], lots[i]) }
    }
  }

  claim every owner: TravelerId {
    if result is some(paid) {
      cash_held(lots, owner) + cash_drawn(paid, owner) == cash_held(old lots, owner)
        and cost_held(lots, owner) + cost_drawn(paid, owner) == cost_held(old lots, owner)
    }
  }

  if cash > lots.sum(lot => lot.cash_on(date)) { return none }
  var draws = List<Draw>(), due: Int = cash
  spec before = lots
  for at in 0..lots.size {
    invariant lots.size == before.size and every i in at..lots.size { lots[i] == before[i] }
    invariant 0 <= due <= before[at..].sum(lot => lot.cash_on(date))
    invariant draws.sum(draw => draw.cash) + due == cash
    invariant lots.sum(lot => lot.cash_left()) + cash - due == before.sum(lot => lot.cash_left())
    invariant lots.sum(lot => lot.cost_left()) + draws.sum(draw => draw.cost)
      == before.sum(lot => lot.cost_left())
    invariant due == 0 or every j in 0..at { lots[j].cash_on(date) == 0 }
    invariant every i in 0..at { lots[i] == before[i] or is_next(lots, i, date) }
    invariant every draw in draws {
      any i in 0..at { is_drawn_from(draw, before[i], lots[i]) }
    }

    invariant every owner: TravelerId {
      cash_held(lots, owner) + cash_drawn(draws, owner) == cash_held(before, owner)
        and cost_held(lots, owner) + cost_drawn(draws, owner) == cost_held(before, owner)
    }

    part = min(due, lots[at].cash_on(date))
    if part > 0 { draws.push(lots[at].draw(part)) }
    due -= part
  }

  draws
}

// Whether a lot is in the purse by that date, and all that are ahead of it are empty.
spec fn is_next(lots: [Lot], at: Int, date: Date) -> Bool {
  lots[at].exchange.date <= date and every i in 0..at { lots[i].cash_on(date) == 0 }
}
