// What became of the cash that was left at a closing.
import ../../share/leftovers { Reckoning }
import ../../src/trips { TripView }
import ./money
import ./people

// The lines after the first add up to it, in both currencies.
pub view ClosingFigures(trip: TripView, reckoning: Reckoning) {
  live closing = reckoning.closing

  <div class="preview closing-figures">
    <Line
      words="{money.cash(trip, reckoning.cash_left)} was left"
      cost={money.cost(trip, reckoning.cost_left)}
    />
    for who, cash in @closing.taken key who {
      if cash == 0 { continue }
      <Line
        words="{people.name(trip, who)} took {money.cash(trip, cash)}"
        cost={money.cost(trip, reckoning.cost_taken[who])}
      />
    }
    if @closing.changed_back > 0 {
      <Line
        words="{money.cash(trip, @closing.changed_back)} was changed back, and {people.name(trip, @closing.keeper)} has the money"
        cost={money.cost(trip, @closing.home_money)}
      />
    }
    if reckoning.cash_missing > 0 {
      <p class="warning">"{money.cash(trip, reckoning.cash_missing)} is missing"</p>
    } else {
      <p>"Nothing is missing"</p>
    }
    if reckoning.loss == 0 {
      <p>"There's no loss"</p>
    } else {
      <Line
        words="A {money.loss_or_gain(reckoning.loss)}, shared by {people.names(trip, @closing.sharers)}"
        cost={money.cost(trip, reckoning.loss.abs())}
      />
    }
  </div>
}

view Line(words: Str, cost: Str) {
  <p class="line"><span>{words}</span><strong>{cost}</strong></p>
}
