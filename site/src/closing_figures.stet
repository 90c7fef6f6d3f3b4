// What became of the cash that was left at a closing.
import calls
import icons { Icon }
import locale
import widgets/dialog
import ../../share/book { Closing }
import ../../share/ledger { Ledger }
import ../../share/leftovers { Reckoning }
import ../../src/closings
import ../../src/trips { TripView }
import ./money
import ./people

pub view ClosedBadge() {
  <span class="badge primary closed"><Icon name={icons.lock}/>"Closed"</span>
}

// This draws nothing while the purse is open.
pub view ClosingCard(trip: TripView, priced: Ledger, offers_reopening: Bool = false) {
  if leftovers.of_book(trip.book, priced) is some(reckoning) {
    <section class="card closing">
      <hgroup>
        <h2>"What became of the cash that was left"</h2>
        <p>"The purse was closed on {locale.date(reckoning.closing.date)}."</p>
      </hgroup>
      <ClosingFigures trip={trip} reckoning={reckoning}/>
      if offers_reopening {
        <ReopenButton trip_id={trip.id} closing={reckoning.closing}/>
      }
    </section>
  }
}

view ReopenButton(trip_id: Text, closing: Closing) {
  live decision = calls.deciding_on(closing)

  fn reopen() {
    detail = "The closing is taken away, so balances may change. The repayments stay, and the exchanges stay locked."
    if await dialog.confirm("Reopen the purse?", detail, accept: "Reopen it") {
      await Server.closings.reopen(trip_id, @decision.seen)
    }
  }

  <button on.click={await reopen()}><Icon name={icons.lock_open}/>"Reopen the purse"</button>
}

// The lines after the first add up to it, in both currencies.
pub view ClosingFigures(trip: TripView, reckoning: Reckoning) {
  live closing = reckoning.closing

  <div class="preview closing-figures">
    <Line
      words="{money.cash(trip, reckoning.cash_left)} was left"
      cost={money.cost(trip, reckoning.cost_left)}
    />
    for who, cash in @closing.taken key who {
      if cash == 0 { continue }
      <Line
        words="{people.name(trip, who)} took {money.cash(trip, cash)}"
        cost={money.cost(trip, reckoning.cost_taken[who])}
      />
    }
    if @closing.changed_back > 0 {
      <Line
        words="{money.cash(trip, @closing.changed_back)} was changed back, and {people.name(trip, @closing.keeper)} has the money"
        cost={money.cost(trip, @closing.home_money)}
      />
    }
    if reckoning.cash_missing > 0 {
      <p class="warning">"{money.cash(trip, reckoning.cash_missing)} is missing"</p>
    } else {
      <p>"Nothing is missing"</p>
    }
    if reckoning.loss == 0 {
      <p>"There's no loss"</p>
    } else {
      <Line
        words="A {money.loss_or_gain(reckoning.loss)}, shared by {people.names(trip, @closing.sharers)}"
        cost={money.cost(trip, reckoning.loss.abs())}
      />
    }
  </div>
}

view Line(words: Str, cost: Str) {
  <p class="line"><span>{words}</span><strong>{cost}</strong></p>
}
