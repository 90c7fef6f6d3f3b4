// The exchanges that the holder has yet to accept.
import calls
import icons { Icon }
import locale
import widgets/dialog
import ../../share/book { EntryId, Exchange }
import ../../share/ledger { Ledger }
import ../../src/exchanges
import ../../src/trips { TripView }
import ./figures
import ./money
import ./people { Face }

pub view WaitingCash(trip: TripView, priced: Ledger) {
  <section class="card waiting">
    <hgroup>
      <h2>
        if trip.is_holder {
          "Waiting for you"
        } else {
          "Waiting for {people.name(trip, trip.holder)}"
        }
      </h2>
      <p>"This cash isn't in the purse until it's accepted."</p>
    </hgroup>
    <ul class="list">
      for lot in figures.waiting(trip) {
        <WaitingRow trip={trip} priced={priced} id={lot.id} exchange={lot.exchange}/>
      }
    </ul>
  </section>
}

view WaitingRow(trip: TripView, priced: Ledger, id: EntryId, exchange: Exchange) {
  live decision = calls.deciding_on(exchange)
  live what = "{people.name(trip, exchange.contributor)}'s {money.cash(trip, exchange.cash)}"

  fn turn_down() {
    detail = "The exchange will be removed, and the history will say so."
    if await dialog.confirm(
      "Turn down {@what}?",
      detail,
      accept: "Turn it down",
      is_destructive: true,
    ) {
      await Server.exchanges.turn_down(trip.id, id, @decision.seen)
    }
  }

  <li>
    <Face trip={trip} id={exchange.contributor}/>
    <div>
      <strong>"{@what} for {money.cost(trip, exchange.cost)}"</strong>
      <small>
        "{money.rate(trip, exchange.cash, exchange.cost)} · {locale.date(exchange.date)}"
        if not exchange.place.is_blank() { " · {exchange.place}" }
      </small>
      if trip.is_holder and figures.is_odd_rate(trip.book, id, exchange.cash, exchange.cost) {
        <p class="warning">"That's far from the trip's other rates."</p>
      }
      if trip.is_holder and figures.goes_ahead_of_spent_cash(priced, id, exchange.date) {
        <p class="warning">
          "It's older than cash that's been spent, so purchases will be priced again."
        </p>
      }
    </div>
    if trip.is_holder {
      <span class="row">
        <button class="ghost small" aria-label="Turn down {@what}" on.click={await turn_down()}>
          "Turn down"
        </button>
        <button
          class="small"
          aria-label="Accept {@what}"
          on.click={await Server.exchanges.accept(trip.id, id, @decision.seen)}
        >
          <Icon name={icons.check}/>"Accept"
        </button>
      </span>
    }
  </li>
}
