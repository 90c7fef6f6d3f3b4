// Drawings of the purse.
import locale
import ../../share/ledger { Ledger }
import ../../share/purse { Lot }
import ../../src/trips { TripView }
import ./figures
import ./money
import ./people

// Whose money is still in the purse.
pub view PurseCard(trip: TripView, priced: Ledger) {
  live holdings = figures.in_purse(trip, priced)

  <section class="card purse">
    <h2>"In the purse"</h2>
    <p class="headline">{money.cash(trip, @holdings.sum(it => it.cash))}</p>
    <div class="holdings">
      for holding in @holdings {
        <p class="line">
          <span class="dot person-{people.color(holding.owner)}">
            "{money.cash(trip, holding.cash)} is "
            if holding.owner == trip.me { "yours" } else { "{people.name(trip, holding.owner)}'s" }
          </span>
          <span class="muted">"cost {money.cost(trip, holding.cost)}"</span>
        </p>
      }
      if trip.book.is_closed() {
        <p class="muted">"The purse is closed, so nobody has cash in it."</p>
      } else if @holdings.is_empty() {
        <p class="muted">"It's all been spent."</p>
      }
    </div>
  </section>
}

// The exchanges laid end to end in the order that they're spent, and the sum that always holds.
pub view CashQueue(trip: TripView, priced: Ledger) {
  <section class="card">
    <hgroup>
      <h2>"Oldest cash first"</h2>
      if not trip.book.is_closed()
          and priced.lots.first_where(lot => lot.cash_left() > 0) is some(next) {
        (whose, rate) = (
          people.name(trip, next.exchange.contributor),
          money.rate(trip, next.exchange.cash, next.exchange.cost),
        )
        <p>"The next {money.cash(trip, next.cash_left())} is {whose}'s, at {rate}."</p>
      }
    </hgroup>
    <ol class="queue">
      for lot in priced.lots { <Note trip={trip} lot={lot}/> }
    </ol>
    <dl class="sum">
      <Term
        label="Put in"
        cash={money.cash(trip, trip.book.cash_put_in())}
        cost={money.cost(trip, trip.book.cost_put_in())}
      />
      <Term
        label="Spent"
        cash={money.cash(trip, priced.cash_spent())}
        cost={money.cost(trip, priced.cost_spent())}
      />
      <Term
        label={if trip.book.is_closed() { "Left at the closing" } else { "Left" }}
        cash={money.cash(trip, priced.cash_left())}
        cost={money.cost(trip, priced.cost_left())}
      />
    </dl>
  </section>
}

// One exchange, as wide as its cash, and faded as far as it's been spent.
view Note(trip: TripView, lot: Lot) {
  live exchange = lot.exchange
  live whose = people.name(trip, @exchange.contributor)
  live when = if trip.book.is_closed() { " at the closing" } else { "" }
  live left =
    "{money.cash(trip, lot.cash_left())} left of {money.cash(trip, @exchange.cash)}{@when}"

  <li class="person-{people.color(@exchange.contributor)}">
    <span
      class="note"
      role="img"
      aria-label={@left}
      style.width="{money.percent(@exchange.cash, trip.book.cash_put_in())}%"
      data-tip="{@whose}, {locale.date(@exchange.date, :month_and_day)}: {@left}"
    >
      <span style.width="{money.percent(lot.spent, @exchange.cash)}%"></span>
    </span>
    <div class="dot">
      <strong>{@whose}</strong>
      <small>{money.rate(trip, @exchange.cash, @exchange.cost)}</small>
    </div>
  </li>
}

view Term(label: Str, cash: Str, cost: Str) {
  <div><dt>{label}</dt><dd class="figure">{cash}</dd><dd>{cost}</dd></div>
}
