// A trip's first screen: where the reader stands, and whose money is in the purse.
import icons { Icon }
import ../../share/balances { Balance }
import ../../share/book { Category }
import ../../share/ledger { Ledger }
import ../../src/trips { TripView }
import ./closing_figures { ClosingCard }
import ./exchange_forms { NewExchangeDialog }
import ./figures
import ./money
import ./my_balance { MyBalance }
import ./people { Face }
import ./purchase_forms { AddPurchaseButton }
import ./purse_cards { CashQueue, PurseCard }
import ./receipts { CategoryIcon }
import ./trip_layout { TripLayout }
import ./waiting_cash { WaitingCash }

view OverviewScreen(trip_id: Text) at "/trips/{trip_id}" in TripLayout {
  live trip = await Server.trips.one(trip_id)
  live priced = figures.priced(@trip)
  live standings = figures.standings(@trip, @priced)
  var is_adding_cash = false

  <title>"{@trip.name} · Kitty"</title>
  <header>
    <hgroup>
      <h1>{@trip.name}</h1>
      <p>
        if @trip.is_holder {
          "You hold the purse."
        } else {
          "{people.name(@trip, @trip.holder)} holds the purse."
        }
      </p>
    </hgroup>
    if not @trip.book.is_closed() {
      can_buy = @trip.is_holder and not @priced.lots.is_empty()
      <button class.primary={not can_buy} on.click={@is_adding_cash = true}>
        <Icon name={icons.banknote}/>"Put cash in"
      </button>
      if can_buy { <AddPurchaseButton trip={@trip}/> }
    }
  </header>
  if not @trip.book.waiting.is_empty() { <WaitingCash trip={@trip} priced={@priced}/> }
  if @priced.lots.is_empty() and @trip.book.repayments.is_empty() and not @trip.book.is_closed() {
    <FirstSteps trip_id={trip_id}/>
  } else {
    <div class="panels even">
      <MyBalance
        home={@trip.home}
        balance={@standings[@trip.me]}
        is_closed={@trip.book.is_closed()}
      />
      <PurseCard trip={@trip} priced={@priced}/>
    </div>
    <CashQueue trip={@trip} priced={@priced}/>
    <ClosingCard trip={@trip} priced={@priced}/>
    <div class="panels even">
      <Everyone trip={@trip} standings={@standings}/>
      <Spending trip={@trip} priced={@priced}/>
    </div>
  }
  if @is_adding_cash {
    <NewExchangeDialog trip={@trip} on.close={@is_adding_cash = false}/>
  }
}

view FirstSteps(trip_id: Text) {
  <ol class="steps">
    <li class="card">
      <h2>"Gather the group"</h2>
      <p>
        <a href="/trips/{trip_id}/travelers">"Send them the trip's link"</a>
        ", so that everyone can see where they stand."
      </p>
    </li>
    <li class="card">
      <h2>"Fill the purse"</h2>
      <p>"Whoever changes money records the cash they put in, and what it cost them with fees."</p>
    </li>
    <li class="card">
      <h2>"Spend"</h2>
      <p>"The holder enters each purchase and ticks who shared it. The oldest cash goes first."</p>
    </li>
  </ol>
}

view Everyone(trip: TripView, standings: [Balance]) {
  live largest = standings.map(balance => balance.net().abs()).max() else 0

  <section class="card">
    <h2>"Who owes, and who is owed"</h2>
    <ul class="chart standings">
      for traveler in trip.travelers {
        net = standings[traveler.id].net()
        if traveler.has_left and net == 0 { continue }
        <li>
          <span class="titled">
            <Face trip={trip} id={traveler.id}/>
            <span><strong>{traveler.name}</strong><small>{money.standing(net)}</small></span>
          </span>
          <span class="seesaw" aria-hidden="true">
            <span
              class.owes={net < 0}
              style.width="{money.percent(net.abs(), 2 * @largest)}%"
            ></span>
          </span>
          <span class="number">{money.cost(trip, net.abs())}</span>
        </li>
      }
    </ul>
  </section>
}

view Spending(trip: TripView, priced: Ledger) {
  live totals = Category.all
    .map(category => (category, cost_of(priced, category)))
    .filter(((_, cost)) => cost > 0)
    .sorted_by(((_, cost)) => -cost)

  <section class="card">
    <h2>"What it went on"</h2>
    if @totals.is_empty() { <p class="muted">"Nothing has been spent yet."</p> }
    <ul class="chart spending">
      for (category, cost) in @totals key category {
        <li>
          <span class="titled">
            <CategoryIcon category={category}/><strong>{category.label}</strong>
          </span>
          <span class="bar" aria-hidden="true">
            <span style.width="{money.percent(cost, priced.cost_spent())}%"></span>
          </span>
          <span class="number">{money.cost(trip, cost)}</span>
        </li>
      }
    </ul>
  </section>
}

fn cost_of(priced: Ledger, category: Category) -> Int {
  priced.receipts.filter(it => it.purchase.category == category).sum(it => it.cost)
}
