// The first screen lists someone's trips, and lets them start another.
import icons { Icon }
import router
import text_search
import widgets/combobox
import widgets/dialog
import ../../share/currencies { Currency }
import ../../src/statement_contents { Statement }
import ../../src/statements
import ../../src/trips { TripView }
import ./closing_figures { ClosedBadge }
import ./figures
import ./layout { Field, FormButtons, HomeLayout }
import ./money
import ./people { Face }

view TripsScreen() at "/" in HomeLayout {
  live my_trips = await Server.trips.mine()
  live my_statements = await Server.statements.mine()
  var is_starting = false

  <title>"Your trips · Kitty"</title>
  <header>
    <h1>"Your trips"</h1>
    <button class="primary" on.click={@is_starting = true}>
      <Icon name={icons.plus}/>"New trip"
    </button>
  </header>
  if @my_trips.is_empty() and @my_statements.is_empty() {
    <div class="empty">
      <Icon name={icons.plane}/>
      <h2>"Where are you off to?"</h2>
      <p>
        "Start a trip and send its link to the others. If a friend has started one, ask them for its link."
      </p>
    </div>
  }
  <ul class="trip-cards">
    for trip in @my_trips { <TripCard trip={trip}/> }
    for statement in @my_statements { <StatementCard statement={statement}/> }
  </ul>
  if @is_starting { <NewTripDialog on.close={@is_starting = false}/> }
}

view TripCard(trip: TripView) {
  live priced = figures.priced(trip)
  live net = figures.standings(trip, @priced)[trip.me].net()

  <Card
    name={trip.name}
    address="/trips/{trip.id}"
    is_closed={trip.book.is_closed()}
    badge="{trip.home.code} → {trip.foreign.code}"
    net={@net}
    home={trip.home}
    cash_label="In the purse"
    cash={money.cash(trip, figures.in_purse(trip, @priced).sum(it => it.cash))}
  >
    <div class="faces">
      for traveler in trip.travelers if not traveler.has_left {
        <Face trip={trip} id={traveler.id}/>
      }
    </div>
  </Card>
}

view StatementCard(statement: Statement) {
  <Card
    name={statement.trip_name}
    address="/statements/{statement.trip_id}"
    is_closed={statement.closing is not none}
    badge="Statement"
    net={statement.balance.net()}
    home={statement.home}
    cash_label="Yours in the purse"
    cash={money.written(statement.cash_left, statement.foreign)}
  >
    <p class="muted">"You're no longer on this trip."</p>
  </Card>
}

// The children go between the card's heading and its two figures.
view Card(
  name: Str,
  address: Href,
  is_closed: Bool,
  badge: Str,
  net: Int,
  home: Currency,
  cash_label: Str,
  cash: Str,
  children: view(),
) {
  <li class="card">
    <div class="line">
      <h2><a href={address}>{name}</a></h2>
      if is_closed { <ClosedBadge/> }
      <span class="badge">{badge}</span>
    </div>
    children()
    <dl>
      <div>
        <dt>{money.my_standing(net)}</dt><dd class="figure">{money.written(net.abs(), home)}</dd>
      </div>
      <div><dt>{cash_label}</dt><dd class="figure">{cash}</dd></div>
    </dl>
  </li>
}

view NewTripDialog(on.close) {
  <dialog.Dialog aria-label="Start a trip" on.close={on.close()}>
    <form
      on.submit={
        id = await Server.trips.start(form)
        router.push("/trips/{id}")
      }
    >
      <h2>"Start a trip"</h2>
      <Field label="Trip name" name="name" placeholder="Japan in spring" required autofocus/>
      <CurrencyField label="Currency you'll spend there" name="foreign_code"/>
      <CurrencyField label="Currency you'll settle up in at home" name="home_code"/>
      <p class="muted">"You'll hold the purse until you hand it to someone else."</p>
      <FormButtons submit="Start trip" on.cancel={on.close()}/>
    </form>
  </dialog.Dialog>
}

view CurrencyField(label: Str, name: HtmlName) {
  var search = ""

  // Enter chooses the first, and a code such as RON may be inside another's name, as in "krone".
  live options = currencies.known
    .sorted_by(currency => not text_search.equals_no_case(currency.code, @search))
    .map(currency => combobox.Option {
      value: currency.code,
      label: "{currency.name} ({currency.code})",
    })
    .filter(option => text_search.contains(option.label, @search))

  <div>
    <label>
      {label}
      <combobox.SearchableSelect
        name={name}
        options={@options}
        mode={:auto_highlight}
        placeholder="Search by name or code"
        required
        on.search={@search = value}
      />
    </label>
  </div>
}
