// Every exchange, in the order that they're spent, and then those that are waiting.
import calls
import fields
import icons { Icon }
import locale
import extra/data_table
import widgets/dialog
import ../../share/book { EntryId, Exchange }
import ../../share/purse { Lot }
import ../../src/exchanges
import ../../src/trips { TripView }
import ./exchange_forms { CorrectExchangeDialog, NewExchangeDialog }
import ./figures
import ./fitted { FittedTable }
import ./money
import ./people { Face }
import ./trip_layout { TripLayout }

view ExchangesScreen(trip_id: Text) at "/trips/{trip_id}/exchanges" in TripLayout {
  live trip = await Server.trips.one(trip_id)
  live lots = figures.priced(@trip).lots + figures.waiting(@trip)
  var is_adding = false

  <title>"Exchanges · {@trip.name}"</title>
  <header>
    <hgroup>
      <h1>"Exchanges"</h1>
      <p>"The cash that each of you put in, and what it really cost."</p>
    </hgroup>
    if not @trip.book.is_closed() {
      <button class="primary" on.click={@is_adding = true}>
        <Icon name={icons.banknote}/>"Put cash in"
      </button>
    }
  </header>
  if @lots.is_empty() {
    <div class="empty">
      <Icon name={icons.banknote}/>
      <h2>"The purse is empty"</h2>
      if not @trip.book.is_closed() {
        <p>"When you change money or use an ATM, record what you got and what you paid."</p>
      }
    </div>
  } else {
    <ExchangeTable trip={@trip} lots={@lots}/>
  }
  if @is_adding {
    <NewExchangeDialog trip={@trip} on.close={@is_adding = false}/>
  }
}

// The table sorts by these fields. `left` is none for cash that's waiting.
data Row { lot: Lot, who: Text, rate: F64, left: Int? }

Row is fields.Fields

view ExchangeTable(trip: TripView, lots: [Lot]) {
  live rows = lots.map(lot => Row {
    lot,
    who: people.name(trip, lot.exchange.contributor),
    rate: F64(lot.exchange.cash) / F64(lot.exchange.cost),
    left: if trip.book.waiting.has(lot.id) { none } else { lot.cash_left() },
  })

  live columns = [
    data_table.column("who", "From", cell_class: "card-top"),
    data_table.column("lot.exchange.date", "Date", cell_class: "card-top"),
    data_table.column("lot.exchange.cash", "Cash"),
    data_table.column("lot.exchange.cost", "Cost"),
    data_table.column("rate", "Rate", cell_class: "rate"),
    data_table.column("left", if trip.book.is_closed() { "Was left" } else { "Left" }),
    data_table.actions_column("Changes", width: 104),
  ]
  live table = data_table.table(@rows, row => "{row.lot.id}", @columns, is_paged: false)
  var correcting: EntryId? = none

  <FittedTable table={@table} label="Exchanges">
    view cell(row, field) {
      exchange = row.lot.exchange
      match field {
        "who" => <span class="titled">
          <Face trip={trip} id={exchange.contributor}/>
          <span><strong>{row.who}</strong><small>{exchange.place}</small></span>
        </span>
        "lot.exchange.date" => "{locale.date(exchange.date)}"
        "lot.exchange.cash" => "{money.cash(trip, exchange.cash)}"
        "lot.exchange.cost" => "{money.cost(trip, exchange.cost)}"
        "rate" => "{money.rate(trip, exchange.cash, exchange.cost)}"
        "left" => match row.left {
          none => <span class="badge warning"><Icon name={icons.hourglass}/>"Waiting"</span>
          some(0) => <span class="muted">"All spent"</span>
          some(left) => <strong>{money.cash(trip, left)}</strong>
        }
        else => <ExchangeButtons
          trip={trip}
          id={row.lot.id}
          exchange={exchange}
          on.correct={@correcting = row.lot.id}
        />
      }
    }
  </FittedTable>
  if @correcting is some(id) and trip.book.exchange(id) is some(saved) {
    <CorrectExchangeDialog trip={trip} id={id} saved={saved} on.close={@correcting = none}/>
  }
}

view ExchangeButtons(trip: TripView, id: EntryId, exchange: Exchange, on.correct) {
  live decision = calls.deciding_on(exchange)
  live cash = money.cash(trip, exchange.cash)

  fn remove() {
    if await dialog.confirm(
      if trip.book.waiting.has(id) {
        "Remove your {@cash}?"
      } else {
        "Take your {@cash} out of the purse?"
      },
      accept: "Remove",
      is_destructive: true,
    ) {
      await Server.exchanges.remove(trip.id, id, @decision.seen)
    }
  }

  if trip.changeable.has(id) {
    <span class="row">
      <button
        class="ghost icon small"
        aria-label="Correct {@cash}"
        data-tip="Correct"
        on.click={on.correct()}
      >
        <Icon name={icons.pencil}/>
      </button>
      <button
        class="ghost icon small"
        aria-label="Remove {@cash}"
        data-tip="Remove"
        on.click={await remove()}
      >
        <Icon name={icons.trash_2}/>
      </button>
    </span>
  } else if trip.book.is_locked(id) {
    <span class="badge" data-tip="It can't be changed, since it was spent or in a closing.">
      <Icon name={icons.lock}/>"Locked"
    </span>
  }
}
