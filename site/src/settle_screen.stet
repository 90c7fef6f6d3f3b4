// Who should pay whom at home, and who has.
import fields
import icons { Icon }
import locale
import extra/data_table
import widgets/dialog
import ../../share/balances { Balance }
import ../../share/book { EntryId, Repayment, TravelerId }
import ../../share/ledger { Ledger }
import ../../share/settling { Transfer }
import ../../src/repayments
import ../../src/trips { TripView }
import ./closing_figures { ClosingCard }
import ./closing_form { ClosePurseButton }
import ./figures
import ./fitted { FittedTable }
import ./money
import ./people { Face }
import ./repayment_form { RepaymentDialog }
import ./trip_layout { TripLayout }

view SettleScreen(trip_id: Text) at "/trips/{trip_id}/settle" in TripLayout {
  live trip = await Server.trips.one(trip_id)
  live priced = figures.priced(@trip)
  live transfers = settling.settle(figures.standings(@trip, @priced))
  var recording: Transfer? = none

  <title>"Settle up · {@trip.name}"</title>
  <header>
    <hgroup>
      <h1>"Settle up"</h1>
      <p>"What you owe each other at home, in {@trip.home.code}."</p>
    </hgroup>
    if @trip.travelers.first_where(it => it.id != @trip.me) is some(other) {
      <button on.click={@recording = Transfer { payer: @trip.me, payee: other.id, amount: 0 }}>
        <Icon name={icons.plus}/>"New repayment"
      </button>
    }
    if @trip.is_holder and not @trip.book.is_closed() {
      <ClosePurseButton trip={@trip} priced={@priced}/>
    }
  </header>
  <div class="panels even">
    <section class="card">
      <h2>"To make everyone even"</h2>
      if @transfers.is_empty() { <p class="success">"Nobody owes anything."</p> }
      <ul class="list transfers">
        for transfer in @transfers key "{transfer.payer} {transfer.payee}" {
          <TransferRow trip={@trip} transfer={transfer} on.record={@recording = transfer}/>
        }
      </ul>
    </section>
    <section class="card">
      <h2>"Paid so far"</h2>
      if @trip.book.repayments.is_empty() {
        <p class="muted">"No repayments have been recorded."</p>
      }
      <ul class="list repayments">
        for id in @trip.book.repayments.keys().sorted().reversed() {
          repayment = @trip.book.repayments.get(id) else continue
          <RepaymentRow trip={@trip} id={id} repayment={repayment}/>
        }
      </ul>
    </section>
  </div>
  <ClosingCard trip={@trip} priced={@priced} offers_reopening={@trip.is_holder}/>
  if @priced.cash_left() > 0 and not @trip.book.is_closed() {
    <p class="alert">
      "The {money.cash(@trip, @priced.cash_left())} in the purse isn't counted yet. At the end of the trip, the holder closes the purse and says what became of it."
    </p>
  }
  <section>
    <h2>"How it adds up"</h2>
    <Workings trip={@trip} priced={@priced}/>
  </section>
  if @recording is some(transfer) {
    <RepaymentDialog key={trip_id} trip={@trip} suggested={transfer} on.close={@recording = none}/>
  }
}

view TransferRow(trip: TripView, transfer: Transfer, on.record) {
  live words = "{people.name(trip, transfer.payer)} pays {people.name(trip, transfer.payee)}"

  <li>
    <Face trip={trip} id={transfer.payer}/>
    <div>{@words}</div>
    <span class="row">
      if trip.acts_for.has(transfer.payer) or trip.acts_for.has(transfer.payee) {
        <button class="small" aria-label="Mark paid: {@words}" on.click={on.record()}>
          "Mark paid"
        </button>
      }
      <strong class="number">{money.cost(trip, transfer.amount)}</strong>
    </span>
  </li>
}

view RepaymentRow(trip: TripView, id: EntryId, repayment: Repayment) {
  live words = "{people.name(trip, repayment.payer)} paid {people.name(trip, repayment.payee)}"

  fn remove() {
    if await dialog.confirm("Remove this repayment?", accept: "Remove", is_destructive: true) {
      await Server.repayments.remove(trip.id, id)
    }
  }

  <li>
    <Face trip={trip} id={repayment.payer}/>
    <div><span>{@words}</span><small>{locale.date(repayment.date)}</small></div>
    <span class="row">
      if trip.acts_for.has(repayment.payer) or trip.acts_for.has(repayment.payee) {
        <button
          class="ghost icon small"
          aria-label="Remove: {@words}"
          data-tip="Remove"
          on.click={await remove()}
        >
          <Icon name={icons.trash_2}/>
        </button>
      }
      <strong class="number">{money.cost(trip, repayment.amount)}</strong>
    </span>
  </li>
}

// `deducted` is all that comes off what they put in, apart from their shares. It's one column under
// either heading, so the table keeps its order as the purse is closed or reopened.
data Row { id: TravelerId, name: Text, put_in: Int, deducted: Int, balance: Balance, net: Int }

Row is fields.Fields

fn rows_for(trip: TripView, priced: Ledger) -> List<Row> {
  var rows = List<Row>()
  for id, balance in figures.standings(trip, priced) {
    in_purse = ledger.in_purse(trip.book, priced, id).cost
    rows.push(Row {
      id,
      name: people.name(trip, id),
      put_in: balance.paid + in_purse + balance.closing.left,
      deducted: in_purse + balance.closing.charged(),
      balance,
      net: balance.net(),
    })
  }

  rows
}

view Workings(trip: TripView, priced: Ledger) {
  live columns = [
    data_table.column("name", "Traveler", cell_class: "card-top"),
    data_table.column("put_in", "Put in"),
    data_table.column("deducted", if trip.book.is_closed() { "Closing" } else { "In the purse" }),
    data_table.column("balance.share", "Shares"),
    data_table.column("balance.repaid", "Repaid"),
    data_table.column("net", "Balance", cell_class: "card-top"),
  ]
  live table =
    data_table.table(rows_for(trip, priced), row => "{row.id}", @columns, is_paged: false)

  <FittedTable table={@table} label="Balances">
    view cell(row, field) {
      match field {
        "name" => <span class="titled">
          <Face trip={trip} id={row.id}/><strong>{row.name}</strong>
        </span>
        "put_in" => "{money.cost(trip, row.put_in)}"
        "deducted" => "{money.signed(-row.deducted, trip.home)}"
        "balance.share" => "{money.signed(-row.balance.share, trip.home)}"
        "balance.repaid" => "{money.signed(row.balance.repaid, trip.home)}"
        else => <strong>{money.signed(row.net, trip.home)}</strong>
      }
    }
  </FittedTable>
}
