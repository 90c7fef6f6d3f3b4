// Every purchase, with what it cost at home.
import fields
import icons { Icon }
import locale
import extra/data_table
import ../../share/book { Category, EntryId }
import ../../share/ledger { Receipt }
import ../../src/trips { TripView }
import ./figures
import ./fitted { FittedDataTable }
import ./money
import ./people
import ./purchase_forms { AddPurchaseButton }
import ./receipt_dialog { ReceiptDialog }
import ./receipts { CategoryIcon, DrawBar }
import ./trip_layout { TripLayout }

view PurchasesScreen(trip_id: Text) at "/trips/{trip_id}/purchases" in TripLayout {
  live trip = await Server.trips.one(trip_id)
  live newest_first = figures.priced(@trip).receipts.reversed()
  var opened: EntryId? = none

  <title>"Purchases · {@trip.name}"</title>
  <header>
    <hgroup>
      <h1>"Purchases"</h1>
      <p>"Each is priced by the cash that paid for it. Open one to see how."</p>
    </hgroup>
    if @trip.is_holder and not @trip.book.is_closed() { <AddPurchaseButton trip={@trip}/> }
  </header>
  if @newest_first.is_empty() {
    <div class="empty">
      <Icon name={icons.receipt_text}/>
      <h2>"Nothing has been spent yet"</h2>
      if not @trip.book.is_closed() {
        <p>"{people.name(@trip, @trip.holder)} holds the purse, and enters each purchase here."</p>
      }
    </div>
  } else {
    <PurchaseTable trip={@trip} listed={@newest_first} on.open={@opened = value}/>
  }
  if @newest_first.first_where(it => it.id == @opened) is some(receipt) {
    <ReceiptDialog trip={@trip} receipt={receipt} on.close={@opened = none}/>
  }
}

// The table sorts, searches and filters by these fields. An amount is a count of cents, so it's
// sorted by that, but searched for in `amounts`, as it's written.
data Row {
  receipt: Receipt,
  category: Text,
  sharers: Text,
  sources: Text,
  my_share: Int?,
  amounts: Text,
}

Row is fields.Fields

fn row_for(trip: TripView, receipt: Receipt) -> Row {
  my_share = figures.share_of(trip, receipt, trip.me)
  amounts = [
    money.spellings(receipt.purchase.cash, trip.foreign),
    money.spellings(receipt.cost, trip.home),
    my_share.map(share => money.spellings(share, trip.home)) else "",
  ]

  Row {
    receipt,
    category: receipt.purchase.category.label,
    sharers: people.names(trip, receipt.purchase.sharers),
    sources: people.names(trip, receipt.draws.map(draw => draw.contributor)),
    my_share,
    amounts: amounts.join(" "),
  }
}

view PurchaseTable(trip: TripView, listed: [Receipt], on.open: EntryId) {
  live rows = listed.map(receipt => row_for(trip, receipt))
  live columns = [
    data_table.column(
      "receipt.purchase.description",
      "Purchase",
      cell_class: "card-top",
      also_shows: ["sharers", "amounts"],
    ),
    data_table.column("receipt.purchase.date", "Date", cell_class: "card-top"),
    data_table.column("category", "Kind", filter: true, hidden: true),
    data_table.column("sources", "Whose cash", cell_class: "wide-only"),
    data_table.column("receipt.purchase.cash", "Price", searchable: false),
    data_table.column("receipt.cost", "At home", searchable: false),
    data_table.column("my_share", "Your share", searchable: false),
  ]
  live table = data_table.table(@rows, row => "{row.receipt.id}", @columns)

  <FittedDataTable table={@table} label="Purchases">
    view cell(row, field) {
      purchase = row.receipt.purchase
      match field {
        "receipt.purchase.description" => <button
          class="plain row-link titled"
          aria-label="Open {purchase.description}"
          on.click={on.open(row.receipt.id)}
        >
          <CategoryIcon category={purchase.category}/>
          <span><strong>{purchase.description}</strong><small>{row.sharers}</small></span>
        </button>
        "receipt.purchase.date" => "{locale.date(purchase.date, :month_and_day)}"
        "sources" => <span class="sources">{row.sources}<DrawBar receipt={row.receipt}/></span>
        "receipt.purchase.cash" => "{money.cash(trip, purchase.cash)}"
        "receipt.cost" => "{money.cost(trip, row.receipt.cost)}"
        "my_share" => <strong>{row.my_share.map(share => money.cost(trip, share)) else "–"}</strong>
        else => "{@table.cell_text(row, field)}"
      }
    }
  </FittedDataTable>
}
