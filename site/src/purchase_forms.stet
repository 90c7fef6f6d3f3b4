// The holder's forms, which price a purchase as it's typed.
import editing { Draft }
import icons { Icon }
import locale
import widgets/dialog
import widgets/toasts
import ../../share/amounts
import ../../share/book { Category, EntryId, Purchase, TravelerId }
import ../../share/forms { PurchaseForm }
import ../../share/ledger { Receipt, Shortfall }
import ../../src/purchases
import ../../src/trips { TripView }
import ./entry_fields { AmountField, DateField, SharersField }
import ./figures
import ./layout { Field, FormButtons }
import ./money
import ./receipts { Draws }

pub view AddPurchaseButton(trip: TripView) {
  var is_open = false

  <button class="primary" on.click={@is_open = true}>
    <Icon name={icons.plus}/>"Add purchase"
  </button>
  if @is_open {
    <dialog.Dialog aria-label="Add a purchase" on.close={@is_open = false}>
      <NewPurchaseForm trip={trip} on.close={@is_open = false}/>
    </dialog.Dialog>
  }
}

view NewPurchaseForm(trip: TripView, on.close) {
  var today = figures.today()
  var draft = Draft<PurchaseForm>.blank().preset((edit new) => {
    new.date.set(@today)
    new.sharers.set(trip.travelers.filter(it => not it.has_left).map(it => it.id))
  })

  <form
    edits={edit @draft}
    key={trip.id}
    on.submit={
      _ = await Server.purchases.record(trip.id, form)
      toasts.show("Purchase added", kind: :success)
      on.close()
    }
  >
    <h2>"Add a purchase"</h2>
    <PurchaseFields trip={trip} draft={edit @draft} id={trip.book.next_id}/>
    <FormButtons submit="Pay from the purse" on.cancel={on.close()}/>
  </form>
}

pub view CorrectPurchaseForm(trip: TripView, receipt: Receipt, on.close) {
  var draft = Draft.of(PurchaseForm(receipt.purchase, trip.foreign))

  <form
    edits={edit @draft}
    key={receipt.id}
    on.submit={
      await Server.purchases.correct(trip.id, receipt.id, form)
      on.close()
    }
  >
    <h2>"Correct a purchase"</h2>
    <PurchaseFields trip={trip} draft={edit @draft} id={receipt.id}/>
    <FormButtons submit="Save" on.cancel={on.close()}/>
  </form>
}

view PurchaseFields(trip: TripView, edit draft: Draft<PurchaseForm>, id: EntryId) {
  <div class="pair">
    <AmountField
      label="Cash paid"
      currency={trip.foreign}
      amount={edit @draft.cash}
      is_first={true}
    />
    <DateField date={edit @draft.date}/>
  </div>
  <div class="pair">
    <Field label="What for" value={edit @draft.description} placeholder="Dinner" required/>
    <label>
      "Kind of purchase"
      <select value={edit @draft.category}>
        for category in Category.all { <option value={category.name}>{category.label}</option> }
      </select>
    </label>
  </div>
  <SharersField legend="Who shared it" trip={trip} sharers={edit @draft.sharers}/>
  <div class="preview">
    if amounts.read(@draft.cash.text(), trip.foreign.decimals) is some(cash)
        and @draft.date.value() is some(date) {
      // Only the date and the cash affect a price.
      trial = Purchase { description: "This", category: :other, date, cash, sharers: [trip.me] }
      <Quote trip={trip} id={id} trial={trial} sharers={@draft.sharers.value() else []}/>
    } else {
      <p class="muted">
        "The purse has {money.cash(trip, trip.book.cash_put_in() - trip.book.cash_spent())}."
      </p>
    }
  </div>
}

type Outcome = priced(Receipt) | short(Shortfall)

fn try_out(trip: TripView, id: EntryId, trial: Purchase) -> Outcome {
  var entries = copy trip.book
  entries.purchases[id] = trial
  priced = ledger.price(entries) catch short { return :short(short) }
  :priced(priced.receipts.first_where(it => it.id == id) else panic("it was just added"))
}

view Quote(trip: TripView, id: EntryId, trial: Purchase, sharers: [TravelerId]) {
  match try_out(trip, id, trial) {
    :priced(receipt) => {
      <Draws trip={trip} receipt={receipt}/>
      if sharers.size > 1 {
        people = trip.book.headcounts.total(sharers)
        for_one = money.cost(trip, receipt.cost.ceil_div(people))
        <p class="line muted">
          "Split {people} ways"
          <span>"about {for_one} {if people == sharers.size { "each" } else { "a person" }}"</span>
        </p>
      }
    }
    :short(short) if short.id == id => <p class="danger">
      "The purse only has {money.cash(trip, short.available)} on that day."
    </p>
    :short(short) => <p class="danger">
      "That would leave too little for “{short.purchase.description}” on {locale.date(short.purchase.date, :month_and_day)}."
    </p>
  }
}
