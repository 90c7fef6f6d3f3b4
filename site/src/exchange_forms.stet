// The dialogs that record an exchange and correct one.
import editing { Draft }
import widgets/dialog
import widgets/toasts
import ../../share/amounts
import ../../share/book { EntryId, Exchange }
import ../../share/forms { ExchangeForm }
import ../../src/exchanges
import ../../src/trips { TripView }
import ./entry_fields { AmountField, DateField }
import ./figures
import ./layout { Field, FormButtons }
import ./money
import ./people

pub view NewExchangeDialog(trip: TripView, on.close) {
  var today = figures.today()
  var draft = Draft<ExchangeForm>.blank().preset((edit new) => new.date.set(@today))

  <dialog.Dialog aria-label="Put cash in the purse" on.close={on.close()}>
    <form
      edits={edit @draft}
      key={trip.id}
      on.submit={
        _ = await Server.exchanges.record(trip.id, form)
        whereabouts = if trip.is_holder { "in the purse" } else { "waiting to be accepted" }
        toasts.show("Your cash is {whereabouts}", kind: :success)
        on.close()
      }
    >
      <h2>"Put cash in the purse"</h2>
      <ExchangeFields trip={trip} draft={edit @draft} id={trip.book.next_id}/>
      <FormButtons submit="Put it in" on.cancel={on.close()}/>
    </form>
  </dialog.Dialog>
}

pub view CorrectExchangeDialog(trip: TripView, id: EntryId, saved: Exchange, on.close) {
  var draft = Draft.of(ExchangeForm(saved, trip.home, trip.foreign))

  <dialog.Dialog aria-label="Correct your exchange" on.close={on.close()}>
    <form
      edits={edit @draft}
      key={id}
      on.submit={
        await Server.exchanges.correct(trip.id, id, form)
        on.close()
      }
    >
      <h2>"Correct your exchange"</h2>
      <ExchangeFields trip={trip} draft={edit @draft} id={id}/>
      <FormButtons submit="Save" on.cancel={on.close()}/>
    </form>
  </dialog.Dialog>
}

view ExchangeFields(trip: TripView, edit draft: Draft<ExchangeForm>, id: EntryId) {
  live cash = amounts.read(@draft.cash.text(), trip.foreign.decimals)
  live cost = amounts.read(@draft.cost.text(), trip.home.decimals)

  <div class="pair">
    <AmountField
      label="Cash you put in"
      currency={trip.foreign}
      amount={edit @draft.cash}
      is_first={true}
    />
    <AmountField label="Cost with fees" currency={trip.home} amount={edit @draft.cost}/>
  </div>
  <div class="pair">
    <DateField date={edit @draft.date}/>
    <Field label="Where (optional)" value={edit @draft.place} placeholder="Airport ATM"/>
  </div>
  <div class="preview">
    if @cash is some(cash) and @cost is some(cost) {
      <p class="line total">"Your real rate" <strong>{money.rate(trip, cash, cost)}</strong></p>
      if figures.is_odd_rate(trip.book, id, cash, cost) {
        <p class="warning">"That's far from the trip's other rates. Check both amounts."</p>
      }
    }
    if not trip.is_holder {
      <p>"This will wait until {people.name(trip, trip.holder)} accepts it."</p>
    }
    if @draft.date.value() is some(date)
        and figures.goes_ahead_of_spent_cash(figures.priced(trip), id, date) {
      <p class="warning">
        "This is older than cash that's been spent. Once it's in the purse, purchases will be priced again, and you won't be able to correct it."
      </p>
    } else {
      <p class="muted">"You can correct this until any of it is spent."</p>
    }
  </div>
}
