// One purchase in full.
import calls
import locale
import widgets/dialog
import ../../share/ledger { Receipt }
import ../../share/sharing
import ../../src/purchases
import ../../src/trips { TripView }
import ./money
import ./people { Face, HeadcountMark }
import ./purchase_forms { CorrectPurchaseForm }
import ./receipts { CategoryIcon, Draws }

pub view ReceiptDialog(trip: TripView, receipt: Receipt, on.close) {
  live decision = calls.deciding_on(receipt.purchase)
  var is_correcting = false

  fn remove() {
    question = "Remove “{receipt.purchase.description}”?"
    detail = "Its cash goes back in the purse, and later purchases are priced again. The exchanges that it drew on stay locked."
    if await dialog.confirm(question, detail, accept: "Remove it", is_destructive: true) {
      await Server.purchases.remove(trip.id, receipt.id, @decision.seen)
    }
  }

  <dialog.Dialog aria-label={receipt.purchase.description} on.close={on.close()}>
    if @is_correcting {
      <CorrectPurchaseForm trip={trip} receipt={receipt} on.close={@is_correcting = false}/>
    } else {
      <div class="stack">
        <ReceiptDetails trip={trip} receipt={receipt}/>
        <footer class="row">
          if trip.is_holder and not trip.book.is_closed() {
            <button on.click={@is_correcting = true}>"Correct"</button>
            <button class="ghost danger" on.click={await remove()}>"Remove"</button>
          }
          <button class="end" autofocus on.click={on.close()}>"Close"</button>
        </footer>
      </div>
    }
  </dialog.Dialog>
}

view ReceiptDetails(trip: TripView, receipt: Receipt) {
  live purchase = receipt.purchase

  <div class="line">
    <div class="titled">
      <CategoryIcon category={@purchase.category}/>
      <div>
        <h2>{@purchase.description}</h2>
        <small>"{locale.date(@purchase.date)} · {@purchase.category.label}"</small>
      </div>
    </div>
    <strong class="figure">{money.cash(trip, @purchase.cash)}</strong>
  </div>
  <div class="preview"><Draws trip={trip} receipt={receipt}/></div>
  <h3>"Shared by"</h3>
  <ul class="list shares">
    for share in sharing.shares(receipt, trip.book.headcounts) {
      <li>
        <Face trip={trip} id={share.traveler}/>
        <div>
          <span>
            {people.name(trip, share.traveler)}<HeadcountMark trip={trip} id={share.traveler}/>
          </span>
        </div>
        <span class="number">{money.cost(trip, share.cost)}</span>
      </li>
    }
  </ul>
}
