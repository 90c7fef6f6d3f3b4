// The dialog that records a repayment.
import editing { Draft }
import widgets/dialog
import ../../share/amounts
import ../../share/forms { RepaymentForm }
import ../../share/settling { Transfer }
import ../../src/repayments
import ../../src/trips { TripView }
import ./entry_fields { AmountField, DateField, TravelerField }
import ./figures
import ./layout { FormButtons }

pub view RepaymentDialog(trip: TripView, suggested: Transfer, on.close) {
  // These are vars so that they stay as they were when the dialog opened.
  var first_unseen = trip.book.next_id
  var start = RepaymentForm {
    payer: suggested.payer,
    payee: suggested.payee,
    date: figures.today(),
    amount: if suggested.amount > 0 {
      amounts.plain(suggested.amount, trip.home.decimals)
    } else {
      ""
    },
  }

  var draft = Draft<RepaymentForm>.blank().preset((edit new) => new.set(@start))

  <dialog.Dialog aria-label="Record a repayment" on.close={on.close()}>
    <form
      edits={edit @draft}
      key={@first_unseen}
      on.submit={
        _ = await Server.repayments.record(trip.id, @first_unseen, form)
        on.close()
      }
    >
      <h2>"Record a repayment"</h2>
      <TravelerField label="Who paid" trip={trip} chosen={edit @draft.payer}/>
      <TravelerField label="Who was paid" trip={trip} chosen={edit @draft.payee}/>
      <div class="pair">
        <AmountField
          label="Amount"
          currency={trip.home}
          amount={edit @draft.amount}
          is_first={true}
        />
        <DateField date={edit @draft.date}/>
      </div>
      <p class="muted">"This only keeps the score. Pay each other however you like."</p>
      <FormButtons submit="Record it" on.cancel={on.close()}/>
    </form>
  </dialog.Dialog>
}
