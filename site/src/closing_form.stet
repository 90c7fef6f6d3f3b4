// The dialog that closes the purse, which prices the closing as it's typed.
import calls
import editing { Draft }
import icons { Icon }
import widgets/dialog
import widgets/toasts
import ../../share/amounts
import ../../share/balances { Balance }
import ../../share/forms { ClosingForm }
import ../../share/ledger { Ledger }
import ../../share/leftovers { Excess, Reckoning }
import ../../src/closings
import ../../src/trips { TripView }
import ./closing_figures { ClosingFigures }
import ./entry_fields { AmountField, DateField, SharersField, TravelerField }
import ./figures
import ./layout { FormButtons }
import ./money
import ./people

pub view ClosePurseButton(trip: TripView, priced: Ledger) {
  var is_open = false

  <button on.click={@is_open = true}><Icon name={icons.lock}/>"Close the purse"</button>
  if @is_open {
    <ClosingDialog trip={trip} priced={priced} on.close={@is_open = false}/>
  }
}

view ClosingDialog(trip: TripView, priced: Ledger, on.close) {
  live decision = calls.deciding_on(trip.book.fingerprint())
  live standings = figures.standings(trip, priced)
  var today = figures.today()
  var draft = Draft<ClosingForm>.blank().preset((edit new) => {
    // An entry may have been made where it's already tomorrow.
    new.date.set(max(@today, trip.book.last_date() else @today))
    new.taken.set(List.filled(trip.travelers.size, ""))
    new.keeper.set(trip.me)
    new.sharers.set(trip.travelers.filter(it => not it.has_left).map(it => it.id))
  })

  // Someone may join while this is open.
  task add_newcomers {
    restart on trip.travelers.size

    while @draft.taken.size < trip.travelers.size { @draft.taken.add().set("") }
  }

  <dialog.Dialog aria-label="Close the purse" on.close={on.close()}>
    <form
      edits={edit @draft}
      key={trip.id}
      on.submit={
        await Server.closings.close(trip.id, @decision.seen, form)
        toasts.show("The purse is closed", kind: :success)
        on.close()
      }
    >
      // Enter presses a form's first button. This one keeps it from closing the purse before the
      // figures, which may be off the screen, have been seen.
      <button hidden disabled>"Not yet"</button>
      <h2>"Close the purse"</h2>
      <p class="muted">
        "It has {money.cash(trip, priced.cash_left())}. Any that isn't taken or changed back is missing."
      </p>
      if not trip.book.waiting.is_empty() {
        <p class="warning">"First accept or turn down the cash that's waiting on the overview."</p>
      }
      <ClosingFields trip={trip} priced={priced} draft={edit @draft}/>
      match try_out(trip, priced, @draft.value()) {
        :priced(reckoning) => {
          <ClosingFigures trip={trip} reckoning={reckoning}/>
          <NewBalances
            trip={trip}
            standings={balances.after_closing(@standings, priced, reckoning, trip.book.headcounts)}
          />
        }
        :too_much(excess) => <p class="preview danger">
          "That's {money.cash(trip, excess.cash)} more than the purse has."
        </p>
        :unfinished(hint) => <p class="preview muted">{hint}</p>
      }
      <p class="muted">"You can reopen the purse, but its exchanges stay locked for good."</p>
      <FormButtons submit="Close it" on.cancel={on.close()}/>
    </form>
  </dialog.Dialog>
}

view ClosingFields(trip: TripView, priced: Ledger, edit draft: Draft<ClosingForm>) {
  fn fill_in_own() {
    own = trip.travelers.map(it => priced.holding(it.id).cash)
    @draft.taken.set(own.map(cash => if cash > 0 {
      amounts.plain(cash, trip.foreign.decimals)
    } else {
      ""
    }))
  }

  <DateField date={edit @draft.date}/>
  <div class="line">
    <h3>"Cash that's taken"</h3>
    <button type="button" class="small" on.click={fill_in_own()}>"Fill in everyone's own"</button>
  </div>
  <div class="pair">
    for who, _ in @draft.taken key who {
      <AmountField
        label="{people.name(trip, who)} takes"
        currency={trip.foreign}
        amount={edit @draft.taken[who]}
        is_required={false}
      />
    }
  </div>
  <h3>"Cash that was changed back"</h3>
  <div class="pair">
    <AmountField
      label="Changed back"
      currency={trip.foreign}
      amount={edit @draft.changed_back}
      is_required={false}
    />
    <AmountField
      label="It fetched"
      currency={trip.home}
      amount={edit @draft.home_money}
      is_required={false}
    />
  </div>
  <TravelerField label="Who has the money" trip={trip} chosen={edit @draft.keeper}/>
  <SharersField legend="Who shares the loss" trip={trip} sharers={edit @draft.sharers}/>
}

type Outcome = priced(Reckoning) | too_much(Excess) | unfinished(hint: Text)

fn try_out(trip: TripView, priced: Ledger, typed: ClosingForm?) -> Outcome {
  details = typed else return :unfinished("Enter a date and tick someone to see the figures.")
  closing = details.to_closing(trip.home, trip.foreign) catch e { return :unfinished(e.message) }
  reckoning = leftovers.price(closing, priced) catch excess { return :too_much(excess) }
  :priced(reckoning)
}

view NewBalances(trip: TripView, standings: [Balance]) {
  <h3>"New balances"</h3>
  <div class="preview new-balances">
    for traveler in trip.travelers {
      net = standings[traveler.id].net()
      <p class="line">
        <span class="dot person-{people.color(traveler.id)}">
          "{traveler.name} {money.standing(net)}"
        </span>
        <strong>{money.cost(trip, net.abs())}</strong>
      </p>
    }
  </div>
}
