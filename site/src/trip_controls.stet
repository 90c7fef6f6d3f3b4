// The controls that change who is on a trip, or the trip itself.
import editing { Draft }
import icons { Icon }
import router
import widgets/dialog
import widgets/menus
import ../../src/travelers
import ../../src/trips { TravelerView, TripView }
import ./layout { Field, FormButtons }

pub view TravelerMenu(trip: TripView, traveler: TravelerView) {
  var is_counting = false

  fn hand_over() {
    detail = "They'll enter the purchases from now on, and only they can hand it back."
    if await dialog.confirm("Hand the purse to {traveler.name}?", detail, accept: "Hand it over") {
      await Server.travelers.hand_over_purse(trip.id, traveler.id)
    }
  }

  fn free_name() {
    detail = "Whoever took it will be off the trip. The name keeps its shares, and the trip gets a new link."
    if await dialog.confirm("Free the name {traveler.name}?", detail, accept: "Free it") {
      await Server.travelers.free_name(trip.id, traveler.id)
    }
  }

  fn remove() {
    detail = "Their cash and what they owe or are owed stay, and they'll see only a statement of that. The trip gets a new link."
    if await dialog.confirm(
      "Remove {traveler.name}?",
      detail,
      accept: "Remove",
      is_destructive: true,
    ) {
      await Server.travelers.remove(trip.id, traveler.id)
    }
  }

  <menus.Menu class="ghost icon" aria-label="Options for {traveler.name}">
    view label() { <Icon name={icons.ellipsis}/> }
    <menus.MenuItem on.click={@is_counting = true}>"Set the number of people"</menus.MenuItem>
    if traveler.id != trip.holder {
      if traveler.has_account and not traveler.has_left {
        <menus.MenuItem on.click={await hand_over()}>"Hand over the purse"</menus.MenuItem>
      }
      if traveler.has_account and not trip.book.has_cash_from(traveler.id) {
        <menus.MenuItem on.click={await free_name()}>
          "The wrong person took this name"
        </menus.MenuItem>
      }
      if not traveler.has_left {
        <menus.MenuItem on.click={await remove()}>"Remove from the trip"</menus.MenuItem>
      }
    }
  </menus.Menu>
  if @is_counting {
    <HeadcountDialog trip={trip} traveler={traveler} on.close={@is_counting = false}/>
  }
}

view HeadcountDialog(trip: TripView, traveler: TravelerView, on.close) {
  live question = "How many people does {traveler.name} count as?"
  var draft = Draft.of(trip.book.headcounts.get(traveler.id))

  <dialog.Dialog aria-label={@question} on.close={on.close()}>
    <form
      edits={edit @draft}
      key="{trip.id} {traveler.id}"
      on.submit={
        await Server.travelers.set_headcount(trip.id, traveler.id, form)
        on.close()
      }
    >
      <h2>{@question}</h2>
      <Field
        label="People, from 1 to 9"
        value={edit @draft}
        inputmode="numeric"
        autocomplete="off"
        required
        autofocus
      />
      <p class="muted">
        "This goes for every purchase that they share, even those that are already entered, and for a closing's loss or gain."
      </p>
      if trip.book.is_closed() {
        <p class="warning">"This can't be changed until you reopen the purse."</p>
      }
      <FormButtons submit="Save" on.cancel={on.close()}/>
    </form>
  </dialog.Dialog>
}

pub view LeaveButton(trip: TripView) {
  <button class="small" on.click={leave(trip.id, trip.me)}>"Leave the trip"</button>
}

// This and `delete` outlast the screen, which goes as soon as the trip does.
action leave(trip_id: Text, me: Size) {
  skip if running

  detail = "Your cash and what you owe or are owed stay, and you'll see only a statement of that. To come back, you'll need a new link."
  if await dialog.confirm("Leave this trip?", detail, accept: "Leave", is_destructive: true) {
    await Server.travelers.remove(trip_id, me)
    router.replace("/")
  }
}

action delete(trip_id: Text) {
  skip if running

  if await dialog.confirm(
    "Delete this trip for everyone?",
    accept: "Delete",
    is_destructive: true,
  ) {
    await Server.trips.delete(trip_id)
    router.replace("/")
  }
}

pub view TripSettings(trip: TripView) {
  var draft = Draft.of(trip.name)
  live may_delete = Server.trips.may_delete(trip.id)

  <section class="card">
    <h2>"This trip"</h2>
    <form
      class="row inline-form"
      edits={edit @draft}
      key={trip.id}
      on.submit={await Server.trips.rename(trip.id, form)}
    >
      <div><input aria-label="Trip name" value={edit @draft} required/></div>
      <button>"Rename"</button>
    </form>
    if @may_delete == true {
      <button class="link danger" on.click={delete(trip.id)}>"Delete this trip"</button>
    }
  </section>
}
