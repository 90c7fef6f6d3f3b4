// Who is on the trip, and how to bring in the rest.
import browser
import icons { Icon }
import widgets/toasts
import ../../src/travelers
import ../../src/trips { TravelerView, TripView }
import ./people { Face, HeadcountMark }
import ./trip_controls { LeaveButton, TravelerMenu, TripSettings }
import ./trip_layout { TripLayout }

view TravelersScreen(trip_id: Text) at "/trips/{trip_id}/travelers" in TripLayout {
  live trip = await Server.trips.one(trip_id)

  <title>"Travelers · {@trip.name}"</title>
  <header>
    <hgroup>
      <h1>"Travelers"</h1>
      <p>"Everyone records their own exchanges. The purse holder enters the purchases."</p>
    </hgroup>
  </header>
  <div class="panels">
    <section class="card">
      <h2>"On this trip"</h2>
      <ul class="list travelers">
        for traveler in @trip.travelers { <TravelerRow trip={@trip} traveler={traveler}/> }
      </ul>
    </section>
    <div class="stack">
      <InviteLink trip={@trip}/>
      if @trip.is_holder {
        <AddByName trip_id={trip_id}/>
        <TripSettings trip={@trip}/>
      }
    </div>
  </div>
}

view TravelerRow(trip: TripView, traveler: TravelerView) {
  <li class.muted={traveler.has_left}>
    <Face trip={trip} id={traveler.id}/>
    <div>
      <strong>{traveler.name}<HeadcountMark trip={trip} id={traveler.id}/></strong>
      <small>{status(traveler.id == trip.me, traveler.has_left, traveler.has_account)}</small>
      if traveler.id == trip.holder {
        <span class="badge primary holds"><Icon name={icons.wallet}/>"Holds the purse"</span>
      }
    </div>
    if trip.is_holder {
      <TravelerMenu trip={trip} traveler={traveler}/>
    } else if traveler.id == trip.me {
      <LeaveButton trip={trip}/>
    }
  </li>
}

table status(is_me: Bool, has_left: Bool, has_account: Bool) -> Str {
  true  | _     | _     => "You"
  false | true  | _     => "No longer on the trip"
  false | false | true  => "Joined"
  false | false | false => "Hasn't joined yet"
}

view InviteLink(trip: TripView) {
  action copy_link() {
    skip if running

    link = "{window.location.origin}/join/{trip.id}/{trip.invite_code}"
    if await Clipboard.write(link) {
      toasts.show("Link copied", kind: :success)
    } else {
      toasts.show("Copy this link by hand: {link}", duration: 0s)
    }
  }

  <section class="card">
    <h2>"Invite the others"</h2>
    <p class="muted">
      "Anyone who has this trip's link can join it, so send it only to your group."
    </p>
    <button class="primary" on.click={copy_link()}><Icon name={icons.link}/>"Copy link"</button>
  </section>
}

view AddByName(trip_id: Text) {
  <section class="card">
    <h2>"Add someone by name"</h2>
    <p class="muted">
      "They can share purchases straight away, and pick their name if they join later."
    </p>
    <form
      class="row inline-form"
      on.submit={
        await Server.travelers.add(trip_id, form)
        form.reset()
      }
    >
      <div>
        <input
          name="name"
          aria-label="Their name"
          placeholder="Their name"
          required
          autocomplete="off"
        />
      </div>
      <button>"Add"</button>
    </form>
  </section>
}
