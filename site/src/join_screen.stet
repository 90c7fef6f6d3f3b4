// What a trip's link opens.
import router
import ../../src/account
import ../../src/travelers { PersonName }
import ./layout { Field, HomeLayout }

view JoinScreen(trip_id: Text, code: Text) at "/join/{trip_id}/{code}" in HomeLayout {
  live invitation = await Server.travelers.invitation(trip_id, code)
  live account_name = await Server.account.my_name()

  fn join(name: PersonName) {
    await Server.travelers.join(trip_id, code, name)
    router.replace("/trips/{trip_id}")
  }

  <title>"Join {@invitation.trip_name}"</title>
  <section class="card invitation">
    <hgroup>
      <p>"You're invited to"</p>
      <h1>{@invitation.trip_name}</h1>
    </hgroup>
    <p class="muted">
      "{@invitation.holder_name} holds the purse. You'll spend {@invitation.foreign.code}, and settle up in {@invitation.home.code}."
    </p>
    if @invitation.my_name is some(name) {
      <button class="primary" on.click={await join(name)}>"Continue as {name}"</button>
    } else {
      if not @invitation.free_names.is_empty() {
        <h2>"Are you one of these people?"</h2>
        <div class="row">
          for name in @invitation.free_names {
            <button on.click={await join(name)}>"I'm {name}"</button>
          }
        </div>
        <h2>"Or someone new?"</h2>
      }
      // allow(unchecked-edit): The account's name is only a suggestion.
      <form on.submit={await join(form)}>
        <Field label="Your name on this trip" name="name" value={@account_name} required/>
        <button class="primary">"Join the trip"</button>
      </form>
    }
  </section>
}
