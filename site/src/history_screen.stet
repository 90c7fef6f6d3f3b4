// Everything that's been done to the trip's money, newest first.
import icons { Icon }
import locale
import widgets/relative_time { RelativeTime }
import ../../src/history { Entry, ListedEvent }
import ../../src/trips { TripView }
import ./closing_figures { ClosingFigures }
import ./money
import ./people { Face }
import ./trip_layout { TripLayout }

view HistoryScreen(
  trip_id: Text,
  before: Text? = none,
) at "/trips/{trip_id}/history" in TripLayout {
  live trip = await Server.trips.one(trip_id)
  live page = await Server.history.page(trip_id, before)

  <title>"History · {@trip.name}"</title>
  <header>
    <hgroup>
      <h1>"History"</h1>
      <p>"Every entry, correction and removal. Nobody can edit this."</p>
    </hgroup>
    <a class="button" href="/downloads/{trip_id}" download="">
      <Icon name={icons.download}/>"Download a spreadsheet"
    </a>
  </header>
  if @page.events.is_empty() { <p class="empty">"Nothing has happened yet."</p> }
  <ul class="list history">
    for i, event in @page.events key i { <EventRow trip={@trip} event={event}/> }
  </ul>
  <nav class="row" aria-label="Pages">
    if before is not none { <a href="/trips/{trip_id}/history">"Newest"</a> }
    if @page.next is some(next) {
      <a class="end" href="/trips/{trip_id}/history?before={next}">"Older"</a>
    }
  </nav>
}

view EventRow(trip: TripView, event: ListedEvent) {
  <li>
    <Face trip={trip} id={event.who}/>
    <div>
      <strong>"{people.name(trip, event.who)} {headline(trip, event)}"</strong>
      match event.deed {
        :added(entry) => <small>{describe(trip, entry)}</small>
        :accepted(exchange) => <small>{describe(trip, :exchange(exchange))}</small>
        :removed(entry) => <small><del>{describe(trip, entry)}</del></small>
        :corrected(was, now) => {
          <small><del>{describe(trip, was)}</del></small>
          <small>{describe(trip, now)}</small>
        }
        :closed(reckoning) => {
          <small>{locale.date(reckoning.closing.date)}</small>
          <ClosingFigures trip={trip} reckoning={reckoning}/>
        }
        else => {}
      }
    </div>
    <RelativeTime at={event.at} is_past={true} class="muted"/>
  </li>
}

fn headline(trip: TripView, event: ListedEvent) -> Text {
  match event.deed {
    :added(entry) => "recorded {noun(entry)}"
    :corrected(_, entry) => "corrected {noun(entry)}"
    :accepted(it) => "accepted {people.name(trip, it.contributor)}'s exchange"
    :removed(:exchange(it)) if it.contributor != event.who =>
      "turned down {people.name(trip, it.contributor)}'s exchange"
    :removed(entry) => "removed {noun(entry)}"
    :closed(_) => "closed the purse"
    :reopened => "reopened the purse"
    :joined => "joined the trip"
    :took_off(id) if id == event.who => "left the trip"
    :took_off(id) => "took {people.name(trip, id)} off the trip"
    :handed_purse_to(id) => "handed the purse to {people.name(trip, id)}"
    :counted(id, was, now) => "set {people.name(trip, id)} to count as {now.with_noun("person", "people")}, instead of {was}"
  }
}

fn noun(entry: Entry) -> Str {
  match entry {
    :exchange(_) => "an exchange"
    :purchase(_) => "a purchase"
    :repayment(_) => "a repayment"
  }
}

fn describe(trip: TripView, entry: Entry) -> Text {
  parts: List<Text> = match entry {
    :exchange(it) => [
      "{money.cash(trip, it.cash)} for {money.cost(trip, it.cost)}",
      it.place,
      locale.date(it.date),
    ]
    :purchase(it) => [
      it.description,
      "{money.cash(trip, it.cash)} for {people.names(trip, it.sharers)}",
      it.category.label,
      locale.date(it.date),
    ]
    :repayment(it) => [
      "{people.name(trip, it.payer)} paid {people.name(trip, it.payee)} {money.cost(trip, it.amount)}",
      locale.date(it.date),
    ]
  }

  parts.filter(part => not part.is_blank()).join(" · ")
}
