// The frame around a trip's screens.
import icons { Icon }
import router
import ../../src/trips
import ./closing_figures { ClosedBadge }
import ./layout { AccountMenu, Brand, Layout }
import ./people

pub view TripLayout(trip_id: Text, children: view()) at "/trips/{trip_id}" in Layout {
  live trip = await Server.trips.one(trip_id)

  // Shows what the other travelers do meanwhile.
  task live { await Server.follow_changes() }

  <div class="shell side">
    <header>
      <Brand/>
      <p class="trip-name">
        <strong>{@trip.name}</strong>
        <small class="muted wide-only">"{@trip.home.code} → {@trip.foreign.code}"</small>
        if @trip.book.is_closed() { <ClosedBadge/> }
      </p>
      <nav>
        <NavLink href="/trips/{trip_id}" screen=""><Icon name={icons.compass}/>"Overview"</NavLink>
        <NavLink href="/trips/{trip_id}/purchases" screen="purchases">
          <Icon name={icons.receipt_text}/>"Purchases"
        </NavLink>
        <NavLink href="/trips/{trip_id}/exchanges" screen="exchanges">
          <Icon name={icons.banknote}/>"Exchanges"
        </NavLink>
        <NavLink href="/trips/{trip_id}/settle" screen="settle">
          <Icon name={icons.scale}/>"Settle up"
        </NavLink>
        <NavLink href="/trips/{trip_id}/travelers" screen="travelers">
          <Icon name={icons.users}/>"Travelers"
        </NavLink>
        <NavLink href="/trips/{trip_id}/history" screen="history">
          <Icon name={icons.history}/>"History"
        </NavLink>
      </nav>
      <AccountMenu name={people.name(@trip, @trip.me)} color={people.color(@trip.me)}/>
    </header>
    <main class="flow">children()</main>
  </div>
}

view NavLink(screen: Str, children: view(), ...a) {
  <a aria-current={if (router.segments().get(2) else "") == screen { "page" }} ...>
    children()
  </a>
}
