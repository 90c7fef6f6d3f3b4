// Reading a trip's history.
import server/backend { User }
import ../share/book { TravelerId }
import ./access
import ./events { Deed }
import ./state { State }

pub type Entry = events.Entry
pub data ListedEvent { at: Moment, who: TravelerId, deed: Deed }

// `next` is what to pass as `before` for the following page, if there is one.
pub data HistoryPage { events: List<ListedEvent>, next: Text? }

export query page(user: User, db: State, trip_id: Text, before: Text?) -> HistoryPage {
  found = access.history(db, user.id, trip_id, before else "")
  listed = found.items.map(it => ListedEvent { at: it.at, who: it.who, deed: it.deed })
  HistoryPage { events: listed, next: found.next }
}
