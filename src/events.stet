// A trip's history. It's found by comparing the trip before and after each change, so no mutation
// can leave anything out.
import ../share/book { Book, EntryId, Exchange, Purchase, Repayment, TravelerId }
import ./saved_trip { Trip }

pub type Entry = exchange(Exchange) | purchase(Purchase) | repayment(Repayment)

pub type Deed =
  | added(Entry)
  | corrected(was: Entry, now: Entry)
  | removed(Entry)
  | joined
  | took_off(TravelerId)
  | handed_purse_to(TravelerId)

pub data Event { at: Moment, who: TravelerId, deed: Deed }

pub fn between(was: Trip, now: Trip, account: Str, at: Moment) -> List<Event> {
  // The rules refuse a change by anyone else.
  who = was.traveler_with(account) else now.traveler_with(account) else return []
  deeds = to_money(was.book, now.book) + to_people(was, now)
  deeds.map(deed => Event { at, who, deed })
}

fn to_money(was: Book, now: Book) -> List<Deed> {
  (before, after) = (entries(was), entries(now))
  var deeds = List<Deed>()
  for id, entry in after {
    match before.get(id) {
      none => deeds.push(:added(entry))
      some(earlier) => if earlier != entry { deeds.push(:corrected(earlier, entry)) }
    }
  }

  for id, entry in before {
    if not after.has(id) { deeds.push(:removed(entry)) }
  }

  deeds
}

fn entries(written: Book) -> Map<EntryId, Entry> {
  var all = Map<EntryId, Entry>()
  for id, exchange in written.exchanges { all[id] = :exchange(exchange) }
  for id, purchase in written.purchases { all[id] = :purchase(purchase) }
  for id, repayment in written.repayments { all[id] = :repayment(repayment) }
  all
}

fn to_people(was: Trip, now: Trip) -> List<Deed> {
  var deeds = List<Deed>()
  for id in 0..now.travelers.size {
    if now.can_sign_in(id) and not was.can_sign_in(id) { deeds.push(:joined) }
    if was.can_sign_in(id) and not now.can_sign_in(id) { deeds.push(:took_off(id)) }
  }

  if now.holder != was.holder { deeds.push(:handed_purse_to(now.holder)) }
  deeds
}
