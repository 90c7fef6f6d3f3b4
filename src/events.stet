// A trip's history. It's found by comparing the trip before and after each change, so no mutation
// can leave anything out.
import ../share/book { Book, EntryId, Exchange, Headcount, Purchase, Repayment, TravelerId }
import ../share/ledger
import ../share/leftovers { Reckoning }
import ./saved_trip { Trip }
import ./trip_rules

pub type Entry = exchange(Exchange) | purchase(Purchase) | repayment(Repayment)

pub type Deed =
  | added(Entry)
  | corrected(was: Entry, now: Entry)
  | removed(Entry)  // If it's someone else's exchange, the holder has turned it down.
  | joined
  | took_off(TravelerId)
  | handed_purse_to(TravelerId)
  | accepted(Exchange)
  | closed(Reckoning)  // Its figures are saved, since the entries may change after a reopening.
  | reopened
  | counted(traveler: TravelerId, was: Headcount, now: Headcount)

pub data Event {
  at: Moment,
  who: TravelerId,
  deed: Deed,

  // A name that's freed passes to someone else, and this tells them apart. Older events have none.
  account: Text? = none,
}

// Whether someone other than this holder may need the event, to show that money changed hands.
pub fn Event.concerns_others(self, holder: TravelerId, holder_account: Str) -> Bool {
  match @deed {
    :added(:repayment(_)) => true
    :added(:exchange(it)) =>
      it.contributor != holder or (@account is some(recorder) and recorder != holder_account)
    else => false
  }
}

pub data RemovedRepayment { repayment: Repayment, by: TravelerId, at: Moment }

pub fn Event.removed_repayment(self) -> RemovedRepayment? {
  :removed(:repayment(repayment)) = @deed else return none
  RemovedRepayment { repayment, by: @who, at: @at }
}

pub fn between(was: Trip, now: Trip, account: Str, at: Moment) -> List<Event> {
  // Nothing is put down to anyone but the caller.
  claim every event in result {
    event.at == at
      and event.account == account
      and (was.signs_in_as(account, event.who) or now.signs_in_as(account, event.who))
  }

  // Each change to the money is told, and none is made up.
  claim every deed: Deed {
    if deed is :added(_) | :corrected(_, _) | :removed(_)
        and trip_rules.is_by_traveler(was, now, account) {
      result.any(event => event.deed == deed) == was_done(deed, was.book, now.book)
    }
  }

  claim every exchange: Exchange {
    if trip_rules.is_by_traveler(was, now, account) {
      result.any(event => event.deed == :accepted(exchange))
        == was_accepted(exchange, was.book, now.book)
    }
  }

  // The rules refuse a change by anyone else.
  who = was.traveler_with(account) else now.traveler_with(account) else return []
  deeds = to_money(was.book, now.book)
    + acceptances(was.book, now.book)
    + to_purse(was.book, now.book)
    + to_people(was, now)
  deeds.map(deed => Event { at, who, deed, account })
}

spec fn was_done(deed: Deed, was: Book, now: Book) -> Bool {
  was_done_to(deed, was.all_exchanges(), now.all_exchanges(), it => :exchange(it))
    or was_done_to(deed, was.purchases, now.purchases, it => :purchase(it))
    or was_done_to(deed, was.repayments, now.repayments, it => :repayment(it))
}

spec fn was_done_to<T: Equal + Copy>(
  deed: Deed,
  was: Map<EntryId, T>,
  now: Map<EntryId, T>,
  entry: fn(T) -> Entry,
) -> Bool {
  opaque

  any id: EntryId { tells_of(deed, was.get(id), now.get(id), entry) }
}

spec fn tells_of<T: Equal + Copy>(deed: Deed, was: T?, now: T?, entry: fn(T) -> Entry) -> Bool {
  match (was, now) {
    (none, none) => false
    (none, some(later)) => deed == :added(entry(later))
    (some(earlier), none) => deed == :removed(entry(earlier))
    (some(earlier), some(later)) =>
      earlier != later and deed == :corrected(entry(earlier), entry(later))
  }
}

// Each kind is compared by itself, so one entry can't hide behind another that has its id.
fn to_money(was: Book, now: Book) -> List<Deed> {
  claim every deed: Deed { result.has(deed) == was_done(deed, was, now) }

  to_entries(was.all_exchanges(), now.all_exchanges(), it => :exchange(it))
    + to_entries(was.purchases, now.purchases, it => :purchase(it))
    + to_entries(was.repayments, now.repayments, it => :repayment(it))
}

fn to_entries<T: Equal + Copy>(
  was: Map<EntryId, T>,
  now: Map<EntryId, T>,
  entry: fn(T) -> Entry,
) -> List<Deed> {
  claim every deed: Deed { result.has(deed) == was_done_to(deed, was, now, entry) }

  var deeds = List<Deed>()
  for id, later in now {
    invariant every deed in deeds {
      any done: EntryId { tells_of(deed, was.get(done), now.get(done), entry) }
    }

    invariant every deed: Deed {
      every done: EntryId {
        if now.has(done)
            and not _rest.has(done)
            and tells_of(deed, was.get(done), now.get(done), entry) {
          deeds.has(deed)
        }
      }
    }

    match was.get(id) {
      none => deeds.push(:added(entry(later)))
      some(earlier) => if earlier != later { deeds.push(:corrected(entry(earlier), entry(later))) }
    }
  }

  for id, earlier in was {
    invariant every deed in deeds {
      any done: EntryId { tells_of(deed, was.get(done), now.get(done), entry) }
    }

    invariant every deed: Deed {
      every done: EntryId {
        if (now.has(done) or not _rest.has(done))
            and tells_of(deed, was.get(done), now.get(done), entry) {
          deeds.has(deed)
        }
      }
    }

    if not now.has(id) { deeds.push(:removed(entry(earlier))) }
  }

  deeds
}

fn acceptances(was: Book, now: Book) -> List<Deed> {
  claim every deed in result { deed is :accepted(_) }
  claim every exchange: Exchange {
    result.has(:accepted(exchange)) == was_accepted(exchange, was, now)
  }

  var deeds = List<Deed>()
  for id, _ in was.waiting {
    invariant every deed in deeds {
      deed is :accepted(exchange) and was_accepted(exchange, was, now)
    }

    invariant every done: EntryId {
      if was.waiting.has(done)
          and not _rest.has(done)
          and now.exchanges.get(done) is some(exchange) {
        deeds.has(:accepted(exchange))
      }
    }

    if now.exchanges.get(id) is some(exchange) { deeds.push(:accepted(exchange)) }
  }

  deeds
}

spec fn was_accepted(exchange: Exchange, was: Book, now: Book) -> Bool {
  opaque

  any id: EntryId { was.waiting.has(id) and now.exchanges.get(id) == exchange }
}

fn to_purse(was: Book, now: Book) -> List<Deed> {
  claim every deed in result { deed is :closed(_) | :reopened }
  claim result.has(:reopened) == (was.is_closed() and not now.is_closed())
  claim every deed in result {
    if deed is :closed(told) { now.closing == told.closing and was.closing != now.closing }
  }

  if now.closing == was.closing { return [] }
  closing = now.closing else return [:reopened]

  // The rules refuse a change that can't be priced.
  reckoning = leftovers.price(closing, ledger.price(now)) catch _ { return [] }
  [:closed(reckoning)]
}

fn to_people(was: Trip, now: Trip) -> List<Deed> {
  claim every deed in result {
    deed is :joined | :took_off(_) | :handed_purse_to(_) | :counted(_, _, _)
  }

  var deeds = List<Deed>()
  for id in 0..now.travelers.size {
    if now.can_sign_in(id) and not was.can_sign_in(id) { deeds.push(:joined) }
    if was.can_sign_in(id) and not now.can_sign_in(id) { deeds.push(:took_off(id)) }
    (earlier, later) = (was.book.headcounts.get(id), now.book.headcounts.get(id))
    if earlier != later { deeds.push(:counted(id, earlier, later)) }
  }

  if now.holder != was.holder { deeds.push(:handed_purse_to(now.holder)) }
  deeds
}
