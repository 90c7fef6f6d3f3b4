// What any change to a trip has to respect. `State.rules` applies these to the trip as it `was` and
// as it is `now`.
import ../share/balances
import ../share/book { Book, Repayment, TravelerId }
import ../share/ledger { Receipt }
import ./saved_trip { Traveler, Trip }

// ## Trips

pub fn may_start(trip: Trip, caller: Str) -> Bool {
  trip.signs_in_as(caller, trip.holder) and trip.book.is_empty()
}

pub fn may_delete(trip: Trip, caller: Str) -> Bool {
  trip.signs_in_as(caller, trip.holder)
    and not trip.book.is_closed()
    and trip.book.purchases.is_empty()
    and trip.book.repayments.is_empty()
    and trip.book.exchanges.all((_, it) => it.contributor == trip.holder)
    and trip.book.waiting.all((_, it) => it.contributor == trip.holder)
}

// The rules below only see edits, so a trip mustn't start with what they would refuse.
pub fn starts_afresh(trip: Trip) -> Bool {
  trip.travelers.count(it => it.account is not none) == 1 and trip.book.recorded_locks.is_empty()
}

pub fn keeps_currencies(was: Trip, now: Trip) -> Bool {
  now.home == was.home and now.foreign == was.foreign
}

// ## Travelers

// Someone who is joining only counts as a traveler afterward, and someone who is leaving only
// before.
pub fn is_by_traveler(was: Trip, now: Trip, caller: Str) -> Bool {
  was.traveler_with(caller) is not none or now.traveler_with(caller) is not none
}

// Anyone but the holder can only join, leave or come back. So they can't take the holder's place
// either, put anyone out, or take a name that the holder has removed.
pub fn changes_only_own_place(was: Trip, now: Trip, caller: Str) -> Bool {
  all_changed_places(was, now, (id, traveler) => {
    earlier = was.travelers.get(id) else traveler
    is_theirs = earlier.account == caller or (earlier.account is none and not earlier.has_left)
    was.signs_in_as(caller, was.holder)
      or (is_theirs and traveler.account == caller and traveler.name == earlier.name)
  })
}

pub fn keeps_contributors(was: Trip, now: Trip) -> Bool {
  was.book.exchanges.all((_, it) => has_same_account(was, now, it.contributor))
    and was.book.waiting.all((_, it) => has_same_account(was, now, it.contributor))
}

fn has_same_account(was: Trip, now: Trip, id: TravelerId) -> Bool {
  now.travelers.get(id)?.account == was.travelers.get(id)?.account
}

// Not even the holder can put an account on a trip, or bring back one that has left.
pub fn lets_only_caller_in(was: Trip, now: Trip, caller: Str) -> Bool {
  all_changed_places(was, now, (id, traveler) => {
    if traveler.account is none or traveler.account == caller { return true }
    earlier = was.travelers.get(id) else return false
    traveler.account == earlier.account and (traveler.has_left or not earlier.has_left)
  })
}

// Someone with two places could act for both sides of a debt.
pub fn gives_no_second_place(was: Trip, now: Trip) -> Bool {
  all_changed_places(was, now, (id, traveler) => {
    traveler.account is none
      or traveler.account == was.travelers.get(id)?.account
      or is_only_place(now.travelers, id, traveler.account)
  })
}

fn is_only_place(travelers: [Traveler], id: TravelerId, account: Text?) -> Bool {
  claim result == every at, other in travelers { at == id or other.account != account }

  for at, other in travelers {
    if at != id and other.account == account { return false }
  }

  true
}

pub fn keeps_places(was: Trip, now: Trip) -> Bool { now.travelers.size >= was.travelers.size }

// Tests each traveler who has been added or edited.
fn all_changed_places(was: Trip, now: Trip, rule: fn(TravelerId, Traveler) -> Bool) -> Bool {
  claim result == every id, traveler in now.travelers {
    was.travelers.get(id) == traveler or rule(id, traveler)
  }

  if now.travelers == was.travelers { return true }
  for id, traveler in now.travelers {
    if was.travelers.get(id) != traveler and not rule(id, traveler) { return false }
  }

  true
}

// ## Purchases, and what else the holder decides

// A proof starts from any saved trip at all. `State.invariants` rules out one that's already short.
pub fn stays_covered(was: Trip, now: Trip) -> Bool {
  now.book.is_covered() or not was.book.is_covered()
}

pub fn respects_holder(was: Trip, now: Trip, caller: Str) -> Bool {
  was.signs_in_as(caller, was.holder)
    or (now.holder == was.holder
      and now.name == was.name
      and now.book.purchases == was.book.purchases
      and now.book.headcounts == was.book.headcounts)
}

// ## Exchanges

// Any new cash may be older than what's been spent, or be the next to go.
pub fn only_holder_fills_purse(was: Trip, now: Trip, caller: Str) -> Bool {
  was.signs_in_as(caller, was.holder)
    or now.book.exchanges.all((id, exchange) => was.book.exchanges.get(id) == exchange)
}

// The holder may also end an exchange's wait, by accepting it just as it is or by turning it down.
pub fn changes_only_own_exchanges(was: Trip, now: Trip, caller: Str) -> Bool {
  was.book.exchanges.all((id, exchange) => {
    now.book.exchanges.get(id) == exchange or was.signs_in_as(caller, exchange.contributor)
  })
    and now.book.exchanges.all((id, exchange) => {
      was.book.exchanges.get(id) == exchange
        or was.book.waiting.get(id) == exchange
        or was.signs_in_as(caller, exchange.contributor)
    })
    and was.book.waiting.all((id, exchange) => {
      now.book.waiting.get(id) == exchange
        or was.signs_in_as(caller, exchange.contributor)
        or (was.signs_in_as(caller, was.holder) and not now.book.waiting.has(id))
    })
    and now.book.waiting.all((id, exchange) => {
      was.book.waiting.get(id) == exchange or was.signs_in_as(caller, exchange.contributor)
    })
}

// ## Locks

pub fn keeps_locked_exchanges(was: Trip, now: Trip) -> Bool {
  was.book.exchanges.all(
    (id, exchange) => now.book.exchanges.get(id) == exchange or not was.book.is_locked(id)
  )
}

pub fn keeps_locks(was: Trip, now: Trip) -> Bool {
  was.book.spent_exchanges().all(id => now.book.is_locked(id))
}

pub fn keeps_recorded_locks(was: Trip, now: Trip) -> Bool {
  was.book.recorded_locks.all(id => now.book.recorded_locks.has(id))
}

// Otherwise someone could be kept from correcting cash that was never spent or in a closing.
pub fn locks_only_spent(was: Trip, now: Trip) -> Bool {
  now.book.recorded_locks.all(
    id => was.book.is_locked(id) or (now.book.is_closed() and now.book.exchanges.has(id))
  )
}

pub fn closing_locks_all(was: Trip, now: Trip) -> Bool {
  was.book.is_closed()
    or not now.book.is_closed()
    or now.book.exchanges.all((id, _) => now.book.recorded_locks.has(id))
}

// ## Closing the purse

pub fn only_holder_closes(was: Trip, now: Trip, caller: Str) -> Bool {
  was.signs_in_as(caller, was.holder) or now.book.closing == was.book.closing
}

// Apart from the repayments, this is all that a balance is worked out from. It covers the change
// that closes the purse too, so that can't move a price.
pub fn keeps_closed_book(was: Trip, now: Trip) -> Bool {
  match (was.book.closing, now.book.closing) {
    (none, none) => true
    (some(earlier), some(later)) if earlier != later => false
    else => is_untouched(was.book.exchanges, now.book.exchanges)
      and is_untouched(was.book.purchases, now.book.purchases)
      and is_untouched(was.book.headcounts.above_one, now.book.headcounts.above_one)
      and now.book.waiting == was.book.waiting
  }
}

// Unlike `==`, this compares the order too, so whatever is worked out from them must be the same.
fn is_untouched<K: Key + Copy, V: Equal + Copy>(was: Map<K, V>, now: Map<K, V>) -> Bool {
  now.entry_list() == was.entry_list()
}

// People settle up on a closed purse's balances. In any change that keeps the rule above and
// doesn't reopen the purse, they move by just what the repayments do, even if someone joins.
pub proof fn only_repayments_move_balances(was: Trip, now: Trip) {
  require was.book.is_closed() and now.book.is_closed() and keeps_closed_book(was, now)
  claim if ledger.price(was.book) returns priced and ledger.price(now.book) returns again {
    if balances.of_book(was.travelers.size, was.book, priced) returns before
        and balances.of_book(now.travelers.size, now.book, again) returns after {
      every who in 0..min(before.size, after.size) {
        after[who].net() - repaid(now.book, who) == before[who].net() - repaid(was.book, who)
      }
    }
  }

  maps_go_by_entries()
  prove identical(now.book.exchanges, was.book.exchanges)
  prove identical(now.book.purchases, was.book.purchases)
  prove identical(now.book.headcounts, was.book.headcounts)
  prove identical(now.book.closing, was.book.closing)
  prove if ledger.price(was.book) returns priced and ledger.price(now.book) returns again {
    identical(again, priced)
  }
}

spec fn repaid(entries: Book, who: Int) -> Int {
  entries.repayments.values().sum(it => balances.repaid_by(it, who))
}

// ## Headcounts

// Prices, and everyone's cash in the purse, are worked out from just these.
pub fn sets_headcounts_alone(was: Trip, now: Trip) -> Bool {
  now.book.headcounts == was.book.headcounts
    or (now.book.exchanges == was.book.exchanges
      and now.book.purchases == was.book.purchases
      and now.book.closing == was.book.closing)
}

// ## Repayments

pub fn changes_only_own_repayments(was: Trip, now: Trip, caller: Str) -> Bool {
  was.book.repayments.all((id, repayment) => {
    now.book.repayments.get(id) == repayment or is_party(was, repayment, caller)
  })
    and now.book.repayments.all((id, repayment) => {
      was.book.repayments.get(id) == repayment or is_party(was, repayment, caller)
    })
}

pub fn is_party(trip: Trip, repayment: Repayment, caller: Str) -> Bool {
  Repayment { payer, payee, .. } = repayment
  needs_holder = not trip.can_sign_in(payer) or not trip.can_sign_in(payee)
  trip.signs_in_as(caller, payer)
    or trip.signs_in_as(caller, payee)
    or (needs_holder and trip.signs_in_as(caller, trip.holder))
}

// So one that's been recorded either stands as it was, or is in the history as removed.
pub fn edits_no_repayment(was: Trip, now: Trip) -> Bool {
  was.book.repayments.all(
    (id, repayment) => now.book.repayments.get(id) == repayment or not now.book.repayments.has(id)
  )
}

// ## Rules that are checked, but not proved

// This is the harm that the rules about purchases and exchanges are there to prevent.
pub fn only_holder_changes_costs(was: Trip, now: Trip, caller: Str) -> Bool {
  was.signs_in_as(caller, was.holder)
    or (now.book.exchanges == was.book.exchanges and now.book.purchases == was.book.purchases)
    or receipts(now.book) == receipts(was.book)
}

fn receipts(entries: Book) -> List<Receipt>? {
  priced = ledger.price(entries) catch _ { return none }
  priced.receipts
}

// Otherwise whoever was put out could come straight back.
pub fn replaces_link(was: Trip, now: Trip) -> Bool {
  now.invite_code != was.invite_code
    or all_changed_places(was, now, (id, _) => now.can_sign_in(id) or not was.can_sign_in(id))
}

// ## What `State.invariants` checks of every saved trip

pub fn keeps_waiting_cash_out(trip: Trip) -> Bool {
  trip.book.waiting.all((id, _) => not trip.book.exchanges.has(id))
}

pub fn has_possible_closing(trip: Trip) -> Bool {
  closing = trip.book.closing else return true
  trip.book.waiting.is_empty()
    and trip.book.exchanges.all((_, it) => it.date <= closing.date)
    and trip.book.purchases.all((_, it) => it.date <= closing.date)
    and closing.taken.sum() + closing.changed_back
      <= trip.book.cash_put_in() - trip.book.cash_spent()
}

pub fn names_only_travelers(trip: Trip) -> Bool {
  count = trip.travelers.size
  trip.can_sign_in(trip.holder)
    and trip.book.all_exchanges().all((_, it) => it.contributor < count)
    and trip.book.purchases.all((_, it) => it.sharers.all(sharer => sharer < count))
    and trip.book.repayments.all((_, it) => it.payer < count and it.payee < count)
    and trip.book.headcounts.above_one.all((traveler, _) => traveler < count)
    and trip.book.closing?.names_only_first(count) != false
}

// ## Help for the prover

// The prover has trouble getting from the store's rows to these rules, though it can show them of
// the two trips themselves. So a mutation whose proof would fail or be slow cites this just before
// it saves. It has to prove each line there, and the proof of `State.rules` can then use them.
// That's only a hint, since `State.rules` covers every mutation with or without it.
pub proof fn hard_rules_hold(was: Trip, now: Trip, caller: Str) {
  require changes_only_own_place(was, now, caller)
  require keeps_contributors(was, now)
  require lets_only_caller_in(was, now, caller)
  require respects_holder(was, now, caller)
  require changes_only_own_exchanges(was, now, caller)
  require keeps_recorded_locks(was, now)
  require closing_locks_all(was, now)
  require keeps_closed_book(was, now)
  require sets_headcounts_alone(was, now)
  require changes_only_own_repayments(was, now, caller)
  require edits_no_repayment(was, now)

  // These add up cash, and nothing proves that can't overflow. If it did, nothing would be saved.
  require if stays_covered(was, now) returns holds { holds }
  require if keeps_locked_exchanges(was, now) returns holds { holds }
  require if keeps_locks(was, now) returns holds { holds }
  require if locks_only_spent(was, now) returns holds { holds }
}
