// What the server saves, and the rules that every change has to follow. Rows are held in memory,
// and each change is synced to a log on disk before the reply is sent.
import server/members
import server/private_rows { Private, Reader }
import server/saved_state
import server/store
import ../share/book { TravelerId }
import ./events { Event, RemovedRepayment }
import ./saved_trip { PersonName, Trip }
import ./trip_rules

pub type State {
  pub names: store.Table<Text, PersonName> = store.Table(),  // by account id

  // By id. Each row's owner is the trip's own id.
  pub trips: store.Table<Text, Private<Trip>, store.InMemory, TripIndexes> = store.Table(),

  // By the trip's id, which is the row's owner, and then in the order that they happened. Only
  // this file can write in it.
  pub readonly history: store.Table<(Text, Text), Private<Event>> = store.Table(),
}

pub State is store.Tables

pub fn State.save_trip(edit self, id: Str, take trip: Trip) { @trips.put(id, Private(id, trip)) }

pub fn State.delete_trip(edit self, id: Str) {
  @trips.remove(id)
  for key in @history.all().under(id).keys() { @history.remove(key) }
}

// This looks at the history of the trip that `reader` is for.
pub fn State.history_concerns_others(
  self,
  reader: Reader,
  holder: TravelerId,
  holder_account: Str,
) -> Bool {
  claim result == any key: (Text, Text) {
    key.0 == reader.owner
      and @history.row(key) is some(row)
      and row.read(reader) is some(event)
      and event.concerns_others(holder, holder_account)
  }

  for row in @history.all().under(reader.owner) {
    if row.value().read(reader) is some(event) and event.concerns_others(holder, holder_account) {
      prove row.key().0 == reader.owner and @history.row(row.key()) == row.value()
      return true
    }
  }

  false
}

// These are from the trip that `reader` is for, in the order that they were removed.
pub fn State.removed_repayments(self, reader: Reader) -> List<RemovedRepayment> {
  var found = List<RemovedRepayment>()
  for row in @history.all().under(reader.owner) {
    if row.value().read(reader)?.removed_repayment() is some(removed) { found.push(removed) }
  }

  found
}

pub data TripIndexes { account: store.Index<Text>, former_account: store.Index<Text> }

pub TripIndexes is store.Indexes<Text, Private<Trip>> {
  fn add_keys(edit self, _id: Text, stored: Private<Trip>) {
    for traveler in stored.read_for_index(@account).travelers {
      account = traveler.account else continue
      if traveler.has_left { @former_account.add(account) } else { @account.add(account) }
    }
  }
}

pub const database = saved_state.Database<State>.new()

// Users sign in with an email address that they've shown is theirs. Their session is in a cookie.
pub const store_options: saved_state.Options = saved_state.Options {
  members: members.Options { token_transport: :cookie, names: :confirmed_emails },
}

pub State is saved_state.Stored {
  keeps_members = true
  keeps_jobs = true

  fn add_to_change(before: State, edit after: State, edit tx: saved_state.Tx) {
    // This rule comes here, since `rules` can't tell a mutation's events from those added below.
    is_untouched = after.history.all_changes(before.history, (_, _, new_event) => new_event is none)
    tx.guard_rule("no mutation writes in the history by itself", is_untouched)

    var happened = List<Private<Event>>()
    _ = after.trips.all_changes(before.trips, (id, old_row, new_row) => {
      (some(was), some(now)) = (old_row, new_row) else return true
      for event in events.between(opened(was), opened(now), tx.user_id, tx.now) {
        happened.push(Private(id, event))
      }

      true
    })

    for event in happened { after.history.insert((event.owner, tx.new_id()), event) }
  }

  // This runs after every change, whichever mutation made it. If a rule is broken, nothing is
  // saved.
  fn rules(before: State, after: State, edit tx: saved_state.Tx) {
    State { names, trips, history } = after
    caller = copy tx.user_id

    only_own_name = names.all_changes(before.names, (account, _, _) => account == caller)
    kept_only_own_name =
      tx.keeps_rule("nobody sets the name of someone else's account", only_own_name)
    proved require kept_only_own_name

    is_fixed = history.all_changes(
      before.history,
      (key, old_event, _) => old_event is none or not trips.has(key.0),
    )
    kept_is_fixed = tx.keeps_rule("a trip's history is never edited", is_fixed)
    proved require kept_is_fixed

    is_clean = trips.all_changes(before.trips, (_, old_row, new_row) => match (old_row, new_row) {
      (none, some(row)) => trip_rules.may_start(opened(row), caller)
      (some(row), none) => trip_rules.may_delete(opened(row), caller)
      else => true
    })

    kept_is_clean = tx.keeps_rule(
      "only its holder starts or deletes a trip, with no money in it but their own cash",
      is_clean,
    )
    proved require kept_is_clean

    is_unneeded = trips.all_changes(
      before.trips,
      (id, old_row, new_row) => match (old_row, new_row) {
        (some(row), none) =>
          not before.history_concerns_others(private_rows.read_as(id), opened(row).holder, caller)
        else => true
      },
    )

    kept_is_unneeded = tx.keeps_rule(
      "no trip is deleted that has had a repayment or another's exchange",
      is_unneeded,
    )
    proved require kept_is_unneeded

    is_fresh = trips.all_changes(before.trips, (_, old_row, new_row) => match (old_row, new_row) {
      (none, some(row)) => trip_rules.starts_afresh(opened(row))
      else => true
    })

    kept_is_fresh =
      tx.keeps_rule("a new trip has no account but its holder's, and nothing locked", is_fresh)
    proved require kept_is_fresh

    // A proof starts from any saved trip at all. `invariants` rules out one that's already short.
    stays_covered =
      all_edits(before, after, (was, now) => now.book.is_covered() or not was.book.is_covered())
    kept_stays_covered =
      tx.keeps_rule("no change leaves a purchase that exceeds the cash on its date", stays_covered)
    proved require kept_stays_covered

    by_traveler =
      all_edits(before, after, (was, now) => trip_rules.is_by_traveler(was, now, caller))
    kept_by_traveler = tx.keeps_rule("only its travelers change a trip", by_traveler)
    proved require kept_by_traveler

    holder_decides =
      all_edits(before, after, (was, now) => trip_rules.respects_holder(was, now, caller))
    kept_holder_decides = tx.keeps_rule(
      "only the holder changes the purchases, a headcount, the name or the holder",
      holder_decides,
    )
    proved require kept_holder_decides

    same_costs =
      all_edits(before, after, (was, now) => trip_rules.only_holder_changes_costs(was, now, caller))
    tx.guard_rule("only the holder changes what a purchase costs", same_costs)

    holder_fills =
      all_edits(before, after, (was, now) => trip_rules.only_holder_fills_purse(was, now, caller))
    kept_holder_fills = tx.keeps_rule("only the holder lets cash into the purse", holder_fills)
    proved require kept_holder_fills

    own_place =
      all_edits(before, after, (was, now) => trip_rules.changes_only_own_place(was, now, caller))
    kept_own_place = tx.keeps_rule("only the holder changes another traveler's place", own_place)
    proved require kept_own_place

    same_currencies = all_edits(before, after, trip_rules.keeps_currencies)
    kept_same_currencies = tx.keeps_rule("a trip's currencies never change", same_currencies)
    proved require kept_same_currencies

    same_contributors = all_edits(before, after, trip_rules.keeps_contributors)
    kept_same_contributors =
      tx.keeps_rule("nobody takes the place of someone who has put cash in", same_contributors)
    proved require kept_same_contributors

    only_caller_joins =
      all_edits(before, after, (was, now) => trip_rules.lets_only_caller_in(was, now, caller))
    kept_only_caller_joins =
      tx.keeps_rule("people only join a trip by themselves", only_caller_joins)
    proved require kept_only_caller_joins

    one_place = all_edits(before, after, trip_rules.gives_no_second_place)
    kept_one_place = tx.keeps_rule("nobody takes a second place on a trip", one_place)
    proved require kept_one_place

    all_listed = all_edits(before, after, trip_rules.keeps_places)
    kept_all_listed = tx.keeps_rule("a trip's list of travelers only grows", all_listed)
    proved require kept_all_listed

    has_new_link = all_edits(before, after, trip_rules.replaces_link)
    tx.guard_rule("a trip's link is replaced when someone goes", has_new_link)

    only_own = all_edits(
      before,
      after,
      (was, now) => trip_rules.changes_only_own_exchanges(was, now, caller),
    )
    kept_only_own =
      tx.keeps_rule("nobody records, corrects or removes someone else's exchange", only_own)
    proved require kept_only_own

    only_unspent = all_edits(before, after, trip_rules.keeps_locked_exchanges)
    kept_only_unspent =
      tx.keeps_rule("an exchange doesn't change once any of it is spent", only_unspent)
    proved require kept_only_unspent

    stays_locked = all_edits(before, after, trip_rules.keeps_locks)
    kept_stays_locked = tx.keeps_rule("no change unlocks a spent exchange", stays_locked)
    proved require kept_stays_locked

    for_good = all_edits(before, after, trip_rules.keeps_once_spent)
    kept_for_good = tx.keeps_rule("an exchange that was once spent stays locked for good", for_good)
    proved require kept_for_good

    only_spent = all_edits(before, after, trip_rules.locks_only_spent)
    kept_only_spent =
      tx.keeps_rule("an exchange is only locked by being spent, or by a closing", only_spent)
    proved require kept_only_spent

    holder_closes =
      all_edits(before, after, (was, now) => trip_rules.only_holder_closes(was, now, caller))
    kept_holder_closes = tx.keeps_rule("only the holder closes or reopens the purse", holder_closes)
    proved require kept_holder_closes

    stays_closed = all_edits(before, after, trip_rules.keeps_closed_book)
    kept_stays_closed = tx.keeps_rule(
      "a closed purse's exchanges, purchases, headcounts and closing don't change",
      stays_closed,
    )
    proved require kept_stays_closed

    set_alone = all_edits(before, after, trip_rules.sets_headcounts_alone)
    kept_set_alone =
      tx.keeps_rule("a new headcount changes no exchange, purchase or closing", set_alone)
    proved require kept_set_alone

    all_locked = all_edits(before, after, trip_rules.closing_locks_all)
    kept_all_locked = tx.keeps_rule("closing locks every exchange", all_locked)
    proved require kept_all_locked

    by_parties = all_edits(
      before,
      after,
      (was, now) => trip_rules.changes_only_own_repayments(was, now, caller),
    )
    kept_by_parties =
      tx.keeps_rule("nobody records or removes other people's repayments", by_parties)
    proved require kept_by_parties

    as_recorded = all_edits(before, after, trip_rules.edits_no_repayment)
    kept_as_recorded = tx.keeps_rule("a repayment is never edited", as_recorded)
    proved require kept_as_recorded
  }

  // These are checked after every change too, and on all the trips that another build has saved.
  fn invariants(before: State, after: State, edit checks: saved_state.Checks) {
    are_filed =
      after.trips.all_changes(before.trips, (id, _, row) => row is none or row?.owner == id)
    checks.guard_rule("a trip is saved under its own id", are_filed)

    is_covered = all_saved(before, after, trip => trip.book.is_covered())
    checks.guard_rule("no purchase exceeds the cash in the purse on its date", is_covered)

    is_apart = all_saved(before, after, trip_rules.keeps_waiting_cash_out)
    checks.guard_rule("waiting cash isn't in the purse", is_apart)

    is_possible = all_saved(before, after, trip_rules.has_possible_closing)
    checks.guard_rule("a closing comes after every entry, and is within the purse", is_possible)

    all_known = all_saved(before, after, trip_rules.names_only_travelers)
    checks.guard_rule("the holder and everyone in the book are travelers", all_known)
  }
}

// Tests each trip that a change has added or edited.
fn all_saved(before: State, after: State, rule: fn(Trip) -> Bool) -> Bool {
  after.trips.all_changes(before.trips, (_, _, saved) => if saved is some(row) {
    rule(opened(row))
  } else {
    true
  })
}

// Tests each trip that a change has edited, as it was and as it is now.
fn all_edits(before: State, after: State, rule: fn(Trip, Trip) -> Bool) -> Bool {
  after.trips.all_changes(before.trips, (_, old_row, new_row) => match (old_row, new_row) {
    (some(was), some(now)) => rule(opened(was), opened(now))
    else => true
  })
}

// The claim in main.stet lets only `rules`, `invariants` and `add_to_change` call this.
fn opened(row: Private<Trip>) -> read Trip {
  row.read(private_rows.read_as(row.owner)) else panic("a row's owner can read it")
}
