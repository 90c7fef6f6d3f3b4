// What the server saves, and the rules that every change has to follow. Rows are held in memory,
// and each change is synced to a log on disk before the reply is sent.
import server/members
import server/private_rows { Private, Reader }
import server/saved_state
import server/store
import ../share/book { TravelerId }
import ./events { Event, RemovedRepayment }
import ./saved_trip { PersonName, Trip }
import ./trip_rules

pub type State {
  pub names: store.Table<Text, PersonName> = store.Table(),  // by account id

  // By id. Each row's owner is the trip's own id.
  pub trips: store.Table<Text, Private<Trip>, store.InMemory, TripIndexes> = store.Table(),

  // By the trip's id, which is the row's owner, and then in the order that they happened. Only
  // this file can write in it.
  pub readonly history: store.Table<(Text, Text), Private<Event>> = store.Table(),
}

pub State is store.Tables

pub fn State.save_trip(edit self, id: Str, take trip: Trip) { @trips.put(id, Private(id, trip)) }

pub fn State.delete_trip(edit self, id: Str) {
  @trips.remove(id)
  for key in @history.all().under(id).keys() { @history.remove(key) }
}

// This looks at the history of the trip that `reader` is for.
pub fn State.history_concerns_others(
  self,
  reader: Reader,
  holder: TravelerId,
  holder_account: Str,
) -> Bool {
  claim result == any key: (Text, Text) {
    key.0 == reader.owner
      and @history.row(key) is some(row)
      and row.read(reader) is some(event)
      and event.concerns_others(holder, holder_account)
  }

  for row in @history.all().under(reader.owner) {
    if row.value().read(reader) is some(event) and event.concerns_others(holder, holder_account) {
      prove row.key().0 == reader.owner and @history.row(row.key()) == row.value()
      return true
    }
  }

  false
}

// These are from the trip that `reader` is for, in the order that they were removed.
pub fn State.removed_repayments(self, reader: Reader) -> List<RemovedRepayment> {
  var found = List<RemovedRepayment>()
  for row in @history.all().under(reader.owner) {
    if row.value().read(reader)?.removed_repayment() is some(removed) { found.push(removed) }
  }

  found
}

pub data TripIndexes { account: store.Index<Text>, former_account: store.Index<Text> }

pub TripIndexes is store.Indexes<Text, Private<Trip>> {
  fn add_keys(edit self, _id: Text, stored: Private<Trip>) {
    for traveler in stored.read_for_index(@account).travelers {
      account = traveler.account else continue
      if traveler.has_left { @former_account.add(account) } else { @account.add(account) }
    }
  }
}

pub const database = saved_state.Database<State>.new()

// Users sign in with an email address that they've shown is theirs. Their session is in a cookie.
pub const store_options: saved_state.Options = saved_state.Options {
  members: members.Options { token_transport: :cookie, names: :confirmed_emails },
}

pub State is saved_state.Stored {
  keeps_members = true
  keeps_jobs = true

  fn add_to_change(before: State, edit after: State, edit tx: saved_state.Tx) {
    // This rule comes here, since `rules` can't tell a mutation's events from those added below.
    is_untouched = after.history.all_changes(before.history, (_, _, new_event) => new_event is none)
    tx.guard_rule("no mutation writes in the history by itself", is_untouched)

    var happened = List<Private<Event>>()
    _ = after.trips.all_changes(before.trips, (id, old_row, new_row) => {
      (some(was), some(now)) = (old_row, new_row) else return true
      for event in events.between(opened(was), opened(now), tx.user_id, tx.now) {
        happened.push(Private(id, event))
      }

      true
    })

    for event in happened { after.history.insert((event.owner, tx.new_id()), event) }
  }

  // This runs after every change, whichever mutation made it. If a rule is broken, nothing is
  // saved. trip_rules.stet and state.tests have the same subjects, in the same order.
  fn rules(before: State, after: State, edit tx: saved_state.Tx) {
    State { names, trips, history } = after
    caller = copy tx.user_id

    sets_only_own_name = tx.keeps_rule(
      "nobody sets the name of someone else's account",
      names.all_changes(before.names, (account, _, _) => account == caller),
    )
    proved require sets_only_own_name

    edits_no_history = tx.keeps_rule(
      "a trip's history is never edited",
      history.all_changes(
        before.history,
        (key, old_event, _) => old_event is none or not trips.has(key.0),
      ),
    )
    proved require edits_no_history

    rules_for_trips(before, after, edit tx, caller)
    rules_for_travelers(before, after, edit tx, caller)
    rules_for_purchases(before, after, edit tx, caller)
    rules_for_exchanges(before, after, edit tx, caller)
    rules_for_locks(before, after, edit tx)
    rules_for_closing(before, after, edit tx, caller)
    rules_for_headcounts(before, after, edit tx)
    rules_for_repayments(before, after, edit tx, caller)

    // The rules above are proved for every mutation, and these are only checked as it runs.
    unproved_rules(before, after, edit tx, caller)
  }

  // These are checked after every change too, and on all the trips that another build has saved.
  fn invariants(before: State, after: State, edit checks: saved_state.Checks) {
    checks.guard_rule(
      "a trip is saved under its own id",
      after.trips.all_changes(before.trips, (id, _, row) => row is none or row?.owner == id),
    )

    checks.guard_rule(
      "no purchase exceeds the cash in the purse on its date",
      all_saved(before, after, trip => trip.book.is_covered()),
    )

    checks.guard_rule(
      "waiting cash isn't in the purse",
      all_saved(before, after, trip_rules.keeps_waiting_cash_out),
    )

    checks.guard_rule(
      "a closing comes after every entry, and is within the purse",
      all_saved(before, after, trip_rules.has_possible_closing),
    )

    checks.guard_rule(
      "the holder and everyone in the book are travelers",
      all_saved(before, after, trip_rules.names_only_travelers),
    )
  }
}

// ## The rules, by subject

// `invariants` also checks that a trip is saved under its own id.
fn rules_for_trips(before: State, after: State, edit tx: saved_state.Tx, caller: Str) {
  may_start_or_delete = tx.keeps_rule(
    "only its holder starts or deletes a trip, with no money in it but their own cash",
    after.trips.all_changes(before.trips, (_, old_row, new_row) => match (old_row, new_row) {
      (none, some(row)) => trip_rules.may_start(opened(row), caller)
      (some(row), none) => trip_rules.may_delete(opened(row), caller)
      else => true
    }),
  )
  proved require may_start_or_delete

  spares_others_history = tx.keeps_rule(
    "no trip is deleted that has had a repayment or another's exchange",
    after.trips.all_changes(before.trips, (id, old_row, new_row) => match (old_row, new_row) {
      (some(row), none) =>
        not before.history_concerns_others(private_rows.read_as(id), opened(row).holder, caller)
      else => true
    }),
  )
  proved require spares_others_history

  starts_afresh = tx.keeps_rule(
    "a new trip has no account but its holder's, and nothing locked",
    after.trips.all_changes(before.trips, (_, old_row, new_row) => match (old_row, new_row) {
      (none, some(row)) => trip_rules.starts_afresh(opened(row))
      else => true
    }),
  )
  proved require starts_afresh

  keeps_currencies = tx.keeps_rule(
    "a trip's currencies never change",
    all_edits(before, after, trip_rules.keeps_currencies),
  )
  proved require keeps_currencies
}

// `unproved_rules` also checks that the link is replaced when someone goes, and `invariants` that
// the book names only travelers.
fn rules_for_travelers(before: State, after: State, edit tx: saved_state.Tx, caller: Str) {
  is_by_traveler = tx.keeps_rule(
    "only its travelers change a trip",
    all_edits(before, after, (was, now) => trip_rules.is_by_traveler(was, now, caller)),
  )
  proved require is_by_traveler

  changes_only_own_place = tx.keeps_rule(
    "only the holder changes another traveler's place",
    all_edits(before, after, (was, now) => trip_rules.changes_only_own_place(was, now, caller)),
  )
  proved require changes_only_own_place

  keeps_contributors = tx.keeps_rule(
    "nobody takes the place of someone who has put cash in",
    all_edits(before, after, trip_rules.keeps_contributors),
  )
  proved require keeps_contributors

  lets_only_caller_in = tx.keeps_rule(
    "people only join a trip by themselves",
    all_edits(before, after, (was, now) => trip_rules.lets_only_caller_in(was, now, caller)),
  )
  proved require lets_only_caller_in

  gives_no_second_place = tx.keeps_rule(
    "nobody takes a second place on a trip",
    all_edits(before, after, trip_rules.gives_no_second_place),
  )
  proved require gives_no_second_place

  keeps_places = tx.keeps_rule(
    "a trip's list of travelers only grows",
    all_edits(before, after, trip_rules.keeps_places),
  )
  proved require keeps_places
}

// `unproved_rules` also checks that only the holder changes a cost, and `invariants` that no trip
// is short.
fn rules_for_purchases(before: State, after: State, edit tx: saved_state.Tx, caller: Str) {
  stays_covered = tx.keeps_rule(
    "no change leaves a purchase that exceeds the cash on its date",
    all_edits(before, after, trip_rules.stays_covered),
  )
  proved require stays_covered

  respects_holder = tx.keeps_rule(
    "only the holder changes the purchases, a headcount, the name or the holder",
    all_edits(before, after, (was, now) => trip_rules.respects_holder(was, now, caller)),
  )
  proved require respects_holder
}

// `invariants` also checks that waiting cash isn't in the purse.
fn rules_for_exchanges(before: State, after: State, edit tx: saved_state.Tx, caller: Str) {
  only_holder_fills_purse = tx.keeps_rule(
    "only the holder lets cash into the purse",
    all_edits(before, after, (was, now) => trip_rules.only_holder_fills_purse(was, now, caller)),
  )
  proved require only_holder_fills_purse

  changes_only_own_exchanges = tx.keeps_rule(
    "nobody records, corrects or removes someone else's exchange",
    all_edits(before, after, (was, now) => trip_rules.changes_only_own_exchanges(was, now, caller)),
  )
  proved require changes_only_own_exchanges
}

fn rules_for_locks(before: State, after: State, edit tx: saved_state.Tx) {
  keeps_locked_exchanges = tx.keeps_rule(
    "an exchange doesn't change once any of it is spent",
    all_edits(before, after, trip_rules.keeps_locked_exchanges),
  )
  proved require keeps_locked_exchanges

  keeps_locks = tx.keeps_rule(
    "no change unlocks a spent exchange",
    all_edits(before, after, trip_rules.keeps_locks),
  )
  proved require keeps_locks

  keeps_recorded_locks = tx.keeps_rule(
    "an exchange that was once spent stays locked for good",
    all_edits(before, after, trip_rules.keeps_recorded_locks),
  )
  proved require keeps_recorded_locks

  locks_only_spent = tx.keeps_rule(
    "an exchange is only locked by being spent, or by a closing",
    all_edits(before, after, trip_rules.locks_only_spent),
  )
  proved require locks_only_spent

  closing_locks_all = tx.keeps_rule(
    "closing locks every exchange",
    all_edits(before, after, trip_rules.closing_locks_all),
  )
  proved require closing_locks_all
}

// `invariants` also checks that a closing is possible.
fn rules_for_closing(before: State, after: State, edit tx: saved_state.Tx, caller: Str) {
  only_holder_closes = tx.keeps_rule(
    "only the holder closes or reopens the purse",
    all_edits(before, after, (was, now) => trip_rules.only_holder_closes(was, now, caller)),
  )
  proved require only_holder_closes

  keeps_closed_book = tx.keeps_rule(
    "a closed purse's exchanges, purchases, headcounts and closing don't change",
    all_edits(before, after, trip_rules.keeps_closed_book),
  )
  proved require keeps_closed_book
}

// `respects_holder` leaves them to the holder, and `keeps_closed_book` fixes a closed purse's.
fn rules_for_headcounts(before: State, after: State, edit tx: saved_state.Tx) {
  sets_headcounts_alone = tx.keeps_rule(
    "a new headcount changes no exchange, purchase or closing",
    all_edits(before, after, trip_rules.sets_headcounts_alone),
  )
  proved require sets_headcounts_alone
}

fn rules_for_repayments(before: State, after: State, edit tx: saved_state.Tx, caller: Str) {
  changes_only_own_repayments = tx.keeps_rule(
    "nobody records or removes other people's repayments",
    all_edits(
      before,
      after,
      (was, now) => trip_rules.changes_only_own_repayments(was, now, caller),
    ),
  )
  proved require changes_only_own_repayments

  edits_no_repayment = tx.keeps_rule(
    "a repayment is never edited",
    all_edits(before, after, trip_rules.edits_no_repayment),
  )
  proved require edits_no_repayment
}

fn unproved_rules(before: State, after: State, edit tx: saved_state.Tx, caller: Str) {
  tx.guard_rule(
    "only the holder changes what a purchase costs",
    all_edits(before, after, (was, now) => trip_rules.only_holder_changes_costs(was, now, caller)),
  )

  tx.guard_rule(
    "a trip's link is replaced when someone goes",
    all_edits(before, after, trip_rules.replaces_link),
  )
}

// ## Looking inside a change

// Tests each trip that a change has added or edited.
fn all_saved(before: State, after: State, rule: fn(Trip) -> Bool) -> Bool {
  after.trips.all_changes(before.trips, (_, _, saved) => if saved is some(row) {
    rule(opened(row))
  } else {
    true
  })
}

// Tests each trip that a change has edited, as it was and as it is now.
fn all_edits(before: State, after: State, rule: fn(Trip, Trip) -> Bool) -> Bool {
  after.trips.all_changes(before.trips, (_, old_row, new_row) => match (old_row, new_row) {
    (some(was), some(now)) => rule(opened(was), opened(now))
    else => true
  })
}

// The claim in main.stet lets only `rules`, `invariants` and `add_to_change` call this.
fn opened(row: Private<Trip>) -> read Trip {
  row.read(private_rows.read_as(row.owner)) else panic("a row's owner can read it")
}
