// Who may do what. Queries and mutations get their trips from these functions, and don't test the
// caller themselves.
import calls
import server/private_rows { Private }
import server/store
import ../share/book { EntryId, Exchange, Repayment, TravelerId }
import ./events { Event }
import ./saved_trip { Trip }
import ./state { State }
import ./statement_contents { Statement }
import ./trip_rules

// A copy of a trip, opened by one of its travelers.
pub data Visit { trip_id: Text, trip: Trip, me: TravelerId }

// A stranger gets the same answer whether or not the trip exists.
pub fn visit(db: State, account: Str, trip_id: Str) -> Visit {
  claim if succeeds { result.trip.signs_in_as(account, result.me) }
  claim if succeeds {
    result.trip_id == trip_id
      and db.trips.row(trip_id) is some(row)
      and identical(row, Private(trip_id, result.trip))
  }

  claim if fails refusal { refusal == not_on_trip() }

  stored = db.trips.get(trip_id) else fail not_on_trip()
  trip = stored.read(private_rows.read_as(trip_id)) else fail not_on_trip()
  me = trip.traveler_with(account) else fail not_on_trip()
  Visit { trip_id, trip, me }
}

fn not_on_trip() -> calls.CallError {
  calls.not_found("That trip doesn't exist, or you aren't on it.")
}

// Gives the account's trips, newest first.
pub fn visits(db: State, account: Str) -> List<Visit> {
  ids = db.trips.all_with_key(it => it.account, account).reversed().keys()
  ids.map(id => visit(db, account, id))
}

// Someone who has gone gets their statement and never the trip, so no route can show them more.
pub fn statement_for(db: State, account: Str, trip_id: Str) -> Statement {
  claim before statement_contents.of(_, opened, reader, _) { opened.has_gone_as(account, reader) }
  claim if fails refusal { refusal == not_on_trip() }

  stored = db.trips.get(trip_id) else fail not_on_trip()
  trip = stored.read(private_rows.read_as(trip_id)) else fail not_on_trip()
  me = trip.travelers.find_where(it => it.account == account and it.has_left)
    else fail not_on_trip()
  statement_contents.of(trip_id, trip, me, db.removed_repayments(private_rows.read_as(trip_id)))
}

// These are newest first too.
pub fn statements(db: State, account: Str) -> List<Statement> {
  ids = db.trips.all_with_key(it => it.former_account, account).reversed().keys()
  ids.map(id => statement_for(db, account, id))
}

pub fn Visit.is_holder(self) -> Bool { @me == @trip.holder }

// `advice` takes the place of the usual words on how to reopen it.
pub fn Visit.check_is_open(self, advice: Text? = none) {
  claim succeeds == (@trip.book.closing is none)

  if @trip.book.is_closed() {
    usual = "{@trip.holder_name()} can reopen it from Settle up."
    fail calls.invalid("The purse is closed. {advice else usual}")
  }
}

pub fn as_holder(db: State, account: Str, trip_id: Str) -> Visit {
  claim if succeeds { result.trip.signs_in_as(account, result.trip.holder) }

  found = visit(db, account, trip_id)
  if not found.is_holder() {
    fail calls.forbidden("Only {found.trip.holder_name()} can do that, since they hold the purse.")
  }

  found
}

// Anyone may leave, but only the holder may remove someone else.
pub fn to_remove(db: State, account: Str, trip_id: Str, traveler: TravelerId) -> Visit {
  claim if succeeds {
    result.trip.signs_in_as(account, traveler)
      or result.trip.signs_in_as(account, result.trip.holder)
  }

  found = visit(db, account, trip_id)
  if traveler == found.me { found } else { as_holder(db, account, trip_id) }
}

// The page is sent this answer too, so it offers only what the server would allow.
pub fn Visit.may_correct(self, id: EntryId) -> Bool {
  @trip.book.exchange(id)?.contributor == @me and not @trip.book.is_locked(id)
}

pub fn Visit.exchange_to_correct(self, id: EntryId) -> Exchange {
  // The rules would hold if every correction were refused, so this says just when one is allowed.
  claim succeeds
    == (@trip.book.exchange(id) is some(it)
      and it.contributor == @me
      and not @trip.book.is_locked(id))

  saved = @exchange(id)
  if @may_correct(id) { return saved }
  if saved.contributor == @me {
    fail calls.forbidden(
      "Some of this cash has been spent or was in a closing, so the exchange can't be changed."
    )
  }

  contributor = @trip.travelers[saved.contributor].name
  fail calls.forbidden("Only {contributor} can change this exchange, since they made it.")
}

// For the holder to accept or turn down.
pub fn Visit.exchange_to_decide_on(self, id: EntryId) -> Exchange {
  claim succeeds == @trip.book.waiting.has(id)

  saved = @exchange(id)
  if not @trip.book.waiting.has(id) { fail calls.invalid("That cash is already in the purse.") }
  saved
}

fn Visit.exchange(self, id: EntryId) -> Exchange {
  @trip.book.exchange(id) else fail calls.not_found("That exchange has been removed.")
}

// Whose repayments this traveler may record. The holder stands in for those who can't sign in.
pub fn Visit.acts_for(self, traveler: TravelerId) -> Bool {
  traveler == @me or (@is_holder() and not @trip.can_sign_in(traveler))
}

pub fn Visit.check_is_party_to(self, repayment: Repayment) {
  claim succeeds == (@acts_for(repayment.payer) or @acts_for(repayment.payee))

  if not @acts_for(repayment.payer) and not @acts_for(repayment.payee) {
    fail calls.forbidden("Only the two people in a repayment can record or remove it.")
  }
}

const events_per_page = 50

pub fn history(db: State, account: Str, trip_id: Str, cursor: Str) -> store.Page<Event> {
  claim if succeeds { visit(account: account, trip_id: trip_id) returned _ }

  reader = private_rows.read_as(visit(db, account, trip_id).trip_id)
  newest_first = db.history.all().under(trip_id).reversed()
  newest_first.page(cursor, events_per_page, (_, event) => event.read(reader).map(it => copy it))
}

// The history is asked too, since it remembers what has been removed from the book.
pub fn may_delete(db: State, account: Str, trip_id: Str) -> Bool {
  claim if succeeds { visit(account: account, trip_id: trip_id) returned _ }

  trip = visit(db, account, trip_id).trip
  trip_rules.may_delete(trip, account)
    and not db.history_concerns_others(private_rows.read_as(trip_id), trip.holder, account)
}

// Opens a trip for someone who has its link.
pub fn by_invitation(db: State, trip_id: Str, code: Str) -> Trip {
  claim if succeeds { result.invite_code == code }
  claim if fails refusal { refusal == dead_link() }

  stored = db.trips.get(trip_id) else fail dead_link()
  trip = stored.read(private_rows.read_as(trip_id)) else fail dead_link()
  if trip.invite_code != code { fail dead_link() }
  trip
}

fn dead_link() -> calls.CallError {
  calls.not_found("That link doesn't work. Ask someone on the trip for a new one.")
}
