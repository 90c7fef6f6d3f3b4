// What's written down about a trip's money. Prices and balances are never saved, but are worked out
// from this (ledger.stet), so they can't disagree with it.
import bytes { Bytes }
import codec
import json { Json }
import sha256
import time { Date }
import ./amounts { Amount, Total }

part proofs/book

// A traveler's position in their trip's list, which only ever grows.
pub type TravelerId = Size

// Entries are numbered in the order that they're recorded.
pub type EntryId = Int

pub type Place = Text where it.char_count() <= 60, "Keep this to 60 characters."

pub type Description = Text
  where not it.is_blank() and it.char_count() <= 80, "Say what it was, in up to 80 characters."

// Here and everywhere, `cash` is in the foreign currency, and `cost` is in the home one.
pub data Exchange {
  contributor: TravelerId,
  date: Date,
  cash: Amount,
  cost: Amount,
  place: Place = "",
}

pub table Category | label: Str {
  food             | "Food & drink"
  transport        | "Transport"
  lodging          | "Lodging"
  sights           | "Sights"
  shopping         | "Shopping"
  other            | "Other"
  handed_out       | "Cash handed out"
}

pub type Sharers = List<TravelerId> where not it.is_empty(), "Tick at least one person."

pub data Purchase {
  description: Description,
  category: Category,
  date: Date,
  cash: Amount,
  sharers: Sharers,
}

// Home currency that one traveler has paid another, to settle up.
pub data Repayment { payer: TravelerId, payee: TravelerId, date: Date, amount: Amount }

// What became of the cash that was left at the end. Any that this doesn't mention is missing.
pub data Closing {
  date: Date,
  taken: List<Total> = [],  // The cash that each traveler took, by id. It may stop short.
  changed_back: Total = 0,
  home_money: Total = 0,   // What that fetched.
  keeper: TravelerId = 0,  // Who has the home money.
  sharers: Sharers,        // Who shares the loss.
} where (changed_back == 0) == (home_money == 0)

// Someone who has come on the trip since took nothing.
pub fn Closing.taken_by(self, traveler: TravelerId) -> Total { @taken.get(traveler) else 0 }

pub fn Closing.names_only_first(self, traveler_count: Size) -> Bool {
  @taken.size <= traveler_count
    and @keeper < traveler_count
    and @sharers.all(it => it < traveler_count)
}

pub type Headcount = Int where 1 <= it <= 9, "Enter a whole number from 1 to 9."

// How many people each traveler counts as. Anyone who isn't listed counts as 1.
pub data Headcounts { above_one: Map<TravelerId, Headcount> = Map() }

pub fn Headcounts.get(self, traveler: TravelerId) -> Headcount { @above_one.get(traveler) else 1 }

pub fn Headcounts.total(self, travelers: [TravelerId]) -> Int { travelers.sum(it => @get(it)) }

pub fn Headcounts.set(edit self, traveler: TravelerId, headcount: Headcount) {
  claim every who: TravelerId {
    @get(who) == if who == traveler { headcount } else { old @get(who) }
  }

  if headcount == 1 { @above_one.swap_remove(traveler) } else { @above_one[traveler] = headcount }
}

pub data Book {
  exchanges: Map<EntryId, Exchange> = Map(),  // Only those whose cash counts.
  purchases: Map<EntryId, Purchase> = Map(),
  repayments: Map<EntryId, Repayment> = Map(),
  next_id: EntryId = 1,

  // An exchange that's spent now is locked without being listed here. These are locked whatever is
  // spent now, since a purchase once drew on them or the purse was once closed with them.
  recorded_locks: Set<EntryId> = Set(),

  // Exchanges that the holder has yet to accept. No price or total looks at these.
  waiting: Map<EntryId, Exchange> = Map(),

  closing: Closing? = none,  // This is none while the purse is open.
  headcounts: Headcounts = Headcounts {},
}

pub Exchange is Json
pub Category is Json
pub Purchase is Json

// This field is saved and sent under names that it had when it held fewer kinds of lock. They stay,
// so that saved trips still open, and a page that's already loaded can still read a trip.
pub Book is Bytes { recorded_locks as "overtaken" }
pub Book is Json { recorded_locks as "once_spent" }

pub fn Book.new_id(edit self) -> EntryId {
  id = @next_id
  if @exchanges.has(id) or @waiting.has(id) or @purchases.has(id) or @repayments.has(id) {
    panic("every entry's id came from here")
  }

  @next_id += 1
  id
}

pub fn Book.is_empty(self) -> Bool {
  @exchanges.is_empty()
    and @waiting.is_empty()
    and @purchases.is_empty()
    and @repayments.is_empty()
    and not @is_closed()
    and @headcounts.above_one.is_empty()
}

pub fn Book.is_closed(self) -> Bool { @closing is not none }

// Finds an exchange, whether or not it's waiting.
pub fn Book.exchange(self, id: EntryId) -> Exchange? {
  if @exchanges.has(id) and @waiting.has(id) { panic("waiting cash isn't in the purse") }
  @exchanges.get(id) else @waiting.get(id)
}

pub fn Book.all_exchanges(self) -> Map<EntryId, Exchange> {
  claim every id: EntryId { result.get(id) == (@waiting.get(id) else @exchanges.get(id)) }

  var all = copy @exchanges
  for id, exchange in @waiting { all[id] = exchange }
  all
}

pub fn Book.cash_put_in(self) -> Int { @exchanges.values().sum(exchange => exchange.cash) }
pub fn Book.cost_put_in(self) -> Int { @exchanges.values().sum(exchange => exchange.cost) }

// This runs once for each exchange, so it mustn't copy the purchases as `values` would.
pub fn Book.cash_spent(self) -> Int {
  claim result == @purchases.values().sum(purchase => purchase.cash)

  var total = 0
  for _, purchase in @purchases { total += purchase.cash }
  total
}

// What one traveler has put in.
pub spec fn Book.cash_from(self, traveler: Int) -> Int {
  @exchanges.values().sum(it => if it.contributor == traveler { it.cash } else { 0 })
}

pub spec fn Book.cost_from(self, traveler: Int) -> Int {
  @exchanges.values().sum(it => if it.contributor == traveler { it.cost } else { 0 })
}

pub fn Book.has_cash_from(self, traveler: TravelerId) -> Bool {
  @exchanges.any((_, exchange) => exchange.contributor == traveler)
    or @waiting.any((_, exchange) => exchange.contributor == traveler)
}

// The cash that has to be spent before any of the exchange with this date and id is.
pub spec fn cash_ahead_of(exchanges: Map<EntryId, Exchange>, date: Date, id: EntryId) -> Int {
  exchanges.entry_list()
    .sum(it => if (it.value.date, it.key) < (date, id) { it.value.cash } else { 0 })
}

// Whether the spending has used up all the older cash, and reached this exchange.
pub spec fn is_reached(
  exchanges: Map<EntryId, Exchange>,
  purchases: Map<EntryId, Purchase>,
  id: EntryId,
) -> Bool {
  opaque

  exchanges.get(id) is some(exchange)
    and purchases.values().sum(it => it.cash) > cash_ahead_of(exchanges, exchange.date, id)
}

// `ledger.price` claims that these are just the exchanges that it draws on.
pub fn Book.is_spent(self, id: EntryId) -> Bool {
  claim result == is_reached(@exchanges, @purchases, id)

  @is_reached_by(@cash_spent(), id)
}

pub fn Book.spent_exchanges(self) -> List<EntryId> {
  claim every id: EntryId { result.has(id) == is_reached(@exchanges, @purchases, id) }

  spending = @cash_spent()
  @exchanges.keys().filter(id => @is_reached_by(spending, id))
}

fn Book.is_reached_by(self, spending: Int, id: EntryId) -> Bool {
  proved require spending == @purchases.values().sum(it => it.cash)
  claim result == is_reached(@exchanges, @purchases, id)

  exchange = @exchanges.get(id) else return false
  var cash_ahead = 0
  for other_id, other in @exchanges {
    invariant cash_ahead
        + _rest.entry_list()
          .sum(it => if (it.value.date, it.key) < (exchange.date, id) { it.value.cash } else { 0 })
      == cash_ahead_of(@exchanges, exchange.date, id)

    if (other.date, other_id) < (exchange.date, id) { cash_ahead += other.cash }
  }

  spending > cash_ahead
}

pub fn Book.is_locked(self, id: EntryId) -> Bool {
  claim result == (@recorded_locks.has(id) or is_reached(@exchanges, @purchases, id))

  @recorded_locks.has(id) or @is_spent(id)
}

// This comes before any change to the purchases, and any new cash, since either may leave a spent
// exchange with none of its cash gone.
fn Book.lock_spent(edit self) {
  claim identical(self, Book { ..old self, recorded_locks: @recorded_locks })
  claim every id: EntryId {
    @recorded_locks.has(id)
      == ((old @recorded_locks).has(id) or is_reached(@exchanges, @purchases, id))
  }

  spent = @spent_exchanges()
  for at, id in spent {
    invariant every it: EntryId {
      @recorded_locks.has(it) == ((old @recorded_locks).has(it) or spent[..at].has(it))
    }

    @recorded_locks.add(id)
  }
}

pub fn Book.put_purchase(edit self, id: EntryId, purchase: Purchase) {
  @lock_spent()
  @purchases[id] = purchase
}

pub fn Book.remove_purchase(edit self, id: EntryId) {
  @lock_spent()
  @purchases.swap_remove(id)
}

// Puts an exchange in the purse. If it was waiting, that ends its wait.
pub fn Book.put_exchange(edit self, id: EntryId, exchange: Exchange) {
  claim @exchanges.get(id) == exchange
  claim every other: EntryId {
    other == id or @exchanges.get(other) == (old @exchanges).get(other)
  }

  claim every other: EntryId {
    @waiting.get(other) == if other == id { none } else { (old @waiting).get(other) }
  }

  claim identical(self, Book {
    ..old self,
    exchanges: @exchanges,
    waiting: @waiting,
    recorded_locks: @recorded_locks,
  })

  claim every other: EntryId {
    @recorded_locks.has(other)
      == ((old @recorded_locks).has(other) or is_reached(old @exchanges, @purchases, other))
  }

  // Cash that no purchase has reached isn't needed by any.
  claim if never_short(old @exchanges, @purchases)
      and not is_reached(old @exchanges, @purchases, id) {
    never_short(@exchanges, @purchases)
  }

  @lock_spent()
  @waiting.swap_remove(id)
  @exchanges[id] = exchange
  proof unspent_is_spare(old @exchanges, @exchanges, @purchases, id)
}

// Has an exchange wait for the holder. If it was in the purse, it comes out.
pub fn Book.put_waiting(edit self, id: EntryId, exchange: Exchange) {
  @take_out_of_purse(id)
  @waiting[id] = exchange
}

// Removes an exchange, whether or not it's waiting.
pub fn Book.remove_exchange(edit self, id: EntryId) {
  @take_out_of_purse(id)
  @waiting.swap_remove(id)
}

fn Book.take_out_of_purse(edit self, id: EntryId) {
  claim every other: EntryId {
    @exchanges.get(other) == if other == id { none } else { (old @exchanges).get(other) }
  }

  claim identical(self, Book { ..old self, exchanges: @exchanges })
  claim every other: EntryId {
    if other != id and is_reached(old @exchanges, @purchases, other) {
      is_reached(@exchanges, @purchases, other)
    }
  }

  claim if never_short(old @exchanges, @purchases)
      and not is_reached(old @exchanges, @purchases, id) {
    never_short(@exchanges, @purchases)
  }

  @exchanges.swap_remove(id)
  proof unspent_is_spare(old @exchanges, @exchanges, @purchases, id)
}

pub fn Book.close(edit self, closing: Closing) {
  claim identical(self, Book { ..old self, closing, recorded_locks: @recorded_locks })
  claim every id: EntryId {
    @recorded_locks.has(id) == ((old @recorded_locks).has(id) or @exchanges.has(id))
  }

  for id, _ in @exchanges { @recorded_locks.add(id) }
  @closing = closing
}

// The date of the latest exchange or purchase, if there are any.
pub fn Book.last_date(self) -> Date? {
  (@exchanges.map((_, it) => it.date) + @purchases.map((_, it) => it.date)).max()
}

// Stands for the exchanges, purchases and headcounts that someone saw, which may be too many to
// send back.
pub fn Book.fingerprint(self) -> Text {
  seen = json.encode(@exchanges) + json.encode(@purchases) + json.encode(@headcounts.above_one)
  codec.hex(sha256.sha256(seen))
}

// The cash that had been put in, and that had been spent, by the end of a day.
pub spec fn put_in_by(exchanges: Map<EntryId, Exchange>, day: Date) -> Int {
  exchanges.entry_list().sum(it => if it.value.date <= day { it.value.cash } else { 0 })
}

pub spec fn spent_by(purchases: Map<EntryId, Purchase>, day: Date) -> Int {
  purchases.entry_list().sum(it => if it.value.date <= day { it.value.cash } else { 0 })
}

// No purchase exceeds the cash in the purse on its date.
pub spec fn never_short(
  exchanges: Map<EntryId, Exchange>,
  purchases: Map<EntryId, Purchase>,
) -> Bool {
  opaque

  every day: Date { spent_by(purchases, day) <= put_in_by(exchanges, day) }
}

// Whether, on each day, no more has been spent than has been put in. This says so directly, and
// shares no code with the pricing, so that each is a check on the other.
pub fn Book.is_covered(self) -> Bool {
  claim result == never_short(@exchanges, @purchases)

  by_day = @cash_flows()
  var in_purse = 0
  for at, flow in by_day {
    invariant in_purse == by_day[..at].sum(it => it.value)
    invariant every day: Date { flow_by(by_day[..at], day) >= 0 }

    proof next_day(by_day, at)
    in_purse += flow.value
    if in_purse < 0 { return false }
  }

  true
}

// What the purse gained or lost on one day.
type Flow = MapEntry<Date, Int>

fn Book.cash_flows(self) -> List<Flow> {
  claim is_day_by_day(result)
  claim every day: Date {
    flow_by(result, day) == put_in_by(@exchanges, day) - spent_by(@purchases, day)
  }

  var by_day = Map<Date, Int>()
  for _, exchange in @exchanges {
    invariant every day: Date {
      flow_by(by_day.entry_list(), day)
        == put_in_by(@exchanges, day)
          - _rest.entry_list().sum(it => if it.value.date <= day { it.value.cash } else { 0 })
    }

    by_day.get_or_insert(exchange.date, 0) += exchange.cash
  }

  for _, purchase in @purchases {
    invariant every day: Date {
      flow_by(by_day.entry_list(), day)
        == put_in_by(@exchanges, day)
          - spent_by(@purchases, day)
          + _rest.entry_list().sum(it => if it.value.date <= day { it.value.cash } else { 0 })
    }

    by_day.get_or_insert(purchase.date, 0) -= purchase.cash
  }

  flows = by_day.entry_list().sorted_by(it => it.key)
  proof sorted_flows(flows, by_day)
  flows
}
