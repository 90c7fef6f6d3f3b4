// The group that most scenes are about. Scenes take place on March 1, 2027.
import calls { Edit, Seen }
import test_tabs { BrowserTab, css }
import time { Date }
import server/scenarios { TestClient }
import ../share/balances
import ../share/book { Category, EntryId, Exchange, Headcount, TravelerId }
import ../share/forms { ClosingForm, ExchangeForm, PurchaseForm, RepaymentForm }
import ../share/ledger { Ledger }
import ./account { joined }
import ./closings
import ./exchanges
import ./purchases
import ./repayments
import ./travelers
import ./trips { TripView }

// Ann holds the purse. She, Bo and Cy are travelers 0, 1 and 2.
pub data Group { id: Text, ann: TestClient, bo: TestClient, cy: TestClient }

pub fn set_off(trip_name: Str, home: Str, foreign: Str, cys_name: Str = "Cy") -> Group {
  ann = joined("Ann")
  id = ann.send(Server.trips.start(trip_name, home, foreign))
  (bo, cy) = (bring(ann, id, "Bo"), bring(ann, id, cys_name))
  Group { id, ann, bo, cy }
}

pub fn to_japan() -> Group { set_off("Japan", "USD", "JPY") }

// Has someone make an account, and join by the link that `host` gives them.
pub fn bring(host: TestClient, trip_id: Str, name: Str) -> TestClient {
  (guest, code) = (joined(name), host.send(Server.trips.one(trip_id)).invite_code)
  guest.send(Server.travelers.join(trip_id, code, name))
  guest
}

pub fn Group.trip(self) -> TripView { @ann.send(Server.trips.one(@id)) }

pub fn Group.priced(self) -> Ledger { ledger.price(@trip().book) }
pub fn Group.costs(self) -> List<Int> { @priced().receipts.map(receipt => receipt.cost) }

// What each traveler is owed.
pub fn Group.nets(self) -> List<Int> {
  trip = @trip()
  balances.of_book(trip.travelers.size, trip.book, @priced()).map(balance => balance.net())
}

pub fn Group.open(self, who: TestClient, screen: Str = "") -> BrowserTab {
  who.open_tab("/trips/{@id}{screen}")
}

pub fn february(day: Int) -> Date { Date.of(2027, 2, day) else panic("February has that day") }

// This waits, unless it's Ann's.
pub fn Group.record(self, who: TestClient, day: Int, cash: Str, cost: Str) -> EntryId {
  who.send(Server.exchanges.record(@id, ExchangeForm { date: february(day), cash, cost }))
}

pub fn Group.seen(self, id: EntryId) -> Seen<Exchange> {
  Seen.of(@trip().book.exchange(id) else panic("it's been recorded"))
}

pub fn Group.accept(self, id: EntryId) { @ann.send(Server.exchanges.accept(@id, id, @seen(id))) }

pub fn Group.turn_down(self, id: EntryId) {
  @ann.send(Server.exchanges.turn_down(@id, id, @seen(id)))
}

// Records an exchange, which Ann accepts if she has to.
pub fn Group.exchange(self, who: TestClient, day: Int, cash: Str, cost: Str) -> EntryId {
  id = @record(who, day, cash, cost)
  if @trip().book.waiting.has(id) { @accept(id) }
  id
}

const everyone: List<TravelerId> = [0, 1, 2]

pub fn bought(what: Str, day: Int, cash: Str) -> PurchaseForm {
  PurchaseForm { description: what, date: february(day), cash, sharers: everyone }
}

pub fn Group.buy(
  self,
  what: Str,
  day: Int,
  cash: Str,
  sharers: List<TravelerId> = everyone,
  category: Category = :food,
) -> EntryId {
  @ann.send(Server.purchases.record(@id, PurchaseForm {
    ..bought(what, day, cash),
    sharers,
    category,
  }))
}

// Ann and Bo share it.
pub fn Group.dine(self) -> EntryId { @buy("Dinner", 3, "6000", [0, 1]) }

pub fn Group.remove_purchase(self, id: EntryId) {
  @ann.send(Server.purchases.remove(@id, id, Seen.of(@trip().book.purchases[id])))
}

// Bo gets 125 yen to the dollar, Cy 150 and Ann 160. The train is $32 of Bo's. The dinner is his
// last $48 and $20 of Cy's, and the temple is $10 more of hers.
pub fn after_three_days() -> Group {
  japan = to_japan()
  _ = japan.exchange(japan.ann, 22, "16000", "100")
  _ = japan.exchange(japan.bo, 20, "10000", "80")
  _ = japan.exchange(japan.cy, 21, "24000", "160")
  _ = japan.buy("Dinner", 21, "9000")
  _ = japan.buy("Train", 20, "4000", [0, 1], :transport)
  _ = japan.buy("Temple", 22, "1500", [0], :sights)
  japan
}

// The purse has ¥19,000 that cost $153. Ann and Cy each owe $14, and Bo is owed $28.
pub fn at_the_end() -> Group {
  japan = to_japan()
  _ = japan.exchange(japan.bo, 1, "10000", "70")
  _ = japan.exchange(japan.cy, 2, "10000", "80")
  _ = japan.exchange(japan.ann, 3, "5000", "45")
  _ = japan.buy("Dinner", 3, "6000")
  japan
}

// All that's left then is changed back, for a loss of $30.
pub fn all_changed_back() -> ClosingForm {
  ClosingForm { date: february(5), changed_back: "19000", home_money: "123", sharers: everyone }
}

// Or Ann and Bo take some, Cy has the home money, and ¥1,000 is missing, for a loss of $27.
pub fn some_of_each() -> ClosingForm {
  ClosingForm {
    ..all_changed_back(),
    taken: ["7000", "1000"],
    changed_back: "10000",
    home_money: "60",
    keeper: 2,
  }
}

// Maximiliana takes Cy's part, and Christopher was added by name. The dinner cost $42.55, the taxi
// $8 and the riad $240.
pub fn in_morocco() -> Group {
  morocco = set_off("Morocco", "USD", "MAD", cys_name: "Maximiliana")
  morocco.ann.send(Server.travelers.add(morocco.id, "Christopher"))
  _ = morocco.exchange(morocco.bo, 1, "11500", "1150")
  _ = morocco.exchange(morocco.ann, 2, "1000", "102.50")
  _ = morocco.exchange(morocco.cy, 2, "2000", "201")
  _ = morocco.buy("Dinner", 3, "425.50", [0, 1])
  _ = morocco.buy("Taxi", 3, "80", [0, 1], :transport)
  _ = morocco.buy("Riad in Marrakech", 3, "2400", [0, 1, 2, 3], :lodging)
  morocco
}

pub fn Group.close(self, who: TestClient, details: ClosingForm) {
  who.send(Server.closings.close(@id, Seen.of(@trip().book.fingerprint()), details))
}

pub fn Group.reopen(self, who: TestClient) {
  who.send(Server.closings.reopen(@id, Seen.of(@trip().book.closing else panic("it's closed"))))
}

pub fn Group.count_as(self, who: TestClient, traveler: TravelerId, headcount: Headcount) {
  saved = who.send(Server.trips.one(@id)).book.headcounts.get(traveler)
  _ = who.send(Server.travelers.set_headcount(@id, traveler, Edit.of(saved, headcount)))
}

// A repayment's form sends the number of the first entry that it hasn't seen, so that the server
// can refuse a repeat. No scene has this many entries, so `repay` is never refused for that.
const past_every_entry = 1_000

pub fn repay(
  recorder: TestClient,
  trip_id: Str,
  payer: TravelerId,
  payee: TravelerId,
  day: Int,
  amount: Str,
) -> EntryId {
  details = RepaymentForm { payer, payee, date: february(day), amount }
  recorder.send(Server.repayments.record(trip_id, past_every_entry, details))
}

// Counts the columns from 1.
pub fn column(tab: BrowserTab, number: Int) -> List<Text> {
  tab.texts(css("tbody td:nth-child({number})"))
}
