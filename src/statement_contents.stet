// All that someone who has gone from a trip may see of it. Its lines have no ids, since the gaps
// between those would count the other entries.
import time { Date }
import ../share/balances { Balance }
import ../share/book { Book, Exchange, Headcount, Headcounts, Repayment, TravelerId }
import ../share/currencies { Currency }
import ../share/ledger { Ledger }
import ../share/sharing
import ./events { RemovedRepayment }
import ./saved_trip { Trip }

pub data ExchangeLine { exchange: Exchange, is_waiting: Bool, cash_spent: Int, cost_spent: Int }
pub data PurchaseLine { date: Date, description: Text, share: Int }

// `amount` is negative if they were the one who was paid.
pub data RepaymentLine { date: Date, other_side: Text, amount: Int }

// `by` is none if they removed it themselves.
pub data Removal { by: Text?, at: Moment }
pub data RemovedLine { repayment: RepaymentLine, removal: Removal }

// Their own cash in a closing. What it comes to at home is in their balance.
pub data ClosingLine { cash_left: Int, cash_taken: Int }

pub data Statement {
  key trip_id: Text,
  trip_name: Text,
  holder_name: Text,
  home: Currency,
  foreign: Currency,
  headcount: Headcount,
  balance: Balance,
  cash_left: Int,
  cost_left: Int,
  exchanges: List<ExchangeLine>,
  purchases: List<PurchaseLine>,
  repayments: List<RepaymentLine>,
  removed_repayments: List<RemovedLine>,  // These count in no balance.
  closing: ClosingLine?,                  // This is none while the purse is open.
}

pub fn of(trip_id: Str, trip: Trip, me: TravelerId, removed: [RemovedRepayment]) -> Statement {
  // Its lines add up to its balance.
  claim result.exchanges.sum(line => line.cost_spent) == result.balance.paid
  claim result.purchases.sum(line => line.share) == result.balance.share
  claim result.repayments.sum(line => line.amount) == result.balance.repaid

  // It has as many removed repayments as its reader was a side of.
  claim result.removed_repayments.size
    == removed.count(it => it.repayment.payer == me or it.repayment.payee == me)

  // That's the balance which the travelers' screens work out.
  claim result.balance
    == balances.of_book(trip.travelers.size, trip.book, ledger.price(trip.book))[me]

  priced = ledger.price_saved(trip.book)
  everyone = balances.of_book(trip.travelers.size, trip.book, priced)
  proof ledger.spent_is_drawn(trip.book, priced, me)
  in_purse = ledger.in_purse(trip.book, priced, me)
  closing = trip.book.closing.map(it => ClosingLine {
    cash_left: priced.holding(me).cash,
    cash_taken: it.taken_by(me),
  })

  Statement {
    trip_id,
    trip_name: trip.name,
    holder_name: trip.holder_name(),
    home: trip.home,
    foreign: trip.foreign,
    headcount: trip.book.headcounts.get(me),
    balance: everyone[me],
    cash_left: in_purse.cash,
    cost_left: in_purse.cost,
    exchanges: accepted_lines(priced, me) + waiting_lines(trip.book, me),
    purchases: purchase_lines(priced, trip.book.headcounts, me),
    repayments: repayment_lines(trip, me),
    removed_repayments: removed_lines(trip, me, removed),
    closing,
  }
}

fn accepted_lines(priced: Ledger, me: TravelerId) -> List<ExchangeLine> {
  claim result.sum(line => line.cost_spent) == ledger.cost_gone(priced.lots, me)

  priced.lots.filter(lot => lot.exchange.contributor == me).map(lot => ExchangeLine {
    exchange: lot.exchange,
    is_waiting: false,
    cash_spent: lot.spent,
    cost_spent: lot.cost_spent(),
  })
}

fn waiting_lines(entries: Book, me: TravelerId) -> List<ExchangeLine> {
  entries.waiting.values()
    .filter(exchange => exchange.contributor == me)
    .map(exchange => ExchangeLine { exchange, is_waiting: true, cash_spent: 0, cost_spent: 0 })
}

fn purchase_lines(priced: Ledger, headcounts: Headcounts, me: TravelerId) -> List<PurchaseLine> {
  claim result.sum(line => line.share)
    == priced.receipts.sum(it => sharing.charged_to(it, headcounts, me))

  priced.receipts.filter(receipt => receipt.purchase.sharers.has(me)).map(receipt => PurchaseLine {
    date: receipt.purchase.date,
    description: receipt.purchase.description,
    share: sharing.share_for(receipt, headcounts, me),
  })
}

fn repayment_lines(trip: Trip, me: TravelerId) -> List<RepaymentLine> {
  claim result.sum(line => line.amount)
    == trip.book.repayments.values().sum(it => balances.repaid_by(it, me))

  trip.book.repayments.values().filter_map(it => line_for(trip, me, it))
}

fn removed_lines(trip: Trip, me: TravelerId, removed: [RemovedRepayment]) -> List<RemovedLine> {
  removed.filter_map(it => RemovedLine {
    repayment: try line_for(trip, me, it.repayment),
    removal: Removal { by: if it.by == me { none } else { trip.travelers[it.by].name }, at: it.at },
  })
}

// Returns none if it's between other people.
fn line_for(trip: Trip, me: TravelerId, repayment: Repayment) -> RepaymentLine? {
  claim (result is none) == (repayment.payer != me and repayment.payee != me)

  Repayment { payer, payee, date, .. } = repayment
  if payer != me and payee != me { return none }
  other_side = trip.travelers[if payer == me { payee } else { payer }].name
  given = if payer == me { Int(repayment.amount) } else { 0 }
  got = if payee == me { Int(repayment.amount) } else { 0 }
  RepaymentLine { date, other_side, amount: given - got }
}
