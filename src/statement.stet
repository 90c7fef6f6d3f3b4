// All that someone who has gone from a trip may see of it. Its lines have no ids, since the gaps
// between those would count the other entries.
import time { Date }
import ../share/balances { Balance }
import ../share/book { Book, Exchange, Headcount, Headcounts, TravelerId }
import ../share/currencies { Currency }
import ../share/ledger { Ledger }
import ./saved_trip { Trip }

pub data ExchangeLine { exchange: Exchange, is_waiting: Bool, cash_spent: Int, cost_spent: Int }
pub data PurchaseLine { date: Date, description: Text, share: Int }

// `amount` is negative if they were the one who was paid.
pub data RepaymentLine { date: Date, other_side: Text, amount: Int }

// Their own cash in a closing. What it comes to at home is in their balance.
pub data ClosingLine { cash_left: Int, cash_taken: Int }

pub data Statement {
  key trip_id: Text,
  trip_name: Text,
  holder_name: Text,
  home: Currency,
  foreign: Currency,
  headcount: Headcount,
  balance: Balance,
  cash_left: Int,
  cost_left: Int,
  exchanges: List<ExchangeLine>,
  purchases: List<PurchaseLine>,
  repayments: List<RepaymentLine>,
  closing: ClosingLine?,  // This is none while the purse is open.
}

pub fn of(trip_id: Str, trip: Trip, me: TravelerId) -> Statement {
  // Its lines add up to its balance.
  claim result.exchanges.sum(line => line.cost_spent) == result.balance.paid
  claim result.purchases.sum(line => line.share) == result.balance.share
  claim result.repayments.sum(line => line.amount) == result.balance.repaid

  // That's the balance which the travelers' screens work out.
  claim result.balance
    == balances.of_book(trip.travelers.size, trip.book, ledger.price(trip.book))[me]

  priced = ledger.price(trip.book) catch _ { panic("the rules keep every purchase covered") }
  everyone = balances.of_book(trip.travelers.size, trip.book, priced)
  proof ledger.spent_is_drawn(trip.book, priced, me)
  holding = priced.holding(me)
  closing = trip.book.closing.map(it => ClosingLine {
    cash_left: holding.cash,
    cash_taken: it.taken_by(me),
  })

  Statement {
    trip_id,
    trip_name: trip.name,
    holder_name: trip.holder_name(),
    home: trip.home,
    foreign: trip.foreign,
    headcount: trip.book.headcounts.get(me),
    balance: everyone[me],
    cash_left: if closing is none { holding.cash } else { 0 },
    cost_left: if closing is none { holding.cost } else { 0 },
    exchanges: accepted_lines(priced, me) + waiting_lines(trip.book, me),
    purchases: purchase_lines(priced, trip.book.headcounts, me),
    repayments: repayment_lines(trip, me),
    closing,
  }
}

fn accepted_lines(priced: Ledger, me: TravelerId) -> List<ExchangeLine> {
  claim result.sum(line => line.cost_spent) == ledger.cost_gone(priced.lots, me)

  priced.lots.filter(lot => lot.exchange.contributor == me).map(lot => ExchangeLine {
    exchange: lot.exchange,
    is_waiting: false,
    cash_spent: lot.spent,
    cost_spent: lot.cost_spent(),
  })
}

fn waiting_lines(entries: Book, me: TravelerId) -> List<ExchangeLine> {
  entries.waiting.values()
    .filter(exchange => exchange.contributor == me)
    .map(exchange => ExchangeLine { exchange, is_waiting: true, cash_spent: 0, cost_spent: 0 })
}

fn purchase_lines(priced: Ledger, headcounts: Headcounts, me: TravelerId) -> List<PurchaseLine> {
  claim result.sum(line => line.share)
    == priced.receipts.sum(it => balances.charged_to(it, headcounts, me))

  priced.receipts.filter(receipt => receipt.purchase.sharers.has(me)).map(receipt => PurchaseLine {
    date: receipt.purchase.date,
    description: receipt.purchase.description,
    share: balances.share_for(receipt, headcounts, me),
  })
}

fn repayment_lines(trip: Trip, me: TravelerId) -> List<RepaymentLine> {
  claim result.sum(line => line.amount)
    == trip.book.repayments.values().sum(it => balances.repaid_by(it, me))

  var lines = List<RepaymentLine>()
  all = trip.book.repayments.values()
  for at, it in all {
    invariant lines.sum(line => line.amount) == all[..at].sum(done => balances.repaid_by(done, me))

    if it.payer == me {
      lines.push(RepaymentLine {
        date: it.date,
        other_side: trip.travelers[it.payee].name,
        amount: it.amount,
      })
    }

    if it.payee == me {
      lines.push(RepaymentLine {
        date: it.date,
        other_side: trip.travelers[it.payer].name,
        amount: -it.amount,
      })
    }
  }

  lines
}
