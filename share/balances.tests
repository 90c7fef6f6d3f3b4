import ./ledger { Entry, book_of, covered_book_of }
import ./purse { march }

test "someone is owed for their cash that's been spent, and not for what's still in the purse" {
  receipts = ledger.price(book_of([:exchange(1, 1, 40, 20), :purchase(1, 1, 12)])).receipts
  expect of_travelers(3, receipts, []).map(it => it.net()) == [-21, 21, 0]

  repayment = Repayment { payer: 0, payee: 1, date: march(9), amount: 20 }
  expect of_travelers(3, receipts, [repayment]).map(it => it.net()) == [-1, 1, 0]
}

test "the odd cent goes to each sharer in turn" {
  tea = Entry.purchase(2, 1, 1)
  receipts = ledger.price(book_of([:exchange(0, 1, 3, 3), tea, tea, tea])).receipts
  expect receipts.all(receipt => receipt.cost == 7)
  expect of_travelers(3, receipts, []).map(it => it.share) == [7, 7, 7]
}

test "the suggested repayments leave everyone even" (entries: List<Entry>) {
  receipts = ledger.price(covered_book_of(entries)).receipts
  before = of_travelers(4, receipts, [])
  transfers = settle(before)
  expect transfers.size <= 3
  expect transfers.all(it => before[it.payer].net() < 0 < before[it.payee].net())

  repayments = transfers.map(it => Repayment {
    payer: it.payer,
    payee: it.payee,
    date: march(9),
    amount: it.amount,
  })

  expect of_travelers(4, receipts, repayments).all(balance => balance.net() == 0)
}

test "all that someone put in is either credited to them or still theirs" (entries: List<Entry>) {
  made = covered_book_of(entries)
  priced = ledger.price(made)
  for who, balance in of_travelers(4, priced.receipts, []) {
    put_in = made.exchanges.values().filter(it => it.contributor == who).sum(it => it.cost)
    left = priced.lots.filter(lot => lot.exchange.contributor == who).sum(lot => lot.cost_left())
    expect put_in == balance.paid + left and priced.holding(who).cost == left
  }
}
