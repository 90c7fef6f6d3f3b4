import ./balances { of_travelers }
import ./book { Headcounts, Repayment }
import ./ledger { Entry, covered_book_of }
import ./purse { march }

test "the suggested repayments leave everyone even" (entries: List<Entry>) {
  receipts = ledger.price(covered_book_of(entries)).receipts
  before = of_travelers(4, receipts, [], Headcounts {})
  transfers = settle(before)
  expect transfers.size <= 3
  expect transfers.all(it => before[it.payer].net() < 0 < before[it.payee].net())

  repayments = transfers.map(it => Repayment {
    payer: it.payer,
    payee: it.payee,
    date: march(9),
    amount: it.amount,
  })

  expect of_travelers(4, receipts, repayments, Headcounts {}).all(balance => balance.net() == 0)
}
