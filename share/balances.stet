// What each traveler owes or is owed at home, and how to settle it.
import ./book { Book, Repayment, TravelerId }
import ./ledger { Ledger, Receipt }

pub data Share { key traveler: TravelerId, cost: Int }

pub fn shares(receipt: Receipt) -> List<Share> {
  // Just those who were ticked pay, each within a cent of an equal part, and together they pay it
  // all.
  spec sharers = receipt.purchase.sharers
  claim result.map(share => share.traveler) == sharers
  claim every share in result { 0 <= share.cost - receipt.cost.floor_div(sharers.size) <= 1 }
  claim result.sum(share => share.cost) == receipt.cost

  count = receipt.purchase.sharers.size
  (part, odd_cents) = (receipt.cost.floor_div(count), receipt.cost.floor_mod(count))

  // Starting from the purchase's number keeps the odd cents from always going to the same people.
  var found = List<Share>(), carry = receipt.id.floor_mod(count)
  for at, traveler in receipt.purchase.sharers {
    invariant 0 <= carry < count
    invariant found.sum(share => share.cost) * count + carry
      == receipt.cost * at + receipt.id.floor_mod(count)

    carry += odd_cents
    extra = if carry >= count { 1 } else { 0 }
    carry -= extra * count
    found.push(Share { traveler, cost: part + extra })
  }

  found
}

// These are all in the home currency.
pub data Balance {
  paid: Int = 0,    // What their cash that's been spent cost them.
  share: Int = 0,   // Their part of the purchases.
  repaid: Int = 0,  // What they've paid back, less what they've been paid back.
}

// This is positive for someone who is owed money.
pub fn Balance.net(self) -> Int { @paid - @share + @repaid }

// Returns a balance for each traveler, by id.
pub fn of_travelers(count: Size, receipts: [Receipt], repayments: [Repayment]) -> List<Balance> {
  // What some owe is exactly what the others are owed.
  claim total(result) == 0

  var all = List.filled(count, Balance {})
  for receipt in receipts { add_receipt(edit all, receipt) }
  for repayment in repayments {
    all[repayment.payer].repaid += repayment.amount
    all[repayment.payee].repaid -= repayment.amount
  }

  all
}

fn add_receipt(edit all: List<Balance>, receipt: Receipt) {
  claim total(all) == total(old all)

  for at, draw in receipt.draws {
    invariant total(all) == total(old all) + receipt.draws[..at].sum(it => it.cost)

    all[draw.contributor].paid += draw.cost
  }

  parts = shares(receipt)
  for at, share in parts {
    invariant total(all) == total(old all) + receipt.cost - parts[..at].sum(it => it.cost)

    all[share.traveler].share += share.cost
  }
}

spec fn total(all: [Balance]) -> Int { all.sum(it => it.paid - it.share + it.repaid) }

pub data Transfer { payer: TravelerId, payee: TravelerId, amount: Int }

// Suggests repayments that would leave everyone even. Whoever owes most pays whoever is owed most,
// so each one settles at least one person.
pub fn settle(all: [Balance]) -> List<Transfer> {
  var nets = all.map(balance => balance.net()), transfers = List<Transfer>()
  loop {
    (lowest, highest) = (nets.min() else 0, nets.max() else 0)
    amount = min(-lowest, highest)
    if amount <= 0 { return transfers }
    (some(payer), some(payee)) =
      (nets.find(lowest), nets.find(highest)) else panic("both are listed")
    nets[payer] += amount
    nets[payee] -= amount
    transfers.push(Transfer { payer, payee, amount })
  }
}
