// What each traveler owes or is owed at home, and how to settle it.
import ./book { Book, Repayment, TravelerId }
import ./ledger { Ledger, Receipt }
import ./purse { cost_drawn }

pub data Share { key traveler: TravelerId, cost: Int }

pub fn shares(receipt: Receipt) -> List<Share> {
  // Just those who were ticked pay, each within a cent of an equal part, and together they pay it
  // all.
  spec sharers = receipt.purchase.sharers
  claim result.map(share => share.traveler) == sharers
  claim every share in result { 0 <= share.cost - receipt.cost.floor_div(sharers.size) <= 1 }
  claim result.sum(share => share.cost) == receipt.cost
  claim every at, share in result { share.cost == share_at(receipt, at) }

  count = receipt.purchase.sharers.size
  (part, odd_cents) = (receipt.cost.floor_div(count), receipt.cost.floor_mod(count))

  // Starting from the purchase's number keeps the odd cents from always going to the same people.
  var found = List<Share>(), carry = receipt.id.floor_mod(count)
  for at, traveler in receipt.purchase.sharers {
    invariant 0 <= carry < count
    invariant found.sum(share => share.cost) * count + carry
      == receipt.cost * at + receipt.id.floor_mod(count)
    invariant found.sum(share => share.cost) == first_shares(receipt, at)
    invariant found.size == at and every i, share in found { share.cost == share_at(receipt, i) }

    carry += odd_cents
    extra = if carry >= count { 1 } else { 0 }
    carry -= extra * count
    found.push(Share { traveler, cost: part + extra })
    prove found.sum(share => share.cost) == first_shares(receipt, at + 1)
    prove part + extra == share_at(receipt, at)
  }

  found
}

// What the first few sharers pay between them.
spec fn first_shares(receipt: Receipt, few: Int) -> Int {
  count = receipt.purchase.sharers.size
  (receipt.cost * few + receipt.id.floor_mod(count)).floor_div(count)
}

spec fn share_at(receipt: Receipt, at: Int) -> Int {
  opaque

  first_shares(receipt, at + 1) - first_shares(receipt, at)
}

pub fn share_for(receipt: Receipt, traveler: TravelerId) -> Int {
  claim result == charged_to(receipt, traveler)

  var due = 0
  for at, share in shares(receipt) {
    invariant due == range_list(0, at)
      .sum(i => if receipt.purchase.sharers[i] == traveler { share_at(receipt, i) } else { 0 })

    if share.traveler == traveler { due += share.cost }
  }

  due
}

// This is nothing for someone who wasn't ticked.
pub spec fn charged_to(receipt: Receipt, traveler: Int) -> Int {
  sharers = receipt.purchase.sharers
  range_list(0, sharers.size)
    .sum(at => if sharers[at] == traveler { share_at(receipt, at) } else { 0 })
}

pub spec fn repaid_by(repayment: Repayment, traveler: Int) -> Int {
  given = if repayment.payer == traveler { repayment.amount } else { 0 }
  got = if repayment.payee == traveler { repayment.amount } else { 0 }
  given - got
}

// These are all in the home currency.
pub data Balance {
  paid: Int = 0,    // What their cash that's been spent cost them.
  share: Int = 0,   // Their part of the purchases.
  repaid: Int = 0,  // What they've paid back, less what they've been paid back.
}

// This is positive for someone who is owed money.
pub fn Balance.net(self) -> Int {
  claim result == net_of(self)

  @paid - @share + @repaid
}

spec fn net_of(balance: Balance) -> Int { balance.paid - balance.share + balance.repaid }

// Returns a balance for each traveler, by id.
pub fn of_travelers(count: Size, receipts: [Receipt], repayments: [Repayment]) -> List<Balance> {
  // What some owe is exactly what the others are owed.
  claim total(result) == 0

  // Each traveler is credited with their own cash and repayments, and charged their own shares.
  claim result.size == count
  claim every who, balance in result {
    balance.paid == receipts.sum(it => cost_drawn(it.draws, who))
      and balance.share == receipts.sum(it => charged_to(it, who))
      and balance.repaid == repayments.sum(it => repaid_by(it, who))
  }

  var all = List.filled(count, Balance {})
  for at, receipt in receipts {
    invariant all.size == count and every who, balance in all {
      balance.paid == receipts[..at].sum(it => cost_drawn(it.draws, who))
        and balance.share == receipts[..at].sum(it => charged_to(it, who))
        and balance.repaid == 0
    }

    add_receipt(edit all, receipt)
  }

  spec before = all
  for at, repayment in repayments {
    invariant all.size == count and every who, balance in all {
      balance.paid == before[who].paid
        and balance.share == before[who].share
        and balance.repaid == repayments[..at].sum(it => repaid_by(it, who))
    }

    all[repayment.payer].repaid += repayment.amount
    all[repayment.payee].repaid -= repayment.amount
  }

  all
}

fn add_receipt(edit all: List<Balance>, receipt: Receipt) {
  claim total(all) == total(old all)
  claim all.size == old all.size
  claim every who, was in old all {
    all[who].paid == was.paid + cost_drawn(receipt.draws, who)
      and all[who].share == was.share + charged_to(receipt, who)
      and all[who].repaid == was.repaid
  }

  for at, draw in receipt.draws {
    invariant total(all) == total(old all) + receipt.draws[..at].sum(it => it.cost)
    invariant all.size == old all.size and every who, was in old all {
      all[who].paid == was.paid + cost_drawn(receipt.draws[..at], who)
        and all[who].share == was.share
        and all[who].repaid == was.repaid
    }

    all[draw.contributor].paid += draw.cost
  }

  parts = shares(receipt)
  for at, share in parts {
    invariant total(all) == total(old all) + receipt.cost - parts[..at].sum(it => it.cost)
    invariant all.size == old all.size and every who, was in old all {
      all[who].paid == was.paid + cost_drawn(receipt.draws, who)
        and all[who].share
          == was.share + range_list(0, at)
            .sum(i => if receipt.purchase.sharers[i] == who { share_at(receipt, i) } else { 0 })
        and all[who].repaid == was.repaid
    }

    all[share.traveler].share += share.cost
  }
}

spec fn total(all: [Balance]) -> Int { all.sum(it => net_of(it)) }

pub data Transfer { payer: TravelerId, payee: TravelerId, amount: Int }

// Suggests repayments that would leave everyone even. Whoever owes most pays whoever is owed most,
// so each one settles at least one person.
pub fn settle(all: [Balance]) -> List<Transfer> {
  claim if total(all) == 0 {
    every who, balance in all { net_of(balance) + transferred_by(result, who) == 0 }
  }

  // Nobody is asked to pay unless they owe, or to pay someone who isn't owed.
  claim every it in result { it.amount > 0 and owes_to(all, it.payer, it.payee) }

  var nets = all.map(balance => balance.net()), transfers = List<Transfer>()
  loop {
    invariant nets.size == all.size and nets.sum() == total(all)
    invariant every who, balance in all {
      nets[who] == net_of(balance) + transferred_by(transfers, who)
        and min(net_of(balance), 0) <= nets[who] <= max(net_of(balance), 0)
    }

    invariant every it in transfers { it.amount > 0 and owes_to(all, it.payer, it.payee) }

    (lowest, highest) = (nets.min() else 0, nets.max() else 0)
    amount = min(-lowest, highest)
    if amount <= 0 { return transfers }
    (some(payer), some(payee)) =
      (nets.find(lowest), nets.find(highest)) else panic("both are listed")
    nets[payer] += amount
    nets[payee] -= amount
    transfers.push(Transfer { payer, payee, amount })
  }
}

spec fn transferred_by(transfers: [Transfer], traveler: Int) -> Int {
  transfers.sum(it => if it.payer == traveler { it.amount } else { 0 })
    - transfers.sum(it => if it.payee == traveler { it.amount } else { 0 })
}

spec fn owes_to(all: [Balance], payer: TravelerId, payee: TravelerId) -> Bool {
  max(payer, payee) < all.size and net_of(all[payer]) < 0 < net_of(all[payee])
}
