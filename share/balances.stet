// Adds up what each traveler owes or is owed at home.
import ./book { Book, Headcounts, Repayment }
import ./closing_parts { ClosingPart, is_part_in, parts_total, unaccounted }
import ./leftovers { Reckoning }
import ./ledger { Ledger, Receipt }
import ./purse { cost_drawn }
import ./sharing { charged_to, share_at, shares }

pub spec fn repaid_by(repayment: Repayment, traveler: Int) -> Int {
  given = if repayment.payer == traveler { repayment.amount } else { 0 }
  got = if repayment.payee == traveler { repayment.amount } else { 0 }
  given - got
}

// These are all in the home currency.
pub data Balance {
  paid: Int = 0,    // What their cash that's been spent cost them.
  share: Int = 0,   // Their part of the purchases.
  repaid: Int = 0,  // What they've paid back, less what they've been paid back.
  closing: ClosingPart = ClosingPart {},
}

// This is positive for someone who is owed money.
pub fn Balance.net(self) -> Int {
  claim result == net_of(self)

  @paid - @share + @repaid + @closing.net()
}

pub spec fn net_of(balance: Balance) -> Int {
  ClosingPart { left, taken, home_money, loss } = balance.closing
  balance.paid - balance.share + balance.repaid + left - taken - home_money - loss
}

// Returns a balance for each traveler, by id. `priced` is what `ledger.price` gives for the book.
pub fn of_book(count: Size, entries: Book, priced: Ledger) -> List<Balance> {
  // What some owe is exactly what the others are owed.
  claim total(result) == 0 and result.size == count

  // A closing changes nothing but its own part of a balance.
  claim every who, balance in result {
    balance.paid == priced.receipts.sum(it => cost_drawn(it.draws, who))
      and balance.share == priced.receipts.sum(it => charged_to(it, entries.headcounts, who))
      and balance.repaid == entries.repayments.values().sum(it => repaid_by(it, who))
  }

  claim every who, balance in result {
    if leftovers.of_book(entries, priced) is some(it) {
      is_part_in(it, priced, entries.headcounts, who, balance.closing)
    } else {
      balance.closing == ClosingPart {}
    }
  }

  all = of_travelers(count, priced.receipts, entries.repayments.values(), entries.headcounts)
  reckoning = leftovers.of_book(entries, priced) else return all
  after_closing(all, priced, reckoning, entries.headcounts)
}

// Gives what the balances become if the purse is closed like this.
pub fn after_closing(
  take all: List<Balance>,
  priced: Ledger,
  reckoning: Reckoning,
  headcounts: Headcounts,
) -> List<Balance> {
  claim result.size == old all.size
  claim every who, balance in result {
    balance == Balance { ..(old all)[who], closing: balance.closing }
      and is_part_in(reckoning, priced, headcounts, who, balance.closing)
  }

  claim if (old all).all(it => it.closing == ClosingPart {}) {
    total(result) == total(old all) + unaccounted(reckoning, priced)
  }

  parts = closing_parts.of(all.size, priced, reckoning, headcounts)
  for who, part in parts {
    invariant all.size == parts.size
    invariant every id, was in old all {
      all[id] == if id < who { Balance { ..was, closing: parts[id] } } else { was }
    }

    invariant if (old all).all(it => it.closing == ClosingPart {}) {
      total(all) == total(old all) + parts_total(parts[..who])
    }

    all[who].closing = part
  }

  all
}

// Gives what just these entries do to each traveler's balance, by id.
pub fn of_travelers(
  count: Size,
  receipts: [Receipt],
  repayments: [Repayment],
  headcounts: Headcounts,
) -> List<Balance> {
  // What some owe is exactly what the others are owed.
  claim total(result) == 0

  // Each traveler is credited with their own cash and repayments, and charged their own shares.
  claim result.size == count
  claim every who, balance in result {
    balance.paid == receipts.sum(it => cost_drawn(it.draws, who))
      and balance.share == receipts.sum(it => charged_to(it, headcounts, who))
      and balance.repaid == repayments.sum(it => repaid_by(it, who))
  }

  var all = List.filled(count, Balance {})
  for at, receipt in receipts {
    invariant all.size == count and every who, balance in all {
      balance.paid == receipts[..at].sum(it => cost_drawn(it.draws, who))
        and balance.share == receipts[..at].sum(it => charged_to(it, headcounts, who))
        and balance.repaid == 0
    }

    add_receipt(edit all, receipt, headcounts)
  }

  spec before = all
  for at, repayment in repayments {
    invariant all.size == count and every who, balance in all {
      balance.paid == before[who].paid
        and balance.share == before[who].share
        and balance.repaid == repayments[..at].sum(it => repaid_by(it, who))
    }

    all[repayment.payer].repaid += repayment.amount
    all[repayment.payee].repaid -= repayment.amount
  }

  all
}

fn add_receipt(edit all: List<Balance>, receipt: Receipt, headcounts: Headcounts) {
  claim total(all) == total(old all)
  claim all.size == old all.size
  claim every who, was in old all {
    all[who].paid == was.paid + cost_drawn(receipt.draws, who)
      and all[who].share == was.share + charged_to(receipt, headcounts, who)
      and all[who].repaid == was.repaid
  }

  for at, draw in receipt.draws {
    invariant total(all) == total(old all) + receipt.draws[..at].sum(it => it.cost)
    invariant all.size == old all.size and every who, was in old all {
      all[who].paid == was.paid + cost_drawn(receipt.draws[..at], who)
        and all[who].share == was.share
        and all[who].repaid == was.repaid
    }

    all[draw.contributor].paid += draw.cost
  }

  parts = shares(receipt, headcounts)
  for at, share in parts {
    invariant total(all) == total(old all) + receipt.cost - parts[..at].sum(it => it.cost)
    invariant all.size == old all.size and every who, was in old all {
      all[who].paid == was.paid + cost_drawn(receipt.draws, who)
        and all[who].share
          == was.share + range_list(0, at).sum(i => if receipt.purchase.sharers[i] == who {
            share_at(receipt, headcounts, i)
          } else {
            0
          })
        and all[who].repaid == was.repaid
    }

    all[share.traveler].share += share.cost
  }
}

pub spec fn total(all: [Balance]) -> Int { all.sum(it => net_of(it)) }
