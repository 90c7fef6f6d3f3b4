// What each traveler owes or is owed at home, and how to settle it.
import ./book { Book, Closing, Headcounts, Repayment, TravelerId }
import ./leftovers { Reckoning }
import ./ledger { Ledger, Receipt }
import ./purse { cash_held, cost_drawn, cost_held }
import ./sharing { charged_to, loss_shares, share_at, shares }

pub spec fn repaid_by(repayment: Repayment, traveler: Int) -> Int {
  given = if repayment.payer == traveler { repayment.amount } else { 0 }
  got = if repayment.payee == traveler { repayment.amount } else { 0 }
  given - got
}

// These are all in the home currency.
pub data Balance {
  paid: Int = 0,    // What their cash that's been spent cost them.
  share: Int = 0,   // Their part of the purchases.
  repaid: Int = 0,  // What they've paid back, less what they've been paid back.
  closing: ClosingPart = ClosingPart {},
}

// One traveler's part in a closing. It's all zero while the purse is open.
pub data ClosingPart {
  left: Int = 0,        // What their cash that was left cost them.
  taken: Int = 0,       // What the cash that they took cost.
  home_money: Int = 0,  // What the cash that was changed back fetched, if they have that.
  loss: Int = 0,        // Their part of the loss, which is negative for a gain.
}

pub fn ClosingPart.charged(self) -> Int { @taken + @home_money + @loss }
pub fn ClosingPart.net(self) -> Int { @left - @charged() }

// This is positive for someone who is owed money.
pub fn Balance.net(self) -> Int {
  claim result == net_of(self)

  @paid - @share + @repaid + @closing.net()
}

spec fn net_of(balance: Balance) -> Int {
  ClosingPart { left, taken, home_money, loss } = balance.closing
  balance.paid - balance.share + balance.repaid + left - taken - home_money - loss
}

// Returns a balance for each traveler, by id. `priced` is what `ledger.price` gives for the book.
pub fn of_book(count: Size, entries: Book, priced: Ledger) -> List<Balance> {
  // What some owe is exactly what the others are owed.
  claim total(result) == 0 and result.size == count

  // A closing changes nothing but its own part of a balance.
  claim every who, balance in result {
    balance.paid == priced.receipts.sum(it => cost_drawn(it.draws, who))
      and balance.share == priced.receipts.sum(it => charged_to(it, entries.headcounts, who))
      and balance.repaid == entries.repayments.values().sum(it => repaid_by(it, who))
  }

  claim every who, balance in result {
    if leftovers.of_book(entries, priced) is some(it) {
      is_part_in(it, priced, entries.headcounts, who, balance.closing)
    } else {
      balance.closing == ClosingPart {}
    }
  }

  all = of_travelers(count, priced.receipts, entries.repayments.values(), entries.headcounts)
  reckoning = leftovers.of_book(entries, priced) else return all
  after_closing(all, priced, reckoning, entries.headcounts)
}

// Gives what the balances become if the purse is closed like this.
pub fn after_closing(
  take all: List<Balance>,
  priced: Ledger,
  reckoning: Reckoning,
  headcounts: Headcounts,
) -> List<Balance> {
  claim result.size == old all.size
  claim every who, balance in result {
    balance == Balance { ..(old all)[who], closing: balance.closing }
      and is_part_in(reckoning, priced, headcounts, who, balance.closing)
  }

  claim if (old all).all(it => it.closing == ClosingPart {}) {
    total(result) == total(old all) + unaccounted(reckoning, priced)
  }

  parts = closing_parts(all.size, priced, reckoning, headcounts)
  for who, part in parts {
    invariant all.size == parts.size
    invariant every id, was in old all {
      all[id] == if id < who { Balance { ..was, closing: parts[id] } } else { was }
    }

    invariant if (old all).all(it => it.closing == ClosingPart {}) {
      total(all) == total(old all) + parts_total(parts[..who])
    }

    all[who].closing = part
  }

  all
}

// Returns a part for each traveler, by id.
pub fn closing_parts(
  count: Size,
  priced: Ledger,
  reckoning: Reckoning,
  headcounts: Headcounts,
) -> List<ClosingPart> {
  claim result.size == count and parts_total(result) == unaccounted(reckoning, priced)
  claim every who, part in result { is_part_in(reckoning, priced, headcounts, who, part) }

  var parts = List.filled(count, ClosingPart {})
  for at, lot in priced.lots {
    invariant parts_total(parts) == priced.lots[..at].sum(it => it.cost_left())
    invariant parts.size == count and every who, part in parts {
      part == ClosingPart { left: part.left } and part.left == cost_held(priced.lots[..at], who)
    }

    parts[lot.exchange.contributor].left += lot.cost_left()
  }

  spec credited = parts
  for at, cost in reckoning.cost_taken {
    invariant parts_total(parts) == priced.cost_left() - reckoning.cost_taken[..at].sum()
    invariant parts.size == count and every who, part in parts {
      part == ClosingPart {
        ..credited[who],
        taken: if who < at { reckoning.cost_taken[who] } else { 0 },
      }
    }

    parts[at].taken = cost
  }

  parts[reckoning.closing.keeper].home_money = reckoning.closing.home_money

  spec charged = parts
  losses = loss_shares(reckoning, headcounts)
  for at, share in losses {
    invariant parts_total(parts) == parts_total(charged) - losses[..at].sum(it => it.cost)
    invariant parts.size == count and every who, part in parts {
      part == ClosingPart { ..charged[who], loss: part.loss }
        and part.loss == losses[..at].sum(it => if it.traveler == who { it.cost } else { 0 })
    }

    parts[share.traveler].loss += share.cost
  }

  parts
}

// They're credited with their own cash, and charged with just what the closing gives them.
spec fn is_part_in(
  reckoning: Reckoning,
  priced: Ledger,
  headcounts: Headcounts,
  who: Int,
  part: ClosingPart,
) -> Bool {
  part.left == cost_held(priced.lots, who)
    and part.taken == (reckoning.cost_taken.get(who) else 0)
    and part.home_money
      == (if who == reckoning.closing.keeper { reckoning.closing.home_money } else { 0 })
    and part.loss
      == loss_shares(reckoning, headcounts).sum(it => if it.traveler == who { it.cost } else { 0 })
}

spec fn parts_total(parts: [ClosingPart]) -> Int {
  parts.sum(it => it.left - it.taken - it.home_money - it.loss)
}

// `leftovers.price` claims that this is nothing.
spec fn unaccounted(reckoning: Reckoning, priced: Ledger) -> Int {
  priced.cost_left() - reckoning.cost_taken.sum() - reckoning.closing.home_money - reckoning.loss
}

// If everyone takes back just their own cash, the closing changes nobody's balance.
pub proof fn own_cash_changes_nothing(
  closing: Closing,
  priced: Ledger,
  headcounts: Headcounts,
  who: TravelerId,
  part: ClosingPart,
) {
  require every lot in priced.lots { lot.exchange.contributor < closing.taken.size }
  require every owner, cash in closing.taken { cash == cash_held(priced.lots, owner) }
  claim if leftovers.price(closing, priced) returns reckoning {
    if is_part_in(reckoning, priced, headcounts, who, part) {
      part.left == part.taken and part.home_money == 0 and part.loss == 0
    }
  }

  ledger.holdings_add_up(priced, closing.taken.size)
  prove identical(
    closing.taken,
    range_list(0, closing.taken.size).map(owner => cash_held(priced.lots, owner)),
  )
  prove closing.taken.sum()
    == range_list(0, closing.taken.size).sum(owner => cash_held(priced.lots, owner))
}

// Gives what just these entries do to each traveler's balance, by id.
pub fn of_travelers(
  count: Size,
  receipts: [Receipt],
  repayments: [Repayment],
  headcounts: Headcounts,
) -> List<Balance> {
  // What some owe is exactly what the others are owed.
  claim total(result) == 0

  // Each traveler is credited with their own cash and repayments, and charged their own shares.
  claim result.size == count
  claim every who, balance in result {
    balance.paid == receipts.sum(it => cost_drawn(it.draws, who))
      and balance.share == receipts.sum(it => charged_to(it, headcounts, who))
      and balance.repaid == repayments.sum(it => repaid_by(it, who))
  }

  var all = List.filled(count, Balance {})
  for at, receipt in receipts {
    invariant all.size == count and every who, balance in all {
      balance.paid == receipts[..at].sum(it => cost_drawn(it.draws, who))
        and balance.share == receipts[..at].sum(it => charged_to(it, headcounts, who))
        and balance.repaid == 0
    }

    add_receipt(edit all, receipt, headcounts)
  }

  spec before = all
  for at, repayment in repayments {
    invariant all.size == count and every who, balance in all {
      balance.paid == before[who].paid
        and balance.share == before[who].share
        and balance.repaid == repayments[..at].sum(it => repaid_by(it, who))
    }

    all[repayment.payer].repaid += repayment.amount
    all[repayment.payee].repaid -= repayment.amount
  }

  all
}

fn add_receipt(edit all: List<Balance>, receipt: Receipt, headcounts: Headcounts) {
  claim total(all) == total(old all)
  claim all.size == old all.size
  claim every who, was in old all {
    all[who].paid == was.paid + cost_drawn(receipt.draws, who)
      and all[who].share == was.share + charged_to(receipt, headcounts, who)
      and all[who].repaid == was.repaid
  }

  for at, draw in receipt.draws {
    invariant total(all) == total(old all) + receipt.draws[..at].sum(it => it.cost)
    invariant all.size == old all.size and every who, was in old all {
      all[who].paid == was.paid + cost_drawn(receipt.draws[..at], who)
        and all[who].share == was.share
        and all[who].repaid == was.repaid
    }

    all[draw.contributor].paid += draw.cost
  }

  parts = shares(receipt, headcounts)
  for at, share in parts {
    invariant total(all) == total(old all) + receipt.cost - parts[..at].sum(it => it.cost)
    invariant all.size == old all.size and every who, was in old all {
      all[who].paid == was.paid + cost_drawn(receipt.draws, who)
        and all[who].share
          == was.share + range_list(0, at).sum(i => if receipt.purchase.sharers[i] == who {
            share_at(receipt, headcounts, i)
          } else {
            0
          })
        and all[who].repaid == was.repaid
    }

    all[share.traveler].share += share.cost
  }
}

spec fn total(all: [Balance]) -> Int { all.sum(it => net_of(it)) }

pub data Transfer { payer: TravelerId, payee: TravelerId, amount: Int }

// Suggests repayments that would leave everyone even. Whoever owes most pays whoever is owed most,
// so each one settles at least one person.
pub fn settle(all: [Balance]) -> List<Transfer> {
  claim if total(all) == 0 {
    every who, balance in all { net_of(balance) + transferred_by(result, who) == 0 }
  }

  // Nobody is asked to pay unless they owe, or to pay someone who isn't owed.
  claim every it in result { it.amount > 0 and owes_to(all, it.payer, it.payee) }

  var nets = all.map(balance => balance.net()), transfers = List<Transfer>()
  loop {
    invariant nets.size == all.size and nets.sum() == total(all)
    invariant every who, balance in all {
      nets[who] == net_of(balance) + transferred_by(transfers, who)
        and min(net_of(balance), 0) <= nets[who] <= max(net_of(balance), 0)
    }

    invariant every it in transfers { it.amount > 0 and owes_to(all, it.payer, it.payee) }

    (lowest, highest) = (nets.min() else 0, nets.max() else 0)
    amount = min(-lowest, highest)
    if amount <= 0 { return transfers }
    (some(payer), some(payee)) =
      (nets.find(lowest), nets.find(highest)) else panic("both are listed")
    nets[payer] += amount
    nets[payee] -= amount
    transfers.push(Transfer { payer, payee, amount })
  }
}

spec fn transferred_by(transfers: [Transfer], traveler: Int) -> Int {
  transfers.sum(it => if it.payer == traveler { it.amount } else { 0 })
    - transfers.sum(it => if it.payee == traveler { it.amount } else { 0 })
}

spec fn owes_to(all: [Balance], payer: TravelerId, payee: TravelerId) -> Bool {
  max(payer, payee) < all.size and net_of(all[payer]) < 0 < net_of(all[payee])
}
