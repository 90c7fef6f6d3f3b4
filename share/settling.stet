// Who should pay whom, to settle up.
import ./balances { Balance, net_of, total }
import ./book { TravelerId }

pub data Transfer { payer: TravelerId, payee: TravelerId, amount: Int }

// Suggests repayments that would leave everyone even. Whoever owes most pays whoever is owed most,
// so each one settles at least one person.
pub fn settle(all: [Balance]) -> List<Transfer> {
  claim if total(all) == 0 {
    every who, balance in all { net_of(balance) + transferred_by(result, who) == 0 }
  }

  // Nobody is asked to pay unless they owe, or to pay someone who isn't owed.
  claim every it in result { it.amount > 0 and owes_to(all, it.payer, it.payee) }

  var nets = all.map(balance => balance.net()), transfers = List<Transfer>()
  loop {
    invariant nets.size == all.size and nets.sum() == total(all)
    invariant every who, balance in all {
      nets[who] == net_of(balance) + transferred_by(transfers, who)
        and min(net_of(balance), 0) <= nets[who] <= max(net_of(balance), 0)
    }

    invariant every it in transfers { it.amount > 0 and owes_to(all, it.payer, it.payee) }

    (lowest, highest) = (nets.min() else 0, nets.max() else 0)
    amount = min(-lowest, highest)
    if amount <= 0 { return transfers }
    (some(payer), some(payee)) =
      (nets.find(lowest), nets.find(highest)) else panic("both are listed")
    nets[payer] += amount
    nets[payee] -= amount
    transfers.push(Transfer { payer, payee, amount })
  }
}

spec fn transferred_by(transfers: [Transfer], traveler: Int) -> Int {
  transfers.sum(it => if it.payer == traveler { it.amount } else { 0 })
    - transfers.sum(it => if it.payee == traveler { it.amount } else { 0 })
}

spec fn owes_to(all: [Balance], payer: TravelerId, payee: TravelerId) -> Bool {
  max(payer, payee) < all.size and net_of(all[payer]) < 0 < net_of(all[payee])
}
