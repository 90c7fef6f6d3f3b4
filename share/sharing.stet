// Splits a cost among those who share it, by their headcounts.
import ./book { Headcounts, Sharers, TravelerId }
import ./ledger { Receipt }
import ./leftovers { Reckoning }

part proofs/sharing

pub data Share { key traveler: TravelerId, cost: Int }

pub fn shares(receipt: Receipt, headcounts: Headcounts) -> List<Share> {
  // Just those who were ticked pay, each their own part, and together they pay it all.
  spec sharers = receipt.purchase.sharers
  claim result.map(share => share.traveler) == sharers
  claim every share in result { is_fair(share, receipt.cost, sharers, headcounts) }
  claim result.sum(share => share.cost) == receipt.cost
  claim every at, share in result { share.cost == share_at(receipt, headcounts, at) }

  // The odd cents go by the purchase's number. That often moves them on, but other entries use up
  // numbers too, so the same people may pay them many times running.
  split(receipt.cost, receipt.purchase.sharers, headcounts, receipt.id)
}

// These are negative for a gain. The odd cents depend on nothing but the closing and the
// headcounts, so they fall as they did when the holder saw the figures.
pub fn loss_shares(reckoning: Reckoning, headcounts: Headcounts) -> List<Share> {
  spec sharers = reckoning.closing.sharers
  claim result.map(share => share.traveler) == sharers
  claim every share in result { is_fair(share, reckoning.loss, sharers, headcounts) }
  claim result.sum(share => share.cost) == reckoning.loss
  claim every at, share in result {
    share.cost == part_at(reckoning.loss, sharers, headcounts, 0, at)
  }

  split(reckoning.loss, reckoning.closing.sharers, headcounts, 0)
}

// It's less than a cent from its exact part of the whole, so it's that rounded up or down.
spec fn is_fair(share: Share, whole: Int, sharers: Sharers, headcounts: Headcounts) -> Bool {
  people = sharers.sum(it => headcounts.get(it))
  -people < share.cost * people - whole * headcounts.get(share.traveler) < people
}

// `turn` decides who gets the odd cents.
fn split(cost: Int, sharers: Sharers, headcounts: Headcounts, turn: Int) -> List<Share> {
  claim result.map(share => share.traveler) == sharers
  claim every share in result { is_fair(share, cost, sharers, headcounts) }
  claim result.sum(share => share.cost) == cost
  claim every at, share in result { share.cost == part_at(cost, sharers, headcounts, turn, at) }

  people = headcounts.total(sharers)
  var found = List<Share>(), carry = turn.floor_mod(people)
  for at, traveler in sharers {
    invariant 0 <= carry < people
    invariant found.sum(share => share.cost) * people + carry
      == cost * sharers[..at].sum(it => headcounts.get(it)) + turn.floor_mod(people)
    invariant found.sum(share => share.cost) == first_parts(cost, sharers, headcounts, turn, at)
    invariant found.size == at
      and every i, share in found { share.cost == part_at(cost, sharers, headcounts, turn, i) }

    due = cost * headcounts.get(traveler) + carry
    part = due.floor_div(people)
    carry = due - part * people
    found.push(Share { traveler, cost: part })
    prove found.sum(share => share.cost) == first_parts(cost, sharers, headcounts, turn, at + 1)
    prove part == part_at(cost, sharers, headcounts, turn, at)
  }

  found
}

// What the first few sharers pay between them.
spec fn first_parts(
  cost: Int,
  sharers: Sharers,
  headcounts: Headcounts,
  turn: Int,
  few: Int,
) -> Int {
  people = sharers.sum(it => headcounts.get(it))
  (cost * sharers[..few].sum(it => headcounts.get(it)) + turn.floor_mod(people)).floor_div(people)
}

spec fn part_at(cost: Int, sharers: Sharers, headcounts: Headcounts, turn: Int, at: Int) -> Int {
  opaque

  first_parts(cost, sharers, headcounts, turn, at + 1)
    - first_parts(cost, sharers, headcounts, turn, at)
}

pub spec fn share_at(receipt: Receipt, headcounts: Headcounts, at: Int) -> Int {
  part_at(receipt.cost, receipt.purchase.sharers, headcounts, receipt.id, at)
}

pub fn share_for(receipt: Receipt, headcounts: Headcounts, traveler: TravelerId) -> Int {
  claim result == charged_to(receipt, headcounts, traveler)

  var due = 0
  for at, share in shares(receipt, headcounts) {
    invariant due == range_list(0, at).sum(i => if receipt.purchase.sharers[i] == traveler {
      share_at(receipt, headcounts, i)
    } else {
      0
    })

    if share.traveler == traveler { due += share.cost }
  }

  due
}

// This is nothing for someone who wasn't ticked.
pub spec fn charged_to(receipt: Receipt, headcounts: Headcounts, traveler: Int) -> Int {
  sharers = receipt.purchase.sharers
  range_list(0, sharers.size)
    .sum(at => if sharers[at] == traveler { share_at(receipt, headcounts, at) } else { 0 })
}
