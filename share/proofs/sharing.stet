// Lemmas about the shares that sharing.stet gives.
part of sharing

// While everyone counts as 1, even the odd cents fall as they did before there were headcounts.
pub proof fn ones_change_nothing(receipt: Receipt, reckoning: Reckoning, headcounts: Headcounts) {
  require every who: TravelerId { headcounts.get(who) == 1 }
  claim every at, share in shares(receipt, headcounts) {
    share.cost == equal_part(receipt.cost, receipt.purchase.sharers.size, receipt.id, at)
  }

  claim every at, share in loss_shares(reckoning, headcounts) {
    share.cost == equal_part(reckoning.loss, reckoning.closing.sharers.size, 0, at)
  }

  parts_are_equal(receipt.cost, receipt.purchase.sharers, headcounts, receipt.id)
  parts_are_equal(reckoning.loss, reckoning.closing.sharers, headcounts, 0)
}

proof fn parts_are_equal(cost: Int, sharers: Sharers, headcounts: Headcounts, turn: Int) {
  require every who: TravelerId { headcounts.get(who) == 1 }
  claim every at in 0..sharers.size {
    part_at(cost, sharers, headcounts, turn, at) == equal_part(cost, sharers.size, turn, at)
  }
}

spec fn equal_part(cost: Int, count: Size, turn: Int, at: Int) -> Int {
  opaque

  start = turn.floor_mod(count)
  (cost * (at + 1) + start).floor_div(count) - (cost * at + start).floor_div(count)
}
