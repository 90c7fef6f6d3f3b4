// Lemmas about the parts that closing_parts.stet gives.
part of closing_parts

// If everyone takes back just their own cash, the closing changes nobody's balance.
pub proof fn own_cash_changes_nothing(
  closing: Closing,
  priced: Ledger,
  headcounts: Headcounts,
  who: TravelerId,
  part: ClosingPart,
) {
  require every lot in priced.lots { lot.exchange.contributor < closing.taken.size }
  require every owner, cash in closing.taken { cash == cash_held(priced.lots, owner) }
  claim if leftovers.price(closing, priced) returns reckoning {
    if is_part_in(reckoning, priced, headcounts, who, part) {
      part.left == part.taken and part.home_money == 0 and part.loss == 0
    }
  }

  ledger.holdings_add_up(priced, closing.taken.size)
  prove identical(
    closing.taken,
    range_list(0, closing.taken.size).map(owner => cash_held(priced.lots, owner)),
  )
  prove closing.taken.sum()
    == range_list(0, closing.taken.size).sum(owner => cash_held(priced.lots, owner))
}
