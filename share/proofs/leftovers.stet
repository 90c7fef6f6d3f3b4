// Lemmas for the claims in leftovers.stet.
part of leftovers

// Rounding leaves no cent behind once the cash has gone.
proof fn no_cash_no_cost(lots: [Lot]) {
  claim if lots.sum(lot => lot.cash_left()) == 0 { lots.sum(lot => lot.cost_left()) == 0 }
  claim every who: TravelerId {
    cash_held(lots, who) >= 0 and (cash_held(lots, who) > 0 or cost_held(lots, who) == 0)
  }

  if lots.size > 0 { no_cash_no_cost(lots[1..]) }
}
