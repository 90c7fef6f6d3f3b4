pub fn march(day: Int) -> Date { Date.of(2026, 3, day) else panic("March has that day") }

fn lot(id: EntryId, day: Int, cash: Amount, cost: Amount) -> Lot {
  Lot { id, exchange: Exchange { contributor: id, date: march(day), cash, cost } }
}

test "a dinner draws on two exchanges, each at its own rate" {
  var lots: List<Lot> = [lot(1, 1, 10_000, 80_00), lot(2, 2, 30_000, 200_00)]
  _ = spend(edit lots, march(1), 4_000)
  dinner = spend(edit lots, march(2), 9_000) else panic("there's enough")
  expect dinner.map(draw => (draw.contributor, draw.cash, draw.cost))
    == [(1, 6_000, 48_00), (2, 3_000, 20_00)]
  expect lots.map(it => (it.cash_left(), it.cost_left())) == [(0, 0), (27_000, 180_00)]
}

test "cash can't be spent before the day it was changed" {
  var lots: List<Lot> = [lot(1, 1, 100, 1_00), lot(2, 3, 100, 1_00)]
  expect spend(edit lots, march(2), 101) is none and lots[0].spent == 0
  expect spend(edit lots, march(3), 200) is not none
}

test "many small purchases cost exactly what the cash did" {
  var lots: List<Lot> = [lot(1, 1, 3, 1_00)], costs = List<Int>()
  for _ in 0..3 {
    costs.push((spend(edit lots, march(1), 1) else []).sum(draw => draw.cost))
  }

  expect costs == [33, 34, 33]
}
