import ./book { Headcount }

pub fn counting_as(numbers: [Headcount]) -> Headcounts {
  var headcounts = Headcounts {}
  for who, number in numbers { headcounts.set(who, number) }
  headcounts
}

test "the odd cents even out over as many turns in a row as there are people" {
  var paid = [0, 0, 0]
  for turn in 0..7 {
    for share in split(100, [0, 1, 2], counting_as([1, 2, 4]), turn) {
      paid[share.traveler] += share.cost
    }
  }

  expect paid == [100, 200, 400]
}

test "the largest group shares the largest loss or gain" {
  (sharers, headcounts) = (List.filled_by(30, who => Size(who)), counting_as([Headcount(9); 30]))
  sign = each(1, -1)
  parts = split(sign * 999_999_999_999, sharers, headcounts, 0).map(it => sign * it.cost)
  expect (parts.count(it => it == 33_333_333_333), parts.count(it => it == 33_333_333_334))
    == (21, 9)
}

// This is how a cost was split before there were headcounts.
fn equal_parts(cost: Int, count: Int, turn: Int) -> List<Int> {
  var parts = List<Int>(), carry = turn.floor_mod(count)
  for _ in 0..count {
    carry += cost.floor_mod(count)
    extra = if carry >= count { 1 } else { 0 }
    carry -= extra * count
    parts.push(cost.floor_div(count) + extra)
  }

  parts
}

type GroupSize = Int where 1 <= it <= 30

test "if the sharers all count as 1, the odd cents fall as they always have" (
  cost: i32,
  count: GroupSize,
  turn: u16,
  bystander: Headcount,
) {
  sharers = List.filled_by(count, at => Size(at + 1))
  expect split(cost, sharers, counting_as([bystander]), turn).map(it => it.cost)
    == equal_parts(cost, count, turn)
}

type Numbers = List<Headcount> where 1 <= it.size <= 30

test "a traveler pays what that many people would, each ticked by name" (
  cost: i32,
  numbers: Numbers,
  turn: u16,
) {
  singles = equal_parts(cost, numbers.sum(), turn)
  sharers = List.filled_by(numbers.size, who => Size(who))
  for who, share in split(cost, sharers, counting_as(numbers), turn) {
    first = numbers[..who].sum()
    expect share.cost == singles[first..first + numbers[who]].sum()
  }
}
