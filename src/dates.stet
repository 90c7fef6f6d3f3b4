// Which dates an entry may have.
import calls
import time { Date }

// The server doesn't know where the travelers are, so it goes by the zone that's furthest ahead.
const greatest_utc_offset = 14h

pub fn check(date: Date, now: Moment) {
  if date > time.date(now + greatest_utc_offset) {
    fail calls.invalid("That day hasn't come yet.", field: "date")
  }

  if date.year < 2000 {
    fail calls.invalid("That's too long ago. Check the year.", field: "date")
  }
}

test "a day may be used from when it begins in Kiribati" {
  day = Date.of(2027, 3, 2) else never
  check(day, day.start_of_day() - 14h)
  expect check(day, day.start_of_day() - 14h - 1s) fails _
  expect check(Date.of(27, 3, 2) else never, day.start_of_day()) fails _
}
