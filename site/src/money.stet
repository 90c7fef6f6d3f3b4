// Amounts and rates, written for the reader.
import locale
import ../../share/currencies { Currency }
import ../../src/trips { TripView }

type Thousandths = Decimal(3)

pub fn cash(trip: TripView, amount: Int) -> Text { written(amount, trip.foreign) }
pub fn cost(trip: TripView, amount: Int) -> Text { written(amount, trip.home) }

// Puts a plus or a minus before any amount but zero.
pub fn signed(amount: Int, currency: Currency) -> Text {
  sign = if amount > 0 { "+" } else if amount < 0 { "−" } else { "" }
  "{sign}{written(amount.abs(), currency)}"
}

pub fn standing(net: Int) -> Str {
  if net > 0 { "is owed" } else if net < 0 { "owes" } else { "is even" }
}

pub fn my_standing(net: Int) -> Str {
  if net > 0 { "You're owed" } else if net < 0 { "You owe" } else { "You're even" }
}

pub fn loss_or_gain(loss: Int) -> Str {
  if loss < 0 { "gain" } else { "loss" }
}

pub fn written(amount: Int, currency: Currency) -> Text {
  exact = Thousandths.units(amount * 10.pow(3 - currency.decimals))
  locale.money(exact, currency.code, decimals: currency.decimals)
}

// What a search should find an amount by. That's how it's written, and the same with no thousands
// separators, which differ by language.
pub fn spellings(amount: Int, currency: Currency) -> Text {
  shown = written(amount, currency)
  digit_count = shown.bytes.count(it => it.is_digit())
  var ungrouped = "", digits_seen = 0
  for char in shown.chars {
    is_in_whole_part = 0 < digits_seen < digit_count - currency.decimals
    if char.is_digit() { digits_seen += 1 } else if is_in_whole_part { continue }
    ungrouped.push_char(char)
  }

  "{shown} {ungrouped}"
}

// Gives what one unit of the home currency bought, as in "$1 = ¥150.25".
pub fn rate(trip: TripView, got: Int, paid: Int) -> Text {
  bought = in_main_units(got, trip.foreign) / in_main_units(paid, trip.home)
  one = locale.money(1, trip.home.code, decimals: 0)
  "{one} = {locale.money(bought, trip.foreign.code, decimals: decimals_for(bought))}"
}

// Gives a rate at least four significant digits, however small it is.
fn decimals_for(bought: F64) -> Int {
  if bought >= 1000.0 { return 0 }
  if bought >= 10.0 { return 2 }
  (3.0 - bought.log10().floor()).to_int_clamped(4, 20)
}

fn in_main_units(amount: Int, currency: Currency) -> F64 {
  F64(amount) / F64(10.pow(currency.decimals))
}

// For the width of a bar.
pub fn percent(part: Int, whole: Int) -> F64 {
  if whole == 0 { 0.0 } else { F64(part * 1000 / whole) / 10.0 }
}
