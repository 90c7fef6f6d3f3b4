// Sums of money, and how people type them.
import ./currencies { Currency, Decimals }

// With nine digits, the product of two amounts still fits in an Int.
const max_amount = 999_999_999

// A count of a currency's smallest unit, such as cents or yen.
pub type Amount = Int where 1 <= it <= max_amount

// A full purse holds hundreds of amounts, so a sum of them needs twelve digits. It may be nothing.
pub type Total = Int where 0 <= it <= 999_999_999_999

// Reads an amount that's written in either common way, as 1,250.50 or 1.250,50. Returns none if it
// could mean two things, since a wrong guess would be out by a factor of a thousand. The exception
// is 1.250 with three decimals, which is read as `plain` writes it.
pub fn read(typed: Str, decimals: Decimals) -> Amount? {
  Amount.of(try read_total(typed, decimals))
}

// A blank is nothing.
pub fn read_total(typed: Str, decimals: Decimals) -> Total? {
  text = typed.trim()
  if text.is_empty() { return 0 }
  with_point = read_with(text, decimals, mark: '.', separator: ",")

  // "12.500" is likelier a slip for 12.50 than a way to write 12,500.00.
  if decimals is 1 | 2 and text.has('.') and not text.has(',') { return with_point }

  with_comma = read_with(text, decimals, mark: ',', separator: ".")
  match (with_point, with_comma) {
    (some(one), some(other)) if one != other and text.has(',') => none
    (some(amount), _) => amount
    (none, _) => with_comma
  }
}

fn read_with(text: Str, decimals: Decimals, mark: u8, separator: Str) -> Total? {
  (whole, after_mark) = text.cut(mark)
  fraction = after_mark else ""
  if fraction.size > decimals { return none }
  digits = "{try ungrouped(whole.replace(" ", separator), separator)}{fraction}"
  Total.of(try (digits + "0".repeat(decimals - fraction.size)).parse_digits(10))
}

// Takes the separators out of a whole number, if they mark off its thousands.
fn ungrouped(whole: Str, separator: Str) -> Text? {
  groups = whole.split_text(separator).list()
  if groups.size <= 1 { return whole }
  starts_well = 1 <= groups[0].size <= 3 and not groups[0].starts_with("0")
  if not starts_well or groups[1..].any(group => group.size != 3) { return none }
  whole.replace(separator, "")
}

// Writes an amount with no symbol or separators, for a field or a spreadsheet.
pub fn plain(amount: Int, decimals: Decimals) -> Text {
  if decimals == 0 { return "{amount}" }
  (sign, unit) = (if amount < 0 { "-" } else { "" }, 10.pow(decimals))
  "{sign}{amount.abs() / unit}.{(amount.abs() % unit).zero_pad(decimals)}"
}

// Writes an amount for one of the server's messages, as in "1,250.50 USD".
pub fn with_code(amount: Size, currency: Currency) -> Text {
  whole = (amount / 10.pow(currency.decimals)).with_commas()
  match plain(amount, currency.decimals).cut('.').1 {
    some(fraction) => "{whole}.{fraction} {currency.code}"
    none => "{whole} {currency.code}"
  }
}
