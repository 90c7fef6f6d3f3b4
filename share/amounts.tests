test "an amount can be typed with a point or a comma" {
  expect read(each("1250.5", "1,250.50", "1.250,50", " 1 250,5 ", "1250,50"), 2) == 125_050
  expect read(each("30000", "30,000", "30.000", "30 000"), 0) == 30_000
  expect read(each("1250", "1,250"), 2) == 125_000
  expect read(".5", 2) == 50
  expect read("1.250", 3) == 1_250
}

test "what isn't clearly an amount is refused" {
  expect read(each("", " ", ".", "0", "0.00", "-5", "+5", "ten", "1e3", "1.2.3", "12 50"), 2)
    is none
  expect read(each("12.500", "0,500", "1,25,000", "10000000.00", "9".repeat(30)), 2) is none
  expect read(each("12.5", "12,50"), 0) is none
  expect read("1,250", 3) is none
}

test "a total may be nothing, or have twelve digits" {
  expect read_total(each("", " ", "0"), each(0, 2)) == 0
  expect read_total("9,999,999,999.99", 2) == 999_999_999_999
  expect read_total(each("10000000000.00", "-5", "ten"), 2) is none
}

test "a field reads back what it's filled with" (amount: Amount, decimals: Decimals) {
  expect read(plain(amount, decimals), decimals) == amount
}

expect plain(-5, 2) == "-0.05"
expect with_code(125_005, currencies.with_code("USD") else never) == "1,250.05 USD"
