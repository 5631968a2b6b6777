test "each way to write a number" {
  expect parse(each("8000", "8,000", "8_000", "20^3", "8*10^3", "2^3*1,000")) == 8000
  expect parse("0") == 0
  expect parse("10^15") == quadrillion
}

test "anything else is refused" {
  expect parse(each("", "-1", "+1", " 1", "1.5", "1,5", ",100", "1,", "2^", "*2", "2^2^2")) is none
}

test "so is anything above a quadrillion" {
  expect parse(each("1000000000000001", "10^16", "2^64", "10^15*10^15", "9^999999999999")) is none
  expect parse("9".repeat(40)) is none
}

test "a printed number reads back" (number: Amount) {
  expect parse("{number}") == number
  expect parse(number.with_commas()) == number
}
