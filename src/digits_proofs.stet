// Why writing eight digits at a time, and dropping the leading zeros, gives a number's decimal
// text.

part of sheet

// The lowest comes first.
spec fn bytes_of(word: u64) -> [u8] {
  [
    u8.wrap(word),
    u8.wrap(word >> 8),
    u8.wrap(word >> 16),
    u8.wrap(word >> 24),
    u8.wrap(word >> 32),
    u8.wrap(word >> 40),
    u8.wrap(word >> 48),
    u8.wrap(word >> 56),
  ]
}

// A number's last digits.
spec fn padded(number: Int, width: Int) -> [u8] {
  claim result.size == max(width, 0)

  if width <= 0 {
    []
  } else {
    padded(max(number, 0) / 10, width - 1) + [u8(48 + max(number, 0) % 10)]
  }
}

spec fn power_of_ten(exponent: Int) -> Int {
  claim result >= 1

  if exponent <= 0 { 1 } else { 10 * power_of_ten(exponent - 1) }
}

spec fn is_four_digits(word: u32, number: Int) -> Bool { bytes_of(word)[..4] == padded(number, 4) }

spec fn are_leading_zeros(digits: [u8], count: Int) -> Bool {
  0 <= count < digits.size
    and (every i in 0..count { digits[i] == '0' })
    and (count == digits.size - 1 or digits[count] != '0')
}

proof fn bytes_join(low: u32, high: u32) {
  claim bytes_of(u64(low) | (u64(high) << 32)) == bytes_of(low)[..4] + bytes_of(high)[..4]
}

proof fn shifting_drops_bytes(word: u64, count: Int) {
  require 0 <= count < 8
  claim bytes_of(word >> (8 * count))[..8 - count] == bytes_of(word)[count..]
}

proof fn zeros_can_go(number: Int, width: Int, count: Int) {
  require 0 <= number < power_of_ten(width), are_leading_zeros(padded(number, width), count)
  claim padded(number, width)[count..] == signed_decimal(number)
  decreases width

  if count == width - 1 {
    only_zero_is_all_zeros(number / 10, width - 1)
  } else {
    zeros_can_go(number / 10, width - 1, count)
  }
}

proof fn only_zero_is_all_zeros(number: Int, width: Int) {
  require 0 <= number < power_of_ten(width), every digit in padded(number, width) { digit == '0' }
  claim number == 0
  decreases width

  if width > 0 { only_zero_is_all_zeros(number / 10, width - 1) }
}

proof fn digits_join(number: Int, width: Int) {
  require width == 4 or width == 8

  spec unit = if width == 4 { myriad } else { myriad * myriad }

  require number >= unit

  claim signed_decimal(number) == signed_decimal(number / unit) + padded(number % unit, width)

  digits_follow(number / unit, number % unit, width)
}

proof fn digits_follow(high: Int, low: Int, width: Int) {
  require high > 0, width >= 0, 0 <= low < power_of_ten(width)
  claim signed_decimal(high * power_of_ten(width) + low)
    == signed_decimal(high) + padded(low, width)
  decreases width

  if width > 0 { digits_follow(high, low / 10, width - 1) }
}
