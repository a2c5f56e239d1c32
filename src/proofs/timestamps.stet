// Why `time_at` reads just the format that `Positions` describes.
part of timestamps

spec fn are_digits(text: [u8]) -> Bool {
  every byte in text { '0' <= byte <= '9' }
}

proof fn digits_are_bounded(digits: [u8]) {
  require are_digits(digits)
  claim value_of_digits(digits, 10) < 10.power(digits.size)
  decreases digits.size

  if digits.size > 0 { digits_are_bounded(digits[..digits.size - 1]) }
}

proof fn seconds_are_read(inside: [u8], whole: [u8], decimals: [u8]) {
  require inside.size <= 32, inside.trim_start().cut('.') == (whole, some(decimals))
  require are_digits(whole), are_digits(decimals), 1 <= whole.size <= 8, 3 <= decimals.size <= 9
  claim parse_seconds(inside) is some(time)
      and time
        == value_of_digits(whole, 10) * 1_000_000
          + value_of_digits(decimals, 10) * 1_000_000 / 10.power(decimals.size) by {
    cases decimals.size
  }

  digits_are_bounded(decimals)
  prove 10.power(whole.size) <= 100_000_000
}
