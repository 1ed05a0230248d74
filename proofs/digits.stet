// Lemmas about the value of a list of digits.

part of number

internal proof fn value_splits(digits: [Digit], at: Int) {
  require 0 <= at <= digits.size
  claim value_of(digits)
    == value_of(digits[..at]) * Int(10).power(digits.size - at) + value_of(digits[at..])

  if at < digits.size { value_splits(digits[..digits.size - 1], at) }
}

internal proof fn value_is_below_power(digits: [Digit]) {
  claim value_of(digits) < Int(10).power(digits.size)
}

internal proof fn zeros_are_zero(digits: [Digit]) {
  require every digit in digits { digit == 0 }
  claim value_of(digits) == 0
}

proof fn nines_fall_one_short(digits: [Digit]) {
  require every digit in digits { digit == 9 }
  claim value_of(digits) + 1 == Int(10).power(digits.size)
}

// The digits that are kept are the quotient, and those that are dropped are the remainder.
proof fn dropping_divides(digits: [Digit], dropped: Int) {
  require dropped >= 1, digits.size > 0, digits[digits.size - 1] != 0

  spec at = max(digits.size - dropped, 0)
  spec step = Int(10).power(dropped)
  claim value_of(digits) == value_of(digits[..at]) * step + value_of(digits[at..])
  claim 0 < value_of(digits[at..]) < step

  value_splits(digits, at)
  value_is_below_power(digits[at..])
}

// Compares `digits` with half of 10^`width`.
proof fn first_digit_decides(digits: [Digit], width: Int) {
  require 1 <= digits.size <= width, digits[digits.size - 1] != 0

  spec twice = 2 * value_of(digits)
  spec step = Int(10).power(width)
  claim if digits.size < width or digits[0] < 5 {
    twice < step
  } else if digits[0] == 5 and width == 1 {
    twice == step
  } else {
    twice > step
  }

  value_is_below_power(digits)
  if digits.size == width { value_splits(digits, 1) }
}
