// Lemmas about digits that have been padded with zeros.

part of figure

proof fn padding_scales(padded: [Digit], leading: Int, digits: [Digit], trailing: Int) {
  require leading >= 0, trailing >= 0, padded.size == leading + digits.size + trailing
  require padded[leading..leading + digits.size] == digits
  require every at, digit in padded { digit == 0 or leading <= at < leading + digits.size }
  claim value_of(padded) == value_of(digits) * Int(10).power(trailing)

  spec end = leading + digits.size
  numbers.value_splits(padded, end)
  numbers.zeros_are_zero(padded[end..])
  numbers.value_splits(padded[..end], leading)
}

// The first digit that isn't zero is at `first`, which may be past the end.
proof fn first_digit_bounds(digits: [Digit], first: Int) {
  require first >= 0, first >= digits.size or digits[first] != 0
  require every at, digit in digits { at >= first or digit == 0 }
  claim if first >= digits.size {
    value_of(digits) == 0
  } else {
    Int(10).power(digits.size - first - 1) <= value_of(digits) < Int(10).power(digits.size - first)
  }
}

proof fn powers_grow(low: Int, high: Int) {
  claim if low <= high { Int(10).power(low) <= Int(10).power(high) }
}
