// Rounds a number from its exact digits.

part of number

// How the digits that are dropped compare with half a unit of the last place that's kept. They're
// never all zeros, since a number doesn't end in one.
type Remainder = below_half | half | above_half

table rounds_away_from_zero(
  mode: Round,
  remainder: Remainder,
  is_negative: Bool,
  is_odd: Bool,
) -> Bool {
  :up                | _           | _     | _    => true
  :down              | _           | _     | _    => false
  :ceiling           | _           | false | _    => true
  :floor             | _           | true  | _    => true
  :ceiling or :floor | _           | _     | _    => false
  _                  | :above_half | _     | _    => true
  :half_up           | :half       | _     | _    => true
  :half_even         | :half       | _     | true => true
  _                  | _           | _     | _    => false
}

// Rounds to a multiple of 10^`place`, so a place of -2 keeps hundredths.
internal fn Number.rounded(self, place: Int, mode: Round) -> Number {
  // The exact value and the result, both counted in the place of the exact value's last digit.
  spec exact = @units(@exponent)
  spec step = Int(10).power(place - @exponent)
  spec error = (result.units(place) * step - exact).abs()

  claim result.is_multiple_of(place)
  claim if @is_multiple_of(place) {
    result == self
  } else {
    result.units(place) == rounded_quotient(exact, step, mode)
  }

  // Whatever the mode, rounding never changes the sign, or moves a value by a whole step.
  claim result.is_zero() or result.is_negative == @is_negative
  claim if not @is_multiple_of(place) {
    error < step and if mode is :half_up | :half_down | :half_even { 2 * error <= step }
  }

  if @is_zero() or place <= @exponent { return self }

  dropped = place - @exponent
  kept = @digits[..max(@digits.size - dropped, 0)]
  proof dropping_divides(@digits, dropped)
  is_odd = kept.last() is some(digit) and digit % 2 == 1
  if rounds_away_from_zero(mode, remainder_of(@digits, dropped), @is_negative, is_odd) {
    plus_one(@is_negative, kept, place)
  } else {
    without_trailing_zeros(@is_negative, copy kept, place)
  }
}

// What each mode means, in terms of the whole numbers on either side of `count` / `step`.
internal spec fn rounded_quotient(count: Int, step: Int, mode: Round) -> Int {
  if step <= 1 { return count }
  below = count.floor_div(step)
  above = below + 1
  excess = count - below * step
  if excess == 0 { return below }

  inward = if count < 0 { above } else { below }
  outward = if count < 0 { below } else { above }
  nearest = if 2 * excess < step { below } else { above }
  is_tie = 2 * excess == step
  match mode {
    :up => outward
    :down => inward
    :ceiling => above
    :floor => below
    :half_up => if is_tie { outward } else { nearest }
    :half_down => if is_tie { inward } else { nearest }
    :half_even => if is_tie and below % 2 == 0 { below } else { nearest }
  }
}

fn remainder_of(digits: [Digit], dropped: Int) -> Remainder {
  require dropped >= 1, digits.last() is some(last) and last != 0
  spec twice = 2 * value_of(digits[max(digits.size - dropped, 0)..])
  spec step = Int(10).power(dropped)
  claim match result {
    :below_half => twice < step
    :half => twice == step
    :above_half => twice > step
  }

  proof first_digit_decides(digits[max(digits.size - dropped, 0)..], dropped)

  if dropped > digits.size { return :below_half }
  first = digits[digits.size - dropped]
  if first < 5 { :below_half } else if first == 5 and dropped == 1 { :half } else { :above_half }
}

// Adds one to the last digit, which stands for 10^`place`. The nines at the end become zeros, and
// so are left off.
fn plus_one(is_negative: Bool, digits: [Digit], place: Int) -> Number {
  require digits.size == 0 or digits[0] != 0
  claim result.exponent >= place and result.is_negative == is_negative
  claim result.units(place)
    == if is_negative { -value_of(digits) - 1 } else { value_of(digits) + 1 }

  at = digits.find_last_where(digit => digit != 9)
    else return Number { is_negative, digits: [1], exponent: place + digits.size }

  proof value_splits(digits, at + 1)
  proof nines_fall_one_short(digits[at + 1..])
  var raised = copy digits[..at]
  raised.push(digits[at] + 1)
  Number { is_negative, digits: raised, exponent: place + digits.size - at - 1 }
}
