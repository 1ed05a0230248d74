// Rounds a number from its exact digits.

part of number

// How the digits that are dropped compare with half a unit of the last place that's kept. They're
// never all zeros, since a number doesn't end in one.
type Remainder = below_half | half | above_half

table rounds_away_from_zero(
  mode: Round,
  remainder: Remainder,
  is_negative: Bool,
  is_odd: Bool,
) -> Bool {
  :up                | _           | _     | _    => true
  :down              | _           | _     | _    => false
  :ceiling           | _           | false | _    => true
  :floor             | _           | true  | _    => true
  :ceiling or :floor | _           | _     | _    => false
  _                  | :above_half | _     | _    => true
  :half_up           | :half       | _     | _    => true
  :half_even         | :half       | _     | true => true
  _                  | _           | _     | _    => false
}

// Rounds to a multiple of 10^`place`, so a place of -2 keeps hundredths.
pub fn Number.rounded(self, place: Int, mode: Round) -> Number {
  if @is_zero() or place <= @exponent { return self }

  dropped = place - @exponent
  kept = @digits[..max(@digits.size - dropped, 0)]
  is_odd = kept.last() is some(digit) and digit % 2 == 1
  if rounds_away_from_zero(mode, remainder_of(@digits, dropped), @is_negative, is_odd) {
    plus_one(@is_negative, kept, place)
  } else {
    without_trailing_zeros(@is_negative, copy kept, place)
  }
}

fn remainder_of(digits: [Digit], dropped: Int) -> Remainder {
  require dropped >= 1

  if dropped > digits.size { return :below_half }
  first = digits[digits.size - dropped]
  if first < 5 { :below_half } else if first == 5 and dropped == 1 { :half } else { :above_half }
}

// Adds one to the last digit, which stands for 10^`place`. The nines at the end become zeros, and
// so are left off.
fn plus_one(is_negative: Bool, digits: [Digit], place: Int) -> Number {
  require digits.size == 0 or digits[0] != 0

  at = digits.find_last_where(digit => digit != 9)
    else return Number { is_negative, digits: [1], exponent: place + digits.size }
  var raised = copy digits[..at]
  raised.push(digits[at] + 1)
  Number { is_negative, digits: raised, exponent: place + digits.size - at - 1 }
}
