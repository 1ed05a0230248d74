// What a caller chooses about each number, whatever the locale.

import ./precision { Precision }

// Which numbers get a sign. This goes by the rounded value, and zero is never negative.
pub type SignDisplay = negative | always | except_zero | hidden

pub data Options {
  // By default, it's the number of places in the locale's pattern.
  precision: Precision? = none,
  rounding: Round = :half_even,
  sign: SignDisplay = :negative,
  is_grouped: Bool = true,
  // By default, it's the number of zeros before the point in the locale's pattern.
  min_integer_digits: Size? = none,
}
