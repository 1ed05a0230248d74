// What a caller chooses about each number, whatever the locale.

import ./currency { Currency }
import ./precision { Precision }

pub type Style =
  | plain
  | percent  // shows 0.25 as 25%
  | currency(Currency)
  | accounting(Currency)  // the same, but many locales put a negative amount in parentheses

// Which numbers get a sign. This goes by the rounded value, and zero is never negative.
pub type SignDisplay = negative | always | except_zero | hidden

pub data Options {
  style: Style = :plain,
  // Whether to use the locale's short forms, as in 1.2K or $1.2K.
  is_compact: Bool = false,
  // Whether a compact number uses the long forms, as in 1.2 thousand, if the locale has any.
  is_long: Bool = false,
  // By default, an amount has its currency's places, and any other number has those of the locale's
  // pattern. A compact number has `:whole_or_significant(2)`, unless it's an amount under 1000.
  precision: Precision? = none,
  rounding: Round = :half_even,
  sign: SignDisplay = :negative,
  is_grouped: Bool = true,
  // By default, it's the number of zeros before the point in the locale's pattern.
  min_integer_digits: Size? = none,
}

internal fn Style.money(self) -> read Currency? {
  match self {
    :currency(currency) | :accounting(currency) => currency
    :plain | :percent => none
  }
}
