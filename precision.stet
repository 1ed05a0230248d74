// How many digits to keep and to show.

// Digits beyond `max` are rounded off, and zeros are added to reach `min`.
pub type PrecisionCase =
  | places(min: Size, max: Size)       // digits after the decimal separator
  | significant(min: Size, max: Size)  // digits from the first that isn't zero
  | whole_or_significant(Size)         // whichever keeps more, so 2 gives 1.2, 12 and 123
  | exact                              // every digit, with no rounding

pub type Precision = PrecisionCase where it.is_possible()

pub fn PrecisionCase.is_possible(self) -> Bool {
  match self {
    :places(least, most) => least <= most
    :significant(least, most) => 1 <= least <= most
    :whole_or_significant(count) => count >= 1
    :exact => true
  }
}

// Returns the power of ten to round to, for a number whose first digit stands for 10^`magnitude`.
internal fn PrecisionCase.last_place(self, magnitude: Int) -> Int? {
  match self {
    :places(_, most) => -most
    :significant(_, most) => magnitude + 1 - most
    :whole_or_significant(count) => min(magnitude + 1 - count, 0)
    :exact => none
  }
}

// Returns how many places to show, even if they're zeros.
internal fn PrecisionCase.min_places(self, magnitude: Int) -> Int {
  match self {
    :places(least, _) => least
    :significant(least, _) => max(least - 1 - magnitude, 0)
    :whole_or_significant(_) | :exact => 0
  }
}
