// Chooses the digits to show for a value. Nothing here depends on how a locale writes them.

import ./number { Digit, Number }
import ./precision { Precision }

pub data Figure { is_negative: Bool, integer: List<Digit>, fraction: List<Digit> }

pub data Rules { precision: Precision, rounding: Round, min_integer_digits: Size }

pub fn Figure.new(value: Number, rules: Rules) -> Figure {
  rounded = match rules.precision.last_place(value.magnitude()) {
    some(place) => value.rounded(place, rules.rounding)
    none => value
  }

  lay_out(rounded, rules.min_integer_digits, rules.precision.min_places(rounded.magnitude()))
}

pub fn Figure.is_zero(self) -> Bool {
  @integer.all(digit => digit == 0) and @fraction.all(digit => digit == 0)
}

// Puts zeros around a number's digits, and splits them at the decimal point.
fn lay_out(number: Number, min_integer_digits: Int, min_places: Int) -> Figure {
  require min_places >= 0

  places = max(min_places, -number.exponent)
  trailing = number.exponent + places
  leading = max(max(min_integer_digits, 1) + places - number.digits.size - trailing, 0)
  var digits = List.filled(leading, Digit(0))
  digits.extend(number.digits)
  digits.grow_by(trailing, 0)
  fraction = digits.split_off(digits.size - places)
  Figure { is_negative: number.is_negative, integer: digits, fraction }
}
