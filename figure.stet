// Chooses the digits to show for a value. Nothing here depends on how a locale writes them.

import ./number { Digit, Number }
import ./precision { Precision }

pub data Figure { is_negative: Bool, integer: List<Digit>, fraction: List<Digit> }

// The value is shown times 10^`scale`, which is 2 for a percentage.
pub data Rules { precision: Precision, rounding: Round, min_integer_digits: Size, scale: u8 = 0 }

pub fn Figure.new(value: Number, rules: Rules) -> Figure {
  unit = -Int(rules.scale)
  rounded = match rules.precision.last_place(magnitude_in(value, unit)) {
    some(place) => value.rounded(place + unit, rules.rounding)
    none => value
  }

  min_places = rules.precision.min_places(magnitude_in(rounded, unit))
  lay_out(rounded, unit, rules.min_integer_digits, min_places)
}

pub fn Figure.is_zero(self) -> Bool {
  @integer.all(digit => digit == 0) and @fraction.all(digit => digit == 0)
}

// Returns a number's magnitude when it's counted in units of 10^`unit`.
fn magnitude_in(number: Number, unit: Int) -> Int {
  if number.is_zero() { 0 } else { number.magnitude() - unit }
}

// Puts zeros around a number's digits, and splits them after the one that stands for 10^`unit`.
fn lay_out(number: Number, unit: Int, min_integer_digits: Int, min_places: Int) -> Figure {
  require min_places >= 0

  exponent = if number.is_zero() { 0 } else { number.exponent - unit }
  places = max(min_places, -exponent)
  trailing = exponent + places
  leading = max(max(min_integer_digits, 1) + places - number.digits.size - trailing, 0)
  var digits = List.filled(leading, Digit(0))
  digits.extend(number.digits)
  digits.grow_by(trailing, 0)
  fraction = digits.split_off(digits.size - places)
  Figure { is_negative: number.is_negative, integer: digits, fraction }
}
