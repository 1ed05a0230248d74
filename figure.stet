// Chooses the digits to show for a value. Nothing here depends on how a locale writes them.

import ./number { Digit, Number }
import ./precision { Precision }
import ./short_forms { Row, ShortForms }

// If there's a short form, the digits count its thousands, millions and so on.
pub data Figure { is_negative: Bool, integer: List<Digit>, fraction: List<Digit>, short_form: Row? }

// The value is shown times 10^`scale`, which is 2 for a percentage.
pub data Rules { precision: Precision, rounding: Round, min_integer_digits: Size, scale: u8 = 0 }

pub fn Figure.new(value: Number, rules: Rules, forms: ShortForms) -> Figure {
  // The exact value's short form only says where to round.
  exact_unit = unit_of(form_for(value, rules, forms), rules)
  rounded = match rules.precision.last_place(magnitude_in(value, exact_unit)) {
    some(place) => value.rounded(place + exact_unit, rules.rounding)
    none => value
  }

  // The rounded value chooses the one that's shown. If that's a later one, rounding carried into a
  // power of ten, which needs no second rounding.
  short_form = form_for(rounded, rules, forms)
  unit = unit_of(short_form, rules)
  min_places = rules.precision.min_places(magnitude_in(rounded, unit))
  (integer, fraction) = lay_out(rounded, unit, rules.min_integer_digits, min_places)
  Figure { is_negative: rounded.is_negative, integer, fraction, short_form }
}

pub fn Figure.is_zero(self) -> Bool {
  @integer.all(digit => digit == 0) and @fraction.all(digit => digit == 0)
}

fn form_for(number: Number, rules: Rules, forms: ShortForms) -> read Row? {
  if number.is_zero() { none } else { forms.row_for(number.magnitude() + rules.scale) }
}

// Returns the power of ten, in the caller's value, that the last digit before the point stands for.
fn unit_of(short_form: Row?, rules: Rules) -> Int { Int(short_form?.power else 0) - rules.scale }

// Returns a number's magnitude when it's counted in units of 10^`unit`.
fn magnitude_in(number: Number, unit: Int) -> Int {
  if number.is_zero() { 0 } else { number.magnitude() - unit }
}

// Puts zeros around a number's digits, and splits them after the one that stands for 10^`unit`.
fn lay_out(
  number: Number,
  unit: Int,
  min_integer_digits: Int,
  min_places: Int,
) -> (List<Digit>, List<Digit>) {
  require min_places >= 0

  exponent = if number.is_zero() { 0 } else { number.exponent - unit }
  places = max(min_places, -exponent)
  trailing = exponent + places
  leading = max(max(min_integer_digits, 1) + places - number.digits.size - trailing, 0)
  var digits = List.filled(leading, Digit(0))
  digits.extend(number.digits)
  digits.grow_by(trailing, 0)
  fraction = digits.split_off(digits.size - places)
  (digits, fraction)
}
