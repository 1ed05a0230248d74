// Chooses the digits to show for a value. Nothing here depends on how a locale writes them.

part proofs/layout

import ./number as numbers { Digit, Number, value_of }
import ./precision { Precision }
import ./short_forms { Row, ShortForms }

// If there's a short form, the digits count its thousands, millions and so on.
pub data Figure { is_negative: Bool, integer: List<Digit>, fraction: List<Digit>, short_form: Row? }

// The value is shown times 10^`scale`, which is 2 for a percentage.
pub data Rules { precision: Precision, rounding: Round, min_integer_digits: Size, scale: u8 = 0 }

pub fn Figure.new(value: Number, rules: Rules, forms: ShortForms) -> Figure {
  spec power = Int(result.short_form?.power else 0)
  spec last_place = power - rules.scale - result.fraction.size
  spec count = value_of(result.integer + result.fraction)
  spec wanted = rounded_once(value, rules, forms)

  // The digits, read with their short form, are exactly the value after one rounding.
  claim wanted.is_multiple_of(last_place) and result.is_negative == wanted.is_negative
  claim wanted.units(last_place) == if result.is_negative { -count } else { count }
  claim result.integer.size >= max(rules.min_integer_digits, 1)

  // It has the places that the rounded value needs, and no more unless the precision asks for them.
  spec needed = if wanted.is_zero() { 0 } else { power - rules.scale - wanted.exponent }
  claim if rules.precision is :places(least, _) { result.fraction.size == max(least, needed) }
  claim if rules.precision is :whole_or_significant(_) { result.fraction.size == max(0, needed) }

  // It never shows 1000K where there's an M, and nor does it show 0.9M.
  claim every row in forms.rows {
    (result.short_form is some(chosen) and row.magnitude <= chosen.magnitude)
      or value_of(result.integer) < Int(10).power(row.magnitude - power)
  }

  claim if result.short_form is some(chosen) {
    forms.rows.has(chosen) and value_of(result.integer) >= Int(10).power(chosen.magnitude - power)
  }

  // The exact value's short form only says where to round.
  exact_unit = unit_of(form_for(value, rules, forms), rules)
  rounded = match rules.precision.last_place(magnitude_in(value, exact_unit)) {
    some(place) => value.rounded(place + exact_unit, rules.rounding)
    none => value
  }

  // The rounded value chooses the one that's shown. If that's a later one, rounding carried into a
  // power of ten, which needs no second rounding.
  short_form = form_for(rounded, rules, forms)
  unit = unit_of(short_form, rules)
  min_places = rules.precision.min_places(magnitude_in(rounded, unit))
  (integer, fraction) = lay_out(rounded, unit, rules.min_integer_digits, min_places)
  prove rounded == rounded_once(value, rules, forms)
  prove every row in forms.rows {
    if row.magnitude > rounded.magnitude() + rules.scale {
      Int(10).power(rounded.magnitude() - unit + 1)
        <= Int(10).power(row.magnitude - unit - rules.scale)
    }
  } by {
    powers_grow(rounded.magnitude() - unit + 1, row.magnitude - unit - rules.scale)
  }

  proof powers_grow(
    Int(short_form?.magnitude else 0) - unit - rules.scale,
    rounded.magnitude() - unit,
  )
  Figure { is_negative: rounded.is_negative, integer, fraction, short_form }
}

// What a precision means, for a value that's shown with a scale and perhaps a short form.
spec fn rounded_once(value: Number, rules: Rules, forms: ShortForms) -> Number {
  if value.is_zero() { return value }
  ones = Int(forms.row_for(value.magnitude() + rules.scale)?.power else 0) - rules.scale
  match rules.precision {
    :places(_, most) => value.rounded(ones - most, rules.rounding)
    :significant(_, most) => value.rounded(value.magnitude() - most + 1, rules.rounding)
    :whole_or_significant(count) =>
      value.rounded(min(ones, value.magnitude() - count + 1), rules.rounding)
    :exact => value
  }
}

// Returns the power of ten that its word stands for, which is 0 if it has none.
pub fn Figure.power(self) -> u16 { @short_form?.power else 0 }

pub fn Figure.is_shortened(self) -> Bool { @power() > 0 }

// Returns the digits on each side of the point, as they'd be with no short form.
pub fn Figure.in_full(self) -> (List<Digit>, List<Digit>) {
  spec power = Int(@short_form?.power else 0)
  spec zeros = max(power - @fraction.size, 0)

  // They're worth what a reader makes of the digits and the word together.
  claim result.1.size == max(@fraction.size - power, 0)
  claim value_of(result.0 + result.1) == value_of(@integer + @fraction) * Int(10).power(zeros)

  point = @integer.size + @power()
  var digits = @integer + @fraction
  digits.grow_to(point, 0)
  proof padding_scales(digits, 0, @integer + @fraction, zeros)
  fraction = digits.split_off(point)
  (digits, fraction)
}

pub fn Figure.is_zero(self) -> Bool {
  @integer.all(digit => digit == 0) and @fraction.all(digit => digit == 0)
}

// Whether `whole` has no places, and this is the same figure with zeros for its places.
pub fn Figure.only_adds_zeros_to(self, whole: Figure) -> Bool {
  whole.fraction.is_empty()
    and @integer == whole.integer
    and @fraction.all(digit => digit == 0)
    and @is_negative == whole.is_negative
    and @short_form == whole.short_form
}

fn form_for(number: Number, rules: Rules, forms: ShortForms) -> read Row? {
  if number.is_zero() { none } else { forms.row_for(number.magnitude() + rules.scale) }
}

// Returns the power of ten, in the caller's value, that the last digit before the point stands for.
fn unit_of(short_form: Row?, rules: Rules) -> Int { Int(short_form?.power else 0) - rules.scale }

// Returns a number's magnitude when it's counted in units of 10^`unit`.
fn magnitude_in(number: Number, unit: Int) -> Int {
  if number.is_zero() { 0 } else { number.magnitude() - unit }
}

// Puts zeros around a number's digits, and splits them after the one that stands for 10^`unit`.
fn lay_out(
  number: Number,
  unit: Int,
  min_integer_digits: Int,
  min_places: Int,
) -> (List<Digit>, List<Digit>) {
  require min_places >= 0
  spec whole = result.0
  spec rest = result.1
  spec magnitude = number.magnitude() - unit
  claim whole.size >= max(min_integer_digits, 1) and rest.size >= min_places
  claim rest.size == max(min_places, if number.is_zero() { 0 } else { unit - number.exponent })
  claim number.is_multiple_of(unit - rest.size)
  claim number.units(unit - rest.size)
    == if number.is_negative { -value_of(whole + rest) } else { value_of(whole + rest) }
  claim if number.is_zero() or magnitude < 0 {
    value_of(whole) == 0
  } else {
    Int(10).power(magnitude) <= value_of(whole) < Int(10).power(magnitude + 1)
  }

  exponent = if number.is_zero() { 0 } else { number.exponent - unit }
  places = max(min_places, -exponent)
  trailing = exponent + places
  leading = max(max(min_integer_digits, 1) + places - number.digits.size - trailing, 0)
  var digits = List.filled(leading, Digit(0))
  digits.extend(number.digits)
  digits.grow_by(trailing, 0)
  proof padding_scales(digits, leading, number.digits, trailing)
  proof first_digit_bounds(
    digits[..digits.size - places],
    if number.is_zero() { digits.size } else { leading },
  )
  fraction = digits.split_off(digits.size - places)
  (digits, fraction)
}
