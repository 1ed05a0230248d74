// Exact decimal numbers of any length.

part rounding, proofs/digits

import decimal

pub type Digit = u8 where it <= 9

// The value is `digits`, read as a whole number, times 10^`exponent`. Each value has just one such
// form, so 1.50 == 1.5 and -0 == 0.
pub type Number {
  pub readonly is_negative: Bool,
  pub readonly digits: List<Digit>,
  pub readonly exponent: Int,
}
  claim if @digits.size == 0 {
    not @is_negative and @exponent == 0
  } else {
    @digits[0] != 0 and @digits[@digits.size - 1] != 0
  }

pub Number is Equal

pub type InvalidNumber = not_a_number | exponent_too_large(u32)

pub InvalidNumber is Shown {
  fn text(self) -> Text {
    match self {
      :not_a_number => "expected a decimal number, such as -1234.5 or 1.2e6"
      :exponent_too_large(limit) => "the exponent is beyond max_exponent, which is {limit}"
    }
  }
}

// This is enough for every IEEE 754 format of up to 128 bits.
pub const default_max_exponent: u32 = 10_000

// Reads text such as "-1234.50", ".5" or "1.2e6", with any number of digits. The exponent that's
// written has a limit, since the 12 bytes of "1e9999999999" would ask for 10 GB of zeros.
pub fn Number.parse(text: Str, max_exponent: u32 = default_max_exponent) -> Number
    fails InvalidNumber {
  written = decimal.split(text) else fail :not_a_number
  if written.exponent.abs() > max_exponent { fail :exponent_too_large(max_exponent) }
  from_written(written)
}

pub fn Number.of_int(value: Int) -> Number { from_printed("{value}") }

pub fn Number.of_decimal<D: Decimal>(value: D) -> Number { from_printed(value.text()) }

// Takes the digits that the float prints as, so 0.1 is exactly a tenth. Returns none for NaN or an
// infinity. It's generic because an F32 prints as other digits once it's widened to an F64.
pub fn Number.of_float<F: Float + Number>(value: F) -> Number? {
  if F64(value).is_finite() { from_printed("{value}") } else { none }
}

pub fn Number.is_zero(self) -> Bool { @digits.is_empty() }

// Returns the power of ten that the first digit stands for: 2 for 345, -1 for 0.5, and 0 for zero.
pub fn Number.magnitude(self) -> Int {
  if @is_zero() { 0 } else { @exponent + @digits.size - 1 }
}

// The number as a count of 10^`place`. It's exact if the number is a multiple of that.
internal spec fn Number.units(self, place: Int) -> Int {
  count = value_of(@digits) * Int(10).power(@exponent - place)
  if @is_negative { -count } else { count }
}

internal spec fn Number.is_multiple_of(self, place: Int) -> Bool {
  @digits.size == 0 or @exponent >= place
}

internal spec fn value_of(digits: [Digit]) -> Int {
  claim result >= 0

  last = digits.last() else return 0
  value_of(digits[..digits.size - 1]) * 10 + last
}

fn from_printed(text: Str) -> Number {
  from_written(decimal.split(text) else panic("std prints a finite number as a decimal"))
}

fn from_written(written: decimal.Written) -> Number {
  text = written.digits()
  digits = text.bytes[text.bytes.skip(0, "0")..].map(byte => {
    Digit.of(byte - '0') else panic("decimal.split only accepts digits")
  })

  without_trailing_zeros(written.is_negative, digits, written.scale())
}

fn without_trailing_zeros(is_negative: Bool, take digits: List<Digit>, exponent: Int) -> Number {
  require digits.size == 0 or digits[0] != 0
  claim result.is_multiple_of(exponent)
  claim result.units(exponent)
    == if is_negative { -value_of(old digits) } else { value_of(old digits) }

  last = digits.find_last_where(digit => digit != 0)
    else return Number { is_negative: false, digits: [], exponent: 0 }
  proof value_splits(digits, last + 1)
  proof zeros_are_zero(digits[last + 1..])
  zeros = digits.size - last - 1
  digits.truncate(last + 1)
  Number { is_negative, digits, exponent: exponent + zeros }
}
