// A locale's table of short forms, such as K and M.

import unicode
import ./appearance { look_of }
import ./pattern { InvalidPattern, Pattern, Token }

// One row, as CLDR writes it. It's used from 10^`magnitude` until the next row, and the pattern's
// zeros are the digits that 10^`magnitude` keeps. So 3 with "0K" writes 1000 as 1K, and 10 with
// "00 mil M" writes 10^10 as 10 mil M. A pattern with no text, such as "0", writes numbers in full.
pub data ShortForm { magnitude: u16, pattern: Text }

// A row that's been read. A number is divided by 10^`power`, and written between the two texts.
// Swahili's "elfu 0;elfu -0" has its sign inside them.
pub data Row {
  magnitude: u16,
  power: u16,
  prefix: Text,
  suffix: Text,
  is_sign_inside: Bool = false,
} where power <= magnitude

pub type ShortForms { pub readonly rows: List<Row> }
  claim every i in 0..@rows.size {
    every j in 0..i { @rows[j].magnitude < @rows[i].magnitude }
  }

pub type ShortFormFault =
  | bad_pattern(InvalidPattern)
  | not_zeros_and_text
  | misplaced_minus
  | too_many_zeros
  | repeated
  | ambiguous
  | invisible
  | has_digit
  | disturbs_digits
  | looks_negative
  | starts_fraction

pub data InvalidShortForm { magnitude: u16, fault: ShortFormFault }

pub InvalidShortForm is Shown {
  fn text(self) -> Text {
    reason = match @fault {
      :bad_pattern(problem) => problem.message
      :not_zeros_and_text => "must be just zeros and text"
      :misplaced_minus =>
        "must have the same text when it's negative, with a minus first or just before the digits"
      :too_many_zeros => "has too many zeros to shorten a number"
      :repeated => "is given twice"
      :ambiguous => "has the same text as a row that stands for another power of ten"
      :invisible => "has text that can't be seen"
      :has_digit => "can't have a digit in its text"
      :disturbs_digits => "can't have a character that could move or erase digits"
      :looks_negative => "can't make a positive number look negative"
      :starts_fraction => "can't put a decimal separator just before the digits"
    }

    "row for magnitude {@magnitude} {reason}"
  }
}

pub fn ShortForms.empty() -> ShortForms { ShortForms { rows: [] } }

// The rows may come in any order.
pub fn ShortForms.new(forms: [ShortForm]) -> ShortForms fails InvalidShortForm {
  var rows = List<Row>(), powers = Map<(Text, Text), u16>()
  for form in forms.sorted_by(form => form.magnitude) {
    magnitude = form.magnitude
    if rows.last() is some(last) and last.magnitude >= magnitude {
      fail InvalidShortForm { magnitude, fault: :repeated }
    }

    row = read_row(form) catch fault { fail InvalidShortForm { magnitude, fault } }
    if powers.get_or_insert((look_of(row.prefix), look_of(row.suffix)), row.power) != row.power {
      fail InvalidShortForm { magnitude, fault: :ambiguous }
    }

    rows.push(row)
  }

  ShortForms { rows }
}

// Returns the row for a number whose first digit stands for 10^`magnitude`.
pub fn ShortForms.row_for(self, magnitude: Int) -> read Row? {
  claim if result is some(found) { @rows.has(found) and found.magnitude <= magnitude }
  claim every row in @rows {
    if row.magnitude <= magnitude { result is some(found) and found.magnitude >= row.magnitude }
  }

  @rows.last_where(row => row.magnitude <= magnitude)
}

fn read_row(form: ShortForm) -> Row fails ShortFormFault {
  magnitude = form.magnitude
  pattern = Pattern.parse(form.pattern) catch problem { fail :bad_pattern(problem) }
  zeros = pattern.layout.min_integer_digits
  is_sign_inside = not pattern.has_minus_first()
  if zeros == 0 or pattern.layout.max_places > 0 { fail :not_zeros_and_text }
  if is_sign_inside and not pattern.has_minus_before_digits() { fail :misplaced_minus }

  prefix = literal_text(pattern.unsigned.prefix)
  suffix = literal_text(pattern.unsigned.suffix)
  if unicode.trim(prefix + suffix).is_empty() {
    return Row { magnitude, power: 0, prefix: "", suffix: "" }
  }

  if look_of(prefix + suffix).is_empty() { fail :invisible }
  if zeros > magnitude { fail :too_many_zeros }
  Row { magnitude, power: u16(Int(magnitude) + 1 - zeros), prefix, suffix, is_sign_inside }
}

fn literal_text(tokens: [Token]) -> Text fails ShortFormFault {
  var text = ""
  for token in tokens {
    :literal(char) = token else fail :not_zeros_and_text
    text.push_char(char)
  }

  text
}
