// A locale's table of short forms, such as K and M. Long ones, such as "million", have the same
// kind.

import format { Levels, Reader }
import json { Json }
import unicode
import ./appearance { look_of }
import ./known_fields { KnownFields }
import ./pattern { InvalidPattern, Pattern, Token }
import ./plurals { PluralCategory, Plurals }

// One row, as CLDR writes it. It's used from 10^`magnitude` until the next row, and the pattern's
// zeros are the digits that 10^`magnitude` keeps. So 3 with "0K" writes 1000 as 1K, and 10 with
// "00 mil M" writes 10^10 as 10 mil M. A pattern with no text, such as "0", writes numbers in full.
pub data ShortForm {
  magnitude: u16,
  pattern: Text,
  // A plural category may have a pattern of its own, and `pattern` serves all the rest.
  zero: Text? = none,
  one: Text? = none,
  two: Text? = none,
  few: Text? = none,
  many: Text? = none,
}

pub ShortForm is Json {
  fn put_to(self, edit out: json.Out, depth: Levels) {
    KnownFields.put_fields(self, edit out, depth)
  }

  fn get_from<I: Reader of json.In>(edit input: I, depth: Levels) -> ShortForm? {
    KnownFields.get_fields(edit input, depth)
  }
}

// A pattern that's been read. A number is written between the two texts, and Swahili's
// "elfu 0;elfu -0" has its sign inside them.
pub data Wording {
  category: PluralCategory = :other,
  prefix: Text = "",
  suffix: Text = "",
  is_sign_inside: Bool = false,
}

// A row that's been read. Whichever wording a number gets, it's divided by 10^`power`.
pub data Row { magnitude: u16, power: u16, usual: Wording, plurals: List<Wording> = [] }
  where power <= magnitude

pub fn Row.wordings(self) -> List<Wording> { [@usual] + @plurals }

pub type ShortForms { pub readonly rows: List<Row> }
  claim every i in 0..@rows.size {
    every j in 0..i { @rows[j].magnitude < @rows[i].magnitude }
  }

pub type ShortFormFault =
  | bad_pattern(InvalidPattern)
  | not_zeros_and_text
  | misplaced_minus
  | too_many_zeros
  | repeated
  | ambiguous
  | invisible
  | has_digit
  | disturbs_digits
  | looks_negative
  | starts_fraction
  | no_rule(PluralCategory)
  | zeros_differ
  | only_some_have_word

pub data InvalidShortForm { magnitude: u16, fault: ShortFormFault }

pub InvalidShortForm is Shown {
  fn text(self) -> Text {
    reason: Text = match @fault {
      :bad_pattern(problem) => problem.message
      :not_zeros_and_text => "must be just zeros and text"
      :misplaced_minus =>
        "must have the same text when it's negative, with a minus first or just before the digits"
      :too_many_zeros => "has too many zeros to shorten a number"
      :repeated => "is given twice"
      :ambiguous => "has the same text as a row that stands for another power of ten"
      :invisible => "has text that can't be seen"
      :has_digit => "can't have a digit in its text"
      :disturbs_digits => "can't have a character that could move or erase digits"
      :looks_negative => "can't make a positive number look negative"
      :starts_fraction => "can't put a decimal separator just before the digits"
      :no_rule(category) => "has a pattern for {category}, which has no plural rule"
      :zeros_differ => "must have the same count of zeros in all of its patterns"
      :only_some_have_word => "must have a word in all of its patterns or in none"
    }

    "row for magnitude {@magnitude} {reason}"
  }
}

pub fn ShortForms.empty() -> ShortForms { ShortForms { rows: [] } }

// The rows may come in any order. No wording may have another meaning in the locale's `other`
// table.
pub fn ShortForms.new(
  forms: [ShortForm],
  plurals: Plurals,
  other: ShortForms = ShortForms.empty(),
) -> ShortForms fails InvalidShortForm {
  var rows = List<Row>(), powers = Map<(Text, Text), u16>()
  for row in other.rows {
    for wording in row.wordings() { powers[wording.look()] = row.power }
  }

  for form in forms.sorted_by(form => form.magnitude) {
    magnitude = form.magnitude
    if rows.last() is some(last) and last.magnitude >= magnitude {
      fail InvalidShortForm { magnitude, fault: :repeated }
    }

    row = read_row(form, plurals) catch fault { fail InvalidShortForm { magnitude, fault } }
    for wording in row.wordings() {
      if powers.get_or_insert(wording.look(), row.power) != row.power {
        fail InvalidShortForm { magnitude, fault: :ambiguous }
      }
    }

    rows.push(row)
  }

  ShortForms { rows }
}

// Returns the row for a number whose first digit stands for 10^`magnitude`.
pub fn ShortForms.row_for(self, magnitude: Int) -> read Row? {
  claim if result is some(found) { @rows.has(found) and found.magnitude <= magnitude }
  claim every row in @rows {
    if row.magnitude <= magnitude { result is some(found) and found.magnitude >= row.magnitude }
  }

  @rows.last_where(row => row.magnitude <= magnitude)
}

pub fn ShortForms.has_word_for(self, magnitude: Int) -> Bool {
  @row_for(magnitude) is some(row) and row.power > 0
}

fn read_row(form: ShortForm, plurals: Plurals) -> Row fails ShortFormFault {
  magnitude = form.magnitude
  (usual, zeros) = read_wording(form.pattern, :other)
  if usual.has_word() and zeros > magnitude { fail :too_many_zeros }

  // The digits are chosen before the wording is, so every wording has to stand for the same power.
  var wordings = List<Wording>()
  for category in PluralCategory.all {
    pattern = form.own_pattern(category) else continue
    if not plurals.has_rule(category) { fail :no_rule(category) }
    (wording, own_zeros) = read_wording(pattern, category)
    if own_zeros != zeros { fail :zeros_differ }
    if wording.has_word() != usual.has_word() { fail :only_some_have_word }
    wordings.push(wording)
  }

  power = if usual.has_word() { u16(Int(magnitude) + 1 - zeros) } else { 0 }
  Row { magnitude, power, usual, plurals: wordings }
}

fn ShortForm.own_pattern(self, category: PluralCategory) -> read Text? {
  match category {
    :zero => @zero
    :one => @one
    :two => @two
    :few => @few
    :many => @many
    :other => none
  }
}

// Also returns the pattern's count of zeros.
fn read_wording(text: Str, category: PluralCategory) -> (Wording, Int) fails ShortFormFault {
  pattern = Pattern.parse(text) catch problem { fail :bad_pattern(problem) }
  zeros = pattern.layout.min_integer_digits
  is_sign_inside = not pattern.has_minus_first()
  if zeros == 0 or pattern.layout.max_places > 0 { fail :not_zeros_and_text }
  if is_sign_inside and not pattern.has_minus_before_digits() { fail :misplaced_minus }

  prefix = literal_text(pattern.unsigned.prefix)
  suffix = literal_text(pattern.unsigned.suffix)
  if unicode.trim(prefix + suffix).is_empty() { return (Wording { category }, zeros) }
  if look_of(prefix + suffix).is_empty() { fail :invisible }
  (Wording { category, prefix, suffix, is_sign_inside }, zeros)
}

fn Wording.look(self) -> (Text, Text) { (look_of(@prefix), look_of(@suffix)) }

fn Wording.has_word(self) -> Bool { not @prefix.is_empty() or not @suffix.is_empty() }

fn literal_text(tokens: [Token]) -> Text fails ShortFormFault {
  var text = ""
  for token in tokens {
    :literal(char) = token else fail :not_zeros_and_text
    text.push_char(char)
  }

  text
}
