// A locale's tables, as a user describes them and as they're kept once they've been checked.

part agreement, debts, formatting, frames, ranges, written, proofs/stray_digits

import format { Levels, Reader }
import json { Json }
import unicode
import ./appearance {
  can_stand_for, disturbs_digits, is_direction_mark, is_gap, is_right_to_left, is_visible,
  look_as_digit, look_of, reads_as_digit,
}
import ./figure { Figure, Rules }
import ./fingerprint { Fingerprint }
import ./formatted { Formatted, PartKind }
import ./grouping
import ./known_fields { KnownFields }
import ./number { Digit, Number, value_of }
import ./operands { Operands }
import ./options { Options, SignDisplay, Style }
import ./pattern { Affixes, InvalidPattern, Layout, Pattern, Sign, Token }
import ./plurals { InvalidPluralRule, PluralCategory, PluralRules, Plurals }
import ./precision { Precision, PrecisionCase }
import ./short_forms { InvalidShortForm, Row, ShortForm, ShortFormFault, ShortForms, Wording }

// Digits, marks and patterns that are left out are those of English. Patterns are written as in
// CLDR.
pub data Description {
  digits: Text = "0123456789",
  decimal: Text = ".",
  group: Text = ",",
  minus: Text = "-",
  plus: Text = "+",
  percent: Text = "%",
  range_separator: Text = "–",
  approximately: Text = "~",
  // How many digits it takes to start a second group. With 2, it's 1234 but 12,345.
  min_grouping_digits: Size = 1,
  plain_pattern: Text = "#,##0.###",
  percent_pattern: Text = "#,##0%",
  currency_pattern: Text = "¤#,##0.00",
  // If there's none, it's the currency pattern.
  accounting_pattern: Text? = none,
  // A few locales have other separators for money.
  currency_decimal: Text? = none,
  currency_group: Text? = none,
  // With none, a compact number is rounded but not shortened.
  short_forms: List<ShortForm> = [],
  // These have words such as "million". With none, the short forms are used in their place.
  long_forms: List<ShortForm> = [],
  // With none, every number's category is `other`.
  plural_rules: PluralRules = PluralRules {},
}

// An unknown field is refused, since a misspelled one would silently get its English value.
pub Description is Json {
  fn put_to(self, edit out: json.Out, depth: Levels) {
    KnownFields.put_fields(self, edit out, depth)
  }

  fn get_from<I: Reader of json.In>(edit input: I, depth: Levels) -> Description? {
    KnownFields.get_fields(edit input, depth)
  }
}

pub fn Description.from_json(text: Str) -> Description fails json.Error {
  json.decode_strict<Description>(text)
}

pub type Problem =
  | not_ten_digits
  | empty
  | invisible
  | has_digit
  | disturbs_digits
  | same_as(Text)
  | bad_pattern(InvalidPattern)
  | wrong_symbols
  | no_sign
  | looks_negative
  | starts_fraction
  | bad_short_form(InvalidShortForm)
  | bad_plural_rule(InvalidPluralRule)

// `field` names the field of the Description that's at fault.
pub data InvalidLocale { field: Text, problem: Problem }

pub InvalidLocale is Shown {
  fn text(self) -> Text {
    reason = match @problem {
      :not_ten_digits => "must be ten different characters, from zero to nine"
      :empty => "can't be empty"
      :invisible => "must have a character that can be seen"
      :has_digit => "can't have a digit in it"
      :disturbs_digits => "can't have a character that could move or erase digits"
      :same_as(other) => "must differ from {other}"
      :bad_pattern(problem) => "{problem.message}"
      :wrong_symbols =>
        "must have one ¤ if it's for money, one % if it's for percents, and no others"
      :no_sign => "must write a negative number differently from a positive one"
      :looks_negative => "can't make a positive number look negative"
      :starts_fraction => "can't put a decimal separator just before the digits"
      :bad_short_form(problem) => "{problem}"
      :bad_plural_rule(problem) => "{problem}"
    }

    "the locale's {@field} {reason}"
  }
}

data Separators { decimal: Text, group: Text }

pub type Locale {
  description: Description,
  digits: List<Char>,
  separators: Separators,
  money_separators: Separators,
  plain: Pattern,
  percent: Pattern,
  currency: Pattern,
  accounting: Pattern,
  plurals: Plurals,
  short_forms: ShortForms,
  long_forms: ShortForms,
}
  claim @digits.size == 10 and not @digits.has(' ') and not @digits.has('\u{a0}')
  claim not @digits.has('\u{2068}') and not @digits.has('\u{2069}')
  // Otherwise a text could have the right digits for two different numbers.
  claim are_all_different(@digits)
  // Nothing that it writes beside a number's digits could be read as another digit.
  claim has_no_digit(@description.minus, @digits) and has_no_digit(@description.plus, @digits)
  claim has_no_digit(@description.percent, @digits)
  claim has_no_digit(@description.range_separator, @digits)
  claim has_no_digit(@description.approximately, @digits)
  claim separators_have_no_digit(@separators, @digits)
  claim separators_have_no_digit(@money_separators, @digits)
  claim pattern_has_no_digit(@plain, @digits) and pattern_has_no_digit(@percent, @digits)
  claim pattern_has_no_digit(@currency, @digits) and pattern_has_no_digit(@accounting, @digits)
  claim every row in @short_forms.rows { row_has_no_digit(row, @digits) }
  claim every row in @long_forms.rows { row_has_no_digit(row, @digits) }

// Checks all of a description, so that formatting can't fail. It refuses digits, separators and
// signs that a reader couldn't tell apart.
pub fn Locale.new(take description: Description) -> Locale fails InvalidLocale {
  // The digits, marks and separators that it writes are the ones that were described.
  spec given = old description
  claim if succeeds {
    result.description == given
      and result.digits == given.digits.char_list()
      and result.separators == Separators { decimal: given.decimal, group: given.group }
      and result.money_separators.decimal == (given.currency_decimal else given.decimal)
      and result.money_separators.group == (given.currency_group else given.group)
  }

  digits = read_digits(description.digits)
  check_mark("minus", description.minus, digits)
  check_mark("plus", description.plus, digits)
  check_mark("percent", description.percent, digits)
  check_mark("range_separator", description.range_separator, digits)
  check_mark("approximately", description.approximately, digits)
  check_visible("percent", description.percent)
  check_visible("range_separator", description.range_separator)
  check_visible("approximately", description.approximately)
  check_differs("plus", description.plus, "minus", description.minus)

  separators = read_separators(description, "", description.decimal, description.group, digits)
  money_decimal = description.currency_decimal else description.decimal
  money_group = description.currency_group else description.group
  accounting_pattern = description.accounting_pattern else description.currency_pattern
  money_separators = read_separators(description, "currency_", money_decimal, money_group, digits)
  plain = read_pattern("plain_pattern", description.plain_pattern, none, digits)
  percent = read_pattern("percent_pattern", description.percent_pattern, :percent, digits)
  currency = read_pattern("currency_pattern", description.currency_pattern, :currency, digits)
  accounting = read_pattern("accounting_pattern", accounting_pattern, :currency, digits)
  plurals = Plurals(description.plural_rules) catch problem {
    refuse("plural_rules", :bad_plural_rule(problem))
  }

  short_forms = read_forms("short_forms", description.short_forms, plurals, no_short_forms, digits)
  long_forms = read_forms("long_forms", description.long_forms, plurals, short_forms, digits)
  locale = Locale {
    description,
    digits,
    separators,
    money_separators,
    plain,
    percent,
    currency,
    accounting,
    plurals,
    short_forms,
    long_forms,
  }

  locale.check_frames()
  locale
}

fn refuse(field: Str, take problem: Problem) -> never fails InvalidLocale {
  fail InvalidLocale { field, problem }
}

fn refuse_row(field: Str, magnitude: u16, take fault: ShortFormFault) -> never fails InvalidLocale {
  refuse(field, :bad_short_form(InvalidShortForm { magnitude, fault }))
}

fn read_digits(text: Str) -> List<Char> fails InvalidLocale {
  claim if succeeds {
    result.size == 10 and not result.has(' ') and not result.has('\u{a0}')
  }

  claim if succeeds { not result.has('\u{2068}') and not result.has('\u{2069}') }
  claim if succeeds { result == text.char_list() and are_all_different(result) }

  digits = text.char_list()
  if digits.size != 10 or not digits.all(is_visible) { refuse("digits", :not_ten_digits) }

  var looks = List<Char>()
  for at, char in digits {
    invariant looks.size == at and are_all_different(looks)
    invariant every i in 0..at { look_as_digit(digits[i]) == looks[i] }

    look = look_as_digit(char) else refuse("digits", :not_ten_digits)

    // "1234567890" would write 5 as 6.
    if not can_stand_for(char, at) or looks.has(look) { refuse("digits", :not_ten_digits) }
    looks.push(look)
  }

  digits
}

// Checks a character that's written beside a number's digits.
fn check_char(field: Str, char: Char, digits: [Char]) fails InvalidLocale {
  claim if succeeds { not is_digit_code(Int(char), digits) }

  if reads_as_digit(char, digits) { refuse(field, :has_digit) }
  if disturbs_digits(char) { refuse(field, :disturbs_digits) }
}

fn check_mark(field: Str, mark: Str, digits: [Char]) fails InvalidLocale {
  claim if succeeds { has_no_digit(mark, digits) }

  if mark.is_empty() { refuse(field, :empty) }
  for char in mark.chars { check_char(field, char, digits) }
}

fn check_separator(field: Str, mark: Str, digits: [Char]) fails InvalidLocale {
  check_mark(field, mark, digits)
  if mark.chars.any(is_direction_mark) { refuse(field, :disturbs_digits) }
}

fn check_visible(field: Str, mark: Str) fails InvalidLocale {
  if look_of(mark).is_empty() { refuse(field, :invisible) }
}

fn check_differs(field: Str, mark: Str, other_field: Str, other: Str) fails InvalidLocale {
  if look_of(mark) == look_of(other) { refuse(field, :same_as(other_field)) }
}

// Three marks can come between digits, and a reader has to know which is which. Only the one for
// groups may be a space, since it doesn't change the number.
fn read_separators(
  description: Description,
  field_prefix: Str,
  decimal: Str,
  group: Str,
  digits: [Char],
) -> Separators fails InvalidLocale {
  claim if succeeds { result.decimal == decimal and result.group == group }
  claim if succeeds { separators_have_no_digit(result, digits) }

  decimal_field = "{field_prefix}decimal"
  group_field = "{field_prefix}group"
  check_separator(decimal_field, decimal, digits)
  check_separator(group_field, group, digits)
  check_visible(decimal_field, decimal)
  check_differs(group_field, group, decimal_field, decimal)
  check_differs("range_separator", description.range_separator, decimal_field, decimal)
  check_differs("range_separator", description.range_separator, group_field, group)
  Separators { decimal, group }
}

// `symbol` is the one that the pattern has to have, with each sign.
fn read_pattern(field: Str, text: Str, symbol: Token?, digits: [Char]) -> Pattern
    fails InvalidLocale {
  claim if succeeds { pattern_has_no_digit(result, digits) }

  pattern = Pattern.parse(text) catch problem { refuse(field, :bad_pattern(problem)) }
  check_affixes(field, pattern.unsigned, symbol, digits)
  check_affixes(field, pattern.negative, symbol, digits)
  check_affixes(field, pattern.positive, symbol, digits)
  pattern
}

fn check_affixes(field: Str, affixes: Affixes, symbol: Token?, digits: [Char]) fails InvalidLocale {
  claim if succeeds { affixes_have_no_digit(affixes, digits) }

  for token in affixes.prefix + affixes.suffix {
    if token is :literal(char) { check_char(field, char, digits) }
  }

  for token in [Token.percent, Token.currency] {
    if affixes.count(token) != if symbol == token { 1 } else { 0 } { refuse(field, :wrong_symbols) }
  }
}

// `other` is the table that's been read already.
fn read_forms(
  field: Str,
  forms: [ShortForm],
  plurals: Plurals,
  other: ShortForms,
  digits: [Char],
) -> ShortForms fails InvalidLocale {
  claim if succeeds {
    every row in result.rows { row_has_no_digit(row, digits) }
  }

  short_forms = ShortForms(forms, plurals, other) catch problem {
    refuse_row(field, problem.magnitude, problem.fault)
  }

  for row in short_forms.rows {
    for wording in row.wordings() {
      check_word(field, row.magnitude, wording.prefix, digits)
      check_word(field, row.magnitude, wording.suffix, digits)
    }
  }

  short_forms
}

fn check_word(field: Str, magnitude: u16, word: Str, digits: [Char]) fails InvalidLocale {
  claim if succeeds { has_no_digit(word, digits) }

  for char in word.chars {
    if reads_as_digit(char, digits) { refuse_row(field, magnitude, :has_digit) }
    if disturbs_digits(char) { refuse_row(field, magnitude, :disturbs_digits) }
  }
}
