// A locale's tables, as a user describes them and as they're kept once they've been checked.

part formatting, ranges

import json { Json }
import unicode
import ./figure { Figure, Rules }
import ./formatted { Formatted, PartKind }
import ./grouping
import ./number { Digit, Number }
import ./options { Options, SignDisplay, Style }
import ./pattern { Affixes, InvalidPattern, Layout, Pattern, Sign, Token }
import ./precision { Precision }
import ./short_forms { InvalidShortForm, ShortForm, ShortForms }

// Digits, marks and patterns that are left out are those of English. Patterns are written as in
// CLDR.
pub data Description {
  digits: Text = "0123456789",
  decimal: Text = ".",
  group: Text = ",",
  minus: Text = "-",
  plus: Text = "+",
  percent: Text = "%",
  range_separator: Text = "–",
  approximately: Text = "~",
  // How many digits it takes to start a second group. With 2, it's 1234 but 12,345.
  min_grouping_digits: Size = 1,
  plain_pattern: Text = "#,##0.###",
  percent_pattern: Text = "#,##0%",
  currency_pattern: Text = "¤#,##0.00",
  // If there's none, it's the currency pattern.
  accounting_pattern: Text? = none,
  // A few locales have other separators for money.
  currency_decimal: Text? = none,
  currency_group: Text? = none,
  // With none, a compact number is rounded but not shortened.
  short_forms: List<ShortForm> = [],
}

pub Description is Json

// An unknown field is refused, since a misspelled one would silently get its English value.
pub fn Description.from_json(text: Str) -> Description fails json.Error {
  json.decode_strict<Description>(text)
}

pub type Problem =
  | not_ten_digits
  | empty
  | has_digit
  | same_as(Text)
  | bad_pattern(InvalidPattern)
  | wrong_symbols
  | no_sign
  | bad_short_form(InvalidShortForm)

// `field` names the field of the Description that's at fault.
pub data InvalidLocale { field: Text, problem: Problem }

pub InvalidLocale is Shown {
  fn text(self) -> Text {
    reason = match @problem {
      :not_ten_digits => "must be ten different characters, from zero to nine"
      :empty => "can't be empty"
      :has_digit => "can't have a digit in it"
      :same_as(other) => "must differ from {other}"
      :bad_pattern(problem) => "{problem.message}"
      :wrong_symbols =>
        "must have one ¤ if it's for money, one % if it's for percents, and no others"
      :no_sign => "must write a negative number differently from a positive one"
      :bad_short_form(problem) => "{problem}"
    }

    "the locale's {@field} {reason}"
  }
}

data Separators { decimal: Text, group: Text }

pub type Locale {
  description: Description,
  digits: List<Char>,
  separators: Separators,
  money_separators: Separators,
  plain: Pattern,
  percent: Pattern,
  currency: Pattern,
  accounting: Pattern,
  short_forms: ShortForms,
}
  claim @digits.size == 10

// Checks all of a description, so that formatting can't fail. It refuses digits, separators and
// signs that a reader couldn't tell apart.
pub fn Locale.new(take description: Description) -> Locale fails InvalidLocale {
  digits = description.digits.char_list()
  if digits.size != 10 or Set.of(digits).size != 10 { refuse("digits", :not_ten_digits) }

  check_mark("minus", description.minus, digits)
  check_mark("plus", description.plus, digits)
  check_mark("percent", description.percent, digits)
  check_mark("range_separator", description.range_separator, digits)
  check_mark("approximately", description.approximately, digits)
  if description.plus == description.minus { refuse("plus", :same_as("minus")) }

  separators = read_separators("", description.decimal, description.group, digits)
  money_decimal = description.currency_decimal else description.decimal
  money_group = description.currency_group else description.group
  accounting_pattern = description.accounting_pattern else description.currency_pattern
  Locale {
    description,
    digits,
    separators,
    money_separators: read_separators("currency_", money_decimal, money_group, digits),
    plain: read_pattern(description, "plain_pattern", description.plain_pattern, none),
    percent: read_pattern(description, "percent_pattern", description.percent_pattern, :percent),
    currency: read_pattern(
      description,
      "currency_pattern",
      description.currency_pattern,
      :currency,
    ),
    accounting: read_pattern(description, "accounting_pattern", accounting_pattern, :currency),
    short_forms: ShortForms(description.short_forms) catch problem {
      refuse("short_forms", :bad_short_form(problem))
    },
  }
}

fn refuse(field: Str, take problem: Problem) -> never fails InvalidLocale {
  fail InvalidLocale { field, problem }
}

fn check_mark(field: Str, mark: Str, digits: [Char]) fails InvalidLocale {
  if mark.is_empty() { refuse(field, :empty) }
  if mark.chars.any(char => digits.has(char)) { refuse(field, :has_digit) }
}

fn read_separators(field_prefix: Str, decimal: Str, group: Str, digits: [Char]) -> Separators
    fails InvalidLocale {
  check_mark("{field_prefix}decimal", decimal, digits)
  check_mark("{field_prefix}group", group, digits)
  if group == decimal {
    refuse("{field_prefix}group", :same_as("{field_prefix}decimal"))
  }

  Separators { decimal, group }
}

// `symbol` is the one that the pattern has to have, with each sign.
fn read_pattern(description: Description, field: Str, text: Str, symbol: Token?) -> Pattern
    fails InvalidLocale {
  pattern = Pattern.parse(text) catch problem { refuse(field, :bad_pattern(problem)) }
  for affixes in [pattern.unsigned, pattern.negative] {
    for token in [Token.percent, Token.currency] {
      if affixes.count(token) != if symbol == token { 1 } else { 0 } {
        refuse(field, :wrong_symbols)
      }
    }
  }

  negative = visible_text(pattern.negative, description)
  if [pattern.unsigned, pattern.positive].any(
    other => visible_text(other, description) == negative
  ) {
    refuse(field, :no_sign)
  }

  pattern
}

// What a reader would see around the digits, with # in their place.
fn visible_text(affixes: Affixes, description: Description) -> Text {
  pieces = (affixes.prefix + [Token.literal('#')] + affixes.suffix).map(token => match token {
    :literal(char) => "{char}"
    :minus => description.minus
    :plus => description.plus
    :percent => description.percent
    :currency => "¤"
  })

  Text.from_chars(
    pieces.join("").chars
      .filter(char => not is_space(char) and not unicode.is_default_ignorable(char))
  )
}
