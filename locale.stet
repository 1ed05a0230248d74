// A locale's tables, as a user describes them and as they're kept once they've been checked.

part formatting

import ./figure { Figure, Rules }
import ./formatted { Formatted }
import ./grouping
import ./number { Digit, Number }
import ./options { Options, SignDisplay }
import ./pattern { InvalidPattern, Layout, Pattern, Sign, Token }

// The defaults are those of English. Patterns are written as in CLDR.
pub data Description {
  digits: Text = "0123456789",
  decimal: Text = ".",
  group: Text = ",",
  minus: Text = "-",
  plus: Text = "+",
  // How many digits it takes to start a second group. With 2, it's 1234 but 12,345.
  min_grouping_digits: Size = 1,
  plain_pattern: Text = "#,##0.###",
}

pub type Problem =
  | not_ten_digits
  | empty
  | has_digit
  | same_as(Text)
  | bad_pattern(InvalidPattern)
  | wrong_symbols
  | no_sign

// `field` names the field of the Description that's at fault.
pub data InvalidLocale { field: Text, problem: Problem }

pub InvalidLocale is Shown {
  fn text(self) -> Text {
    reason = match @problem {
      :not_ten_digits => "must be ten different characters, from zero to nine"
      :empty => "can't be empty"
      :has_digit => "can't have a digit in it"
      :same_as(other) => "must differ from {other}"
      :bad_pattern(problem) => "{problem.message}"
      :wrong_symbols =>
        "must have one ¤ if it's for money, one % if it's for percents, and no others"
      :no_sign => "must write a negative number differently from a positive one"
    }

    "the locale's {@field} {reason}"
  }
}

pub type Locale { description: Description, digits: List<Char>, plain: Pattern }
  claim @digits.size == 10

// Checks all of a description, so that formatting can't fail. It refuses one that would make two
// different numbers look the same.
pub fn Locale.new(take description: Description) -> Locale fails InvalidLocale {
  digits = description.digits.char_list()
  if digits.size != 10 or Set.of(digits).size != 10 { refuse("digits", :not_ten_digits) }

  check_mark("decimal", description.decimal, digits)
  check_mark("group", description.group, digits)
  check_mark("minus", description.minus, digits)
  check_mark("plus", description.plus, digits)
  if description.group == description.decimal { refuse("group", :same_as("decimal")) }
  if description.plus == description.minus { refuse("plus", :same_as("minus")) }

  plain = read_pattern("plain_pattern", description.plain_pattern)
  Locale { description, digits, plain }
}

fn refuse(field: Str, take problem: Problem) -> never fails InvalidLocale {
  fail InvalidLocale { field, problem }
}

fn check_mark(field: Str, mark: Str, digits: [Char]) fails InvalidLocale {
  if mark.is_empty() { refuse(field, :empty) }
  if mark.chars.any(char => digits.has(char)) { refuse(field, :has_digit) }
}

fn read_pattern(field: Str, text: Str) -> Pattern fails InvalidLocale {
  pattern = Pattern.parse(text) catch problem { refuse(field, :bad_pattern(problem)) }
  for affixes in [pattern.unsigned, pattern.negative] {
    if affixes.count(:percent) + affixes.count(:currency) > 0 { refuse(field, :wrong_symbols) }
  }

  if pattern.negative == pattern.unsigned or pattern.negative == pattern.positive {
    refuse(field, :no_sign)
  }

  pattern
}
