// A locale's tables, as they're kept once they've been checked.
//
// A user writes a Description (description.stet). `Locale.new` checks it (fields.stet, frames.stet
// and debts.stet), and may refuse it (refusals.stet). The other parts format with a Locale, or say
// for the claims what that has to give.

part description, fields, frames, debts, refusals
part choosing, formatting, ranges, agreement
part written, stray_digits, proofs/stray_digits

import format { Levels, Reader }
import json { Json }
import unicode
import ./appearance {
  can_stand_for, disturbs_digits_in_description, is_direction_mark, is_gap, is_right_to_left,
  is_space, is_visible, look_as_digit, look_of, needs_gap, reads_as_digit,
}
import ./figure { Figure, Rules }
import ./fingerprint { Fingerprint }
import ./formatted { Formatted, PartKind }
import ./grouping
import ./known_fields { KnownFields }
import ./number { Digit, Number, value_of }
import ./operands { Operands }
import ./options { Options, SignDisplay, Style }
import ./pattern { Affixes, InvalidPattern, Layout, Pattern, Sign, Token }
import ./plurals { InvalidPluralRule, PluralCategory, PluralRules, Plurals }
import ./precision { Precision, PrecisionCase }
import ./short_forms { InvalidShortForm, Row, ShortForm, ShortFormFault, ShortForms, Wording }

data Separators { decimal: Text, group: Text }

pub type Locale {
  description: Description,
  digits: List<Char>,
  separators: Separators,
  money_separators: Separators,
  plain: Pattern,
  percent: Pattern,
  currency: Pattern,
  accounting: Pattern,
  plurals: Plurals,
  short_forms: ShortForms,
  long_forms: ShortForms,
}
  claim @digits.size == 10 and not @digits.has(' ') and not @digits.has('\u{a0}')
  claim not @digits.has('\u{2068}') and not @digits.has('\u{2069}')
  // Otherwise a text could have the right digits for two different numbers.
  claim are_all_different(@digits)
  // Nothing that it writes beside a number's digits could be read as another digit.
  claim has_no_digit(@description.minus, @digits) and has_no_digit(@description.plus, @digits)
  claim has_no_digit(@description.percent, @digits)
  claim has_no_digit(@description.range_separator, @digits)
  claim has_no_digit(@description.approximately, @digits)
  claim separators_have_no_digit(@separators, @digits)
  claim separators_have_no_digit(@money_separators, @digits)
  claim pattern_has_no_digit(@plain, @digits) and pattern_has_no_digit(@percent, @digits)
  claim pattern_has_no_digit(@currency, @digits) and pattern_has_no_digit(@accounting, @digits)
  claim every row in @short_forms.rows { row_has_no_digit(row, @digits) }
  claim every row in @long_forms.rows { row_has_no_digit(row, @digits) }

// Checks all of a description, so that formatting can't fail. It refuses digits, separators and
// signs that a reader couldn't tell apart. If there are several faults, the first check that finds
// one gives the reason.
pub fn Locale.new(take description: Description) -> Locale fails InvalidLocale {
  // The digits, marks and separators that it writes are the ones that were described.
  spec given = old description
  claim if succeeds {
    result.description == given
      and result.digits == given.digits.char_list()
      and result.separators == Separators { decimal: given.decimal, group: given.group }
      and result.money_separators.decimal == (given.currency_decimal else given.decimal)
      and result.money_separators.group == (given.currency_group else given.group)
  }

  digits = read_digits(description.digits)
  check_mark("minus", description.minus, digits)
  check_mark("plus", description.plus, digits)
  check_mark("percent", description.percent, digits)
  check_mark("range_separator", description.range_separator, digits)
  check_mark("approximately", description.approximately, digits)
  check_visible("percent", description.percent)
  check_visible("range_separator", description.range_separator)
  check_visible("approximately", description.approximately)
  check_differs("plus", description.plus, "minus", description.minus)

  separators = read_separators(:usual, description.decimal, description.group, digits)
  check_range_separator(description.range_separator, :usual, separators)
  money_decimal = description.currency_decimal else description.decimal
  money_group = description.currency_group else description.group
  money_separators = read_separators(:money, money_decimal, money_group, digits)
  check_range_separator(description.range_separator, :money, money_separators)

  accounting_pattern = description.accounting_pattern else description.currency_pattern
  plain = read_pattern("plain_pattern", description.plain_pattern, none, digits)
  percent = read_pattern("percent_pattern", description.percent_pattern, :percent, digits)
  currency = read_pattern("currency_pattern", description.currency_pattern, :currency, digits)
  accounting = read_pattern("accounting_pattern", accounting_pattern, :currency, digits)
  plurals = Plurals(description.plural_rules) catch problem {
    refuse("plural_rules", :bad_plural_rule(problem))
  }

  short_forms = read_forms("short_forms", description.short_forms, plurals, no_short_forms, digits)
  long_forms = read_forms("long_forms", description.long_forms, plurals, short_forms, digits)
  locale = Locale {
    description,
    digits,
    separators,
    money_separators,
    plain,
    percent,
    currency,
    accounting,
    plurals,
    short_forms,
    long_forms,
  }

  locale.check_frames()
  locale
}
