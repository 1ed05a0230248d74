// Reads and checks a description's fields. What they write together is checked in frames.stet.

part of locale

fn read_digits(text: Str) -> List<Char> fails InvalidLocale {
  claim if succeeds {
    result.size == 10 and not result.has(' ') and not result.has('\u{a0}')
  }

  claim if succeeds { not result.has('\u{2068}') and not result.has('\u{2069}') }
  claim if succeeds { result == text.char_list() and are_all_different(result) }

  digits = text.char_list()
  if digits.size != 10 or not digits.all(is_visible) { refuse("digits", :not_ten_digits) }

  var looks = List<Char>()
  for at, char in digits {
    invariant looks.size == at and are_all_different(looks)
    invariant every i in 0..at { look_as_digit(digits[i]) == looks[i] }

    look = look_as_digit(char) else refuse("digits", :not_ten_digits)

    // "1234567890" would write 5 as 6.
    if not can_stand_for(char, at) or looks.has(look) { refuse("digits", :not_ten_digits) }
    looks.push(look)
  }

  digits
}

// Returns what's wrong with writing a character beside a number's digits.
fn harm_of_char(char: Char, digits: [Char]) -> Harm? {
  claim if result is none { not is_digit_code(Int(char), digits) }

  if reads_as_digit(char, digits) { return :has_digit }
  if disturbs_digits_in_description(char) { :disturbs_digits } else { none }
}

fn harm_of_text(text: Str, digits: [Char]) -> Harm? {
  claim if result is none { has_no_digit(text, digits) }

  for char in text.chars {
    if harm_of_char(char, digits) is some(harm) { return harm }
  }

  none
}

fn harm_of_wording(wording: Wording, digits: [Char]) -> Harm? {
  claim if result is none { wording_has_no_digit(wording, digits) }

  harm_of_text(wording.prefix, digits) else harm_of_text(wording.suffix, digits)
}

fn check_mark(field: Str, mark: Str, digits: [Char]) fails InvalidLocale {
  claim if succeeds { has_no_digit(mark, digits) }

  if mark.is_empty() { refuse(field, :empty) }
  if harm_of_text(mark, digits) is some(harm) { refuse(field, harm.in_field) }
}

fn check_separator(field: Str, mark: Str, digits: [Char]) fails InvalidLocale {
  check_mark(field, mark, digits)
  if mark.chars.any(is_direction_mark) { refuse(field, :disturbs_digits) }
}

fn check_visible(field: Str, mark: Str) fails InvalidLocale {
  if look_of(mark).is_empty() { refuse(field, :invisible) }
}

fn check_differs(field: Str, mark: Str, other_field: Str, other: Str) fails InvalidLocale {
  if look_of(mark) == look_of(other) { refuse(field, :same_as(other_field)) }
}

// A description has two pairs of separators, in these fields.
table SeparatorFields | decimal: Str       | group: Str {
  usual               | "decimal"          | "group"
  money               | "currency_decimal" | "currency_group"
}

// Only the separator for groups may be a space, since it doesn't change the number.
fn read_separators(fields: SeparatorFields, decimal: Str, group: Str, digits: [Char]) -> Separators
    fails InvalidLocale {
  claim if succeeds { result.decimal == decimal and result.group == group }
  claim if succeeds { separators_have_no_digit(result, digits) }

  check_separator(fields.decimal, decimal, digits)
  check_separator(fields.group, group, digits)
  check_visible(fields.decimal, decimal)
  check_differs(fields.group, group, fields.decimal, decimal)
  Separators { decimal, group }
}

// A range's separator comes between digits too, so it mustn't make the range look like one number.
fn check_range_separator(mark: Str, fields: SeparatorFields, separators: Separators)
    fails InvalidLocale {
  check_differs("range_separator", mark, fields.decimal, separators.decimal)
  check_differs("range_separator", mark, fields.group, separators.group)
}

// `symbol` is the one that the pattern has to have, with each sign.
fn read_pattern(field: Str, text: Str, symbol: Token?, digits: [Char]) -> Pattern
    fails InvalidLocale {
  claim if succeeds { pattern_has_no_digit(result, digits) }

  pattern = Pattern.parse(text) catch problem { refuse(field, :bad_pattern(problem)) }
  check_affixes(field, pattern.unsigned, symbol, digits)
  check_affixes(field, pattern.negative, symbol, digits)
  check_affixes(field, pattern.positive, symbol, digits)
  pattern
}

fn check_affixes(field: Str, affixes: Affixes, symbol: Token?, digits: [Char]) fails InvalidLocale {
  claim if succeeds { affixes_have_no_digit(affixes, digits) }

  for token in affixes.prefix + affixes.suffix {
    if token is :literal(char) and harm_of_char(char, digits) is some(harm) {
      refuse(field, harm.in_field)
    }
  }

  for token in [Token.percent, Token.currency] {
    if affixes.count(token) != if symbol == token { 1 } else { 0 } { refuse(field, :wrong_symbols) }
  }
}

// `other` is the table that's been read already.
fn read_forms(
  field: Str,
  forms: [ShortForm],
  plurals: Plurals,
  other: ShortForms,
  digits: [Char],
) -> ShortForms fails InvalidLocale {
  claim if succeeds {
    every row in result.rows { row_has_no_digit(row, digits) }
  }

  short_forms = ShortForms(forms, plurals, other) catch problem {
    refuse_row(field, problem.magnitude, problem.fault)
  }

  for row in short_forms.rows {
    for wording in row.wordings() {
      if harm_of_wording(wording, digits) is some(harm) {
        refuse_row(field, row.magnitude, harm.in_row)
      }
    }
  }

  short_forms
}
