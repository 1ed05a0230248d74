// Reads and checks a description's fields. What they write together is checked in frames.stet.

part of locale

fn read_digits(text: Str) -> List<Char> fails InvalidLocale {
  claim if succeeds {
    result.size == 10 and not result.has(' ') and not result.has('\u{a0}')
  }

  claim if succeeds { not result.has('\u{2068}') and not result.has('\u{2069}') }
  claim if succeeds { result == text.char_list() and are_all_different(result) }

  digits = text.char_list()
  if digits.size != 10 or not digits.all(is_visible) { refuse("digits", :not_ten_digits) }

  var looks = List<Char>()
  for at, char in digits {
    invariant looks.size == at and are_all_different(looks)
    invariant every i in 0..at { look_as_digit(digits[i]) == looks[i] }

    look = look_as_digit(char) else refuse("digits", :not_ten_digits)

    // "1234567890" would write 5 as 6.
    if not can_stand_for(char, at) or looks.has(look) { refuse("digits", :not_ten_digits) }
    looks.push(look)
  }

  digits
}

// Checks a character that's written beside a number's digits.
fn check_char(field: Str, char: Char, digits: [Char]) fails InvalidLocale {
  claim if succeeds { not is_digit_code(Int(char), digits) }

  if reads_as_digit(char, digits) { refuse(field, :has_digit) }
  if disturbs_digits(char) { refuse(field, :disturbs_digits) }
}

fn check_mark(field: Str, mark: Str, digits: [Char]) fails InvalidLocale {
  claim if succeeds { has_no_digit(mark, digits) }

  if mark.is_empty() { refuse(field, :empty) }
  for char in mark.chars { check_char(field, char, digits) }
}

fn check_separator(field: Str, mark: Str, digits: [Char]) fails InvalidLocale {
  check_mark(field, mark, digits)
  if mark.chars.any(is_direction_mark) { refuse(field, :disturbs_digits) }
}

fn check_visible(field: Str, mark: Str) fails InvalidLocale {
  if look_of(mark).is_empty() { refuse(field, :invisible) }
}

fn check_differs(field: Str, mark: Str, other_field: Str, other: Str) fails InvalidLocale {
  if look_of(mark) == look_of(other) { refuse(field, :same_as(other_field)) }
}

// Three marks can come between digits, and a reader has to know which is which. Only the one for
// groups may be a space, since it doesn't change the number.
fn read_separators(
  description: Description,
  field_prefix: Str,
  decimal: Str,
  group: Str,
  digits: [Char],
) -> Separators fails InvalidLocale {
  claim if succeeds { result.decimal == decimal and result.group == group }
  claim if succeeds { separators_have_no_digit(result, digits) }

  decimal_field = "{field_prefix}decimal"
  group_field = "{field_prefix}group"
  check_separator(decimal_field, decimal, digits)
  check_separator(group_field, group, digits)
  check_visible(decimal_field, decimal)
  check_differs(group_field, group, decimal_field, decimal)
  check_differs("range_separator", description.range_separator, decimal_field, decimal)
  check_differs("range_separator", description.range_separator, group_field, group)
  Separators { decimal, group }
}

// `symbol` is the one that the pattern has to have, with each sign.
fn read_pattern(field: Str, text: Str, symbol: Token?, digits: [Char]) -> Pattern
    fails InvalidLocale {
  claim if succeeds { pattern_has_no_digit(result, digits) }

  pattern = Pattern.parse(text) catch problem { refuse(field, :bad_pattern(problem)) }
  check_affixes(field, pattern.unsigned, symbol, digits)
  check_affixes(field, pattern.negative, symbol, digits)
  check_affixes(field, pattern.positive, symbol, digits)
  pattern
}

fn check_affixes(field: Str, affixes: Affixes, symbol: Token?, digits: [Char]) fails InvalidLocale {
  claim if succeeds { affixes_have_no_digit(affixes, digits) }

  for token in affixes.prefix + affixes.suffix {
    if token is :literal(char) { check_char(field, char, digits) }
  }

  for token in [Token.percent, Token.currency] {
    if affixes.count(token) != if symbol == token { 1 } else { 0 } { refuse(field, :wrong_symbols) }
  }
}

// `other` is the table that's been read already.
fn read_forms(
  field: Str,
  forms: [ShortForm],
  plurals: Plurals,
  other: ShortForms,
  digits: [Char],
) -> ShortForms fails InvalidLocale {
  claim if succeeds {
    every row in result.rows { row_has_no_digit(row, digits) }
  }

  short_forms = ShortForms(forms, plurals, other) catch problem {
    refuse_row(field, problem.magnitude, problem.fault)
  }

  for row in short_forms.rows {
    for wording in row.wordings() {
      check_word(field, row.magnitude, wording.prefix, digits)
      check_word(field, row.magnitude, wording.suffix, digits)
    }
  }

  short_forms
}

fn check_word(field: Str, magnitude: u16, word: Str, digits: [Char]) fails InvalidLocale {
  claim if succeeds { has_no_digit(word, digits) }

  for char in word.chars {
    if reads_as_digit(char, digits) { refuse_row(field, magnitude, :has_digit) }
    if disturbs_digits(char) { refuse_row(field, magnitude, :disturbs_digits) }
  }
}
