// What it means for a Locale to add no digit to a number. Only claims use these, and they're kept
// apart from the checks in fields.stet so that one slip can't change both.

part of locale

// Whether a reader finds exactly these digits in the text, in this order, whatever the labels say.
spec fn Locale.shows(self, text: [u8], digits: [Digit]) -> Bool {
  is_utf8(text)
    and utf8_chars(text).filter(code => is_digit_code(code, @digits))
      == digits.map(digit => Int(@digits[digit]))
}

// Whether a code point is one of the locale's digits, or a digit of any other script.
spec fn is_digit_code(code: Int, digits: [Char]) -> Bool {
  0 <= code < 0x11_0000
    and Char.of(u32(code)) is some(char)
    and (digits.has(char) or unicode.is_digit(char))
}

spec fn are_all_different(chars: [Char]) -> Bool {
  every i in 0..chars.size {
    every j in 0..i { chars[j] != chars[i] }
  }
}

spec fn has_no_digit(text: Str, digits: [Char]) -> Bool {
  every char in text.char_list() { not is_digit_code(Int(char), digits) }
}

spec fn tokens_have_no_digit(tokens: [Token], digits: [Char]) -> Bool {
  every token in tokens {
    if token is :literal(char) { not is_digit_code(Int(char), digits) }
  }
}

spec fn affixes_have_no_digit(affixes: Affixes, digits: [Char]) -> Bool {
  tokens_have_no_digit(affixes.prefix, digits) and tokens_have_no_digit(affixes.suffix, digits)
}

spec fn pattern_has_no_digit(pattern: Pattern, digits: [Char]) -> Bool {
  affixes_have_no_digit(pattern.unsigned, digits)
    and affixes_have_no_digit(pattern.negative, digits)
    and affixes_have_no_digit(pattern.positive, digits)
}

spec fn separators_have_no_digit(separators: Separators, digits: [Char]) -> Bool {
  has_no_digit(separators.decimal, digits) and has_no_digit(separators.group, digits)
}

spec fn row_has_no_digit(row: Row, digits: [Char]) -> Bool {
  wording_has_no_digit(row.usual, digits)
    and every wording in row.plurals { wording_has_no_digit(wording, digits) }
}

spec fn wording_has_no_digit(wording: Wording, digits: [Char]) -> Bool {
  has_no_digit(wording.prefix, digits) and has_no_digit(wording.suffix, digits)
}
