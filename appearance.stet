// What a reader makes of a text, whatever it's labeled as.

import unicode

// A reader takes any script's digits as part of a number, and not only the locale's own.
pub fn reads_as_digit(char: Char, locale_digits: [Char]) -> Bool {
  locale_digits.has(char) or unicode.is_digit(char)
}

// A control character can erase digits or break their line, and U+202E writes 1234 as 4321.
pub fn disturbs_digits(char: Char) -> Bool {
  char == '\u{202e}'
    or (char != '\t'
      and unicode.category(char) is :control | :line_separator | :paragraph_separator)
}

// Between two runs of digits, one of these can make them swap places on the screen.
pub fn is_direction_mark(char: Char) -> Bool {
  char is '\u{61c}' | '\u{200e}' | '\u{200f}' | '\u{202a}'..='\u{202e}' | '\u{2066}'..='\u{2069}'
}
