// Tries Unicode's characters in the places of a description where a reader has to recognize them.

import numberformat { Description, Locale, ShortForm }
import unicode
import ./helpers { chars_in }

fn is_accepted(description: Description) -> Bool {
  _ = Locale(description) catch _ { return false }
  true
}

test "no control, format character or space can carry a meaning alone" {
  for char in ["Cc", "Cf", "Z"].flat_map(chars_in) {
    mark = "{char}"
    descriptions = [
      Description { digits: "{mark}123456789" },
      Description { decimal: mark },
      Description { currency_decimal: mark },
      Description { minus: mark },
      Description { percent: mark },
      Description { range_separator: mark },
      Description { approximately: mark },
      Description { plain_pattern: "0;0{mark}" },
      Description { short_forms: [thousands("0K"), millions("0K{mark}")] },
    ]

    expect descriptions.filter(is_accepted) == []
  }
}

fn thousands(pattern: Str) -> ShortForm { ShortForm { magnitude: 3, pattern } }

fn millions(pattern: Str) -> ShortForm { ShortForm { magnitude: 6, pattern } }

const letters = "ABCDEFGHIJ"

fn with_digit(char: Char, value: Int) -> Description {
  Description { digits: "{letters[..value]}{char}{letters[value + 1..]}" }
}

test "a character that reads as a decimal number can only stand for that number" {
  for char in chars_in("N") {
    read_as = unicode.nfkc("{char}").to_int() else continue
    for value in 0..10 {
      expect is_accepted(with_digit(char, value)) == (value == read_as)
    }
  }
}

test "no variant of one digit can be another" {
  for char in ["Lu", "Lm", "Nl", "So"].flat_map(chars_in) {
    plain = unicode.nfkc("{char}")
    if letters.contains(plain) and plain != "A" { expect not is_accepted(with_digit(char, 0)) }
  }
}

test "no punctuation, accent or operator can be a digit" {
  descriptions = ["P", "M", "Sm", "Sc", "Sk"].flat_map(chars_in).map(char => with_digit(char, 0))
  expect descriptions.filter(is_accepted) == []
}

test "any script's digits are accepted, and so are numerals that Unicode doesn't call digits" {
  decimal = chars_in("Nd").chunks(10).map(row => Text.from_chars(row))
  for digits in decimal
      + ["〇一二三四五六七八九", "零壹贰叁肆伍陆柒捌玖", "⁰¹²³⁴⁵⁶⁷⁸⁹", "⠚⠁⠃⠉⠙⠑⠋⠛⠓⠊"] {
    expect is_accepted(Description { digits })
  }
}
