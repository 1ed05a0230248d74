// Tries Unicode's characters in the places of a description where a reader has to recognize them.

import numberformat { Description }
import unicode
import ./helpers { chars_in, is_accepted, with_rows }

test "no control, format character or space can carry a meaning alone" {
  for char in ["Cc", "Cf", "Z"].flat_map(chars_in) {
    mark = "{char}"
    descriptions = [
      Description { digits: "{mark}123456789" },
      Description { decimal: mark },
      Description { currency_decimal: mark },
      Description { minus: mark },
      Description { percent: mark },
      Description { range_separator: mark },
      Description { approximately: mark },
      Description { plain_pattern: "0;0{mark}" },
      with_rows([(3, "0K"), (6, "0K{mark}")]),
    ]

    expect descriptions.filter(is_accepted) == []
  }
}

const letters = "ABCDEFGHIJ"

fn with_digit(char: Char, value: Int) -> Description {
  Description { digits: "{letters[..value]}{char}{letters[value + 1..]}" }
}

test "a character that reads as a decimal number can only stand for that number" {
  for char in chars_in("N") {
    read_as = unicode.nfkc("{char}").to_int() else continue
    for value in 0..10 {
      expect is_accepted(with_digit(char, value)) == (value == read_as)
    }
  }
}

fn places_for(char: Char) -> List<Int> {
  List.filled_by(10, value => value).filter(value => is_accepted(with_digit(char, value)))
}

// Each has the everyday and financial ways to write its position's value.
const chinese: List<Text> = [
  "〇零", "一壹壱弌", "二贰貳貮弐弍两兩", "三叁叄參参弎", "四肆", "五伍", "六陆陸", "七柒", "八捌",
  "九玖",
]

const chinese_above_nine = "十拾廿卅百佰千仟万萬亿億兆"
const decimal_digits: List<Char> = chars_in("Nd")

test "any numeral stands for its own value, or for none" {
  for char in chars_in(each("N", "So", "Han")) {
    plain = unicode.nfkc("{char}")
    as_chinese = chinese.find_where(ways => ways.contains(plain))
    is_numeral = unicode.category(char).label[0] == 'N'
      or as_chinese is not none
      or chinese_above_nine.contains(plain)
    if not is_numeral { continue }

    value = as_chinese else plain.to_int() else decimal_digits.find(char).map(at => at % 10)
    expected: List<Int> = if value is some(own) and own <= 9 { [own] } else { [] }
    expect (char, places_for(char)) == (char, expected)
  }
}

test "any other letter or picture can stand for any digit" {
  expect places_for(each('x', 'V', 'α', 'א', '甲', '○', '★')).size == 10
}

test "no variant of one digit can be another" {
  for char in ["Lu", "Lm", "Nl", "So"].flat_map(chars_in) {
    plain = unicode.nfkc("{char}")
    if letters.contains(plain) and plain != "A" { expect not is_accepted(with_digit(char, 0)) }
  }
}

test "no punctuation, accent or operator can be a digit" {
  descriptions = ["P", "M", "Sm", "Sc", "Sk"].flat_map(chars_in).map(char => with_digit(char, 0))
  expect descriptions.filter(is_accepted) == []
}

test "any script's digits are accepted, and so are numerals that Unicode doesn't call digits" {
  decimal = chars_in("Nd").chunks(10).map(row => Text.from_chars(row))
  for digits in decimal
      + ["〇一二三四五六七八九", "零壹贰叁肆伍陆柒捌玖", "⁰¹²³⁴⁵⁶⁷⁸⁹", "⠚⠁⠃⠉⠙⠑⠋⠛⠓⠊"] {
    expect is_accepted(Description { digits })
  }
}
