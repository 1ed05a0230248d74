// Which characters can be a locale's digits, and in which places.

import numberformat { Description, InvalidLocale, Locale }
import unicode
import ./helpers { chars_in, formatted, is_accepted, verdict }

test "there have to be ten different digits" {
  digits = each("", "012345678", "0123456780", "0123456789A", "01234567899")
  expect Locale(Description { digits }) fails InvalidLocale {
    field: "digits",
    problem: :not_ten_digits,
  }
}

test "each digit has to stand for itself" {
  digits = each("1234567890", "9876543210", "0123456798", "١٠٢٣٤٥٦٧٨٩")
  expect verdict(Description { digits }) == "digits not_ten_digits"
}

test "so does a numeral that Unicode doesn't call a digit" {
  digits = each(
    "一二三四五六七八九〇",
    "〇一二三四六五七八九",
    "壹贰叁肆伍陆柒捌玖零",
    "❶❷❸❹❺❻❼❽❾⓿",
    "➀➁➂➃➄➅➆➇➈➉",
    "፩፪፫፬፭፮፯፰፱፲",
    "〡〢〣〤〥〦〧〨〩〇",
  )

  expect verdict(Description { digits }) == "digits not_ten_digits"
}

fn five_in(digits: Text) -> Text { formatted("5", description: Description { digits }).text }

test five_in {
  "〇一二三四五六七八九" => "五"
  "零壹贰叁肆伍陆柒捌玖" => "伍"
  "⓪①②③④⑤⑥⑦⑧⑨"           => "⑤"
  "abcdefghij"           => "f"
}

test "a digit can't be invisible, or look like a minus" {
  zero = each(" ", "\u{200e}", "−")
  expect verdict(Description { digits: "{zero}123456789" }) == "digits not_ten_digits"
}

test "digits are compared by how they look" {
  digits = each("¹⁰²³⁴⁵⁶⁷⁸⁹", "AＡ23456789", "．123456789", "⁻123456789", "\u{301}123456789")
  expect verdict(Description { digits }) == "digits not_ten_digits"
}

const letters = "ABCDEFGHIJ"

fn with_digit(char: Char, value: Int) -> Description {
  Description { digits: "{letters[..value]}{char}{letters[value + 1..]}" }
}

test "a character that reads as a decimal number can only stand for that number" {
  for char in chars_in("N") {
    read_as = unicode.nfkc("{char}").to_int() else continue
    for value in 0..10 {
      expect is_accepted(with_digit(char, value)) == (value == read_as)
    }
  }
}

fn places_for(char: Char) -> List<Int> {
  List.filled_by(10, value => value).filter(value => is_accepted(with_digit(char, value)))
}

// Each has the everyday and financial ways to write its position's value.
const chinese: List<Text> = [
  "〇零", "一壹壱弌", "二贰貳貮弐弍两兩", "三叁叄參参弎", "四肆", "五伍", "六陆陸", "七柒", "八捌",
  "九玖",
]

const chinese_above_nine = "十拾廿卅百佰千仟万萬亿億兆"
const decimal_digits: List<Char> = chars_in("Nd")

test "any numeral stands for its own value, or for none" {
  for char in chars_in(each("N", "So", "Han")) {
    plain = unicode.nfkc("{char}")
    as_chinese = chinese.find_where(ways => ways.contains(plain))
    is_numeral = unicode.category(char).label[0] == 'N'
      or as_chinese is not none
      or chinese_above_nine.contains(plain)
    if not is_numeral { continue }

    value = as_chinese else plain.to_int() else decimal_digits.find(char).map(at => at % 10)
    expected: List<Int> = if value is some(own) and own <= 9 { [own] } else { [] }
    expect (char, places_for(char)) == (char, expected)
  }
}

test "any other letter or picture can stand for any digit" {
  expect places_for(each('x', 'V', 'α', 'א', '甲', '○', '★')).size == 10
}

test "no variant of one digit can be another" {
  for char in ["Lu", "Lm", "Nl", "So"].flat_map(chars_in) {
    plain = unicode.nfkc("{char}")
    if letters.contains(plain) and plain != "A" { expect not is_accepted(with_digit(char, 0)) }
  }
}

test "no punctuation, accent or operator can be a digit" {
  descriptions = ["P", "M", "Sm", "Sc", "Sk"].flat_map(chars_in).map(char => with_digit(char, 0))
  expect descriptions.filter(is_accepted) == []
}

test "any script's digits are accepted, and so are numerals that Unicode doesn't call digits" {
  decimal = chars_in("Nd").chunks(10).map(row => Text.from_chars(row))
  for digits in decimal
      + ["〇一二三四五六七八九", "零壹贰叁肆伍陆柒捌玖", "⁰¹²³⁴⁵⁶⁷⁸⁹", "⠚⠁⠃⠉⠙⠑⠋⠛⠓⠊"] {
    expect is_accepted(Description { digits })
  }
}
