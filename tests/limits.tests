// Answers that could surprise a reader, and that README.md warns of. If one changes, so must that.

import locales { en_us, es_es }
import numberformat { Currency, Description, Options }
import ./helpers { formatted, formatted_range, with_rows }

const dollars = Options { style: :currency(Currency("$")) }

test "an invisible character beside the symbol takes away the no-break space" {
  description = Description { ..en_us, currency_pattern: "¤\u{200e}#,##0.00" }
  expect formatted("5", Options { style: :currency(Currency("API3")) }, description).text
    == "API3\u{200e}5.00"
}

test "a small amount that rounds from a word into a row without one can lose its places" {
  description = with_rows([(2, "0h"), (3, "0")], en_us)
  expect formatted("996.25", Options { ..dollars, is_compact: true }, description).text == "$1000"
}

test "a credit with a plus takes the negative pattern's words" {
  description = Description { ..en_us, currency_pattern: "¤#,##0.00 CR;-¤#,##0.00 DR" }
  expect formatted("5", Options { ..dollars, sign: :always }, description).text == "+$5.00 DR"
}

test "a loss that rounds to zero gets a plus" {
  expect formatted("-0.004", Options { style: :percent, sign: :always }, en_us).text == "+0%"
}

test "hiding the sign doesn't remove a pattern's own plus" {
  description = Description { ..en_us, plain_pattern: "+0;-0" }
  expect formatted("-5", Options { sign: :hidden }, description).text == "+5"
}

test "a range with no symbol can be misread, though both ends have a word" {
  long = Options { is_compact: true, is_long: true }
  expect formatted_range("2000", "5000000000", long, es_es).text == "2 mil - 5 mil millones"
}

test "one style's debt can look like another's credit" {
  description = Description {
    ..en_us,
    currency_pattern: "¤0 dr;¤0 cr",
    accounting_pattern: "¤0;¤0 dr",
  }

  accounts = Options { style: :accounting(Currency("$")) }
  expect formatted("5", dollars, description).text == "$5.00 dr"
  expect formatted("-5", accounts, description).text == "$5.00 dr"
}
