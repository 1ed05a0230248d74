// Compact amounts under 1000, which keep their currency's places.

import locales { de_de, en_us, ja_jp }
import numberformat { Currency, Locale, Number, Options, PluralCategory }
import ./helpers { formatted, labeled, with_rows }

fn compact(symbol: Str, places: Size = 2) -> Options {
  Options { style: :currency(Currency(symbol, places)), is_compact: true }
}

const dollars = compact("$")
const whole_dollars = compact("$", places: 0)
const euros = compact("€")
const accounts = Options { ..dollars, style: :accounting(Currency("$")) }

fn english(value: Str, options: Options) -> Text { formatted(value, options, en_us).text }

test english {
  "1.5", dollars                                     => "$1.50"
  "12", dollars                                      => "$12.00"
  "19.99", dollars                                   => "$19.99"
  "123.456", dollars                                 => "$123.46"
  "750.5", dollars                                   => "$750.50"
  "-750.5", dollars                                  => "-$750.50"
  "0", dollars                                       => "$0.00"
  "0.004", dollars                                   => "$0.00"
  "-0.004", dollars                                  => "$0.00"
  "1000", dollars                                    => "$1K"
  "1234.56", dollars                                 => "$1.2K"
  "2500000", dollars                                 => "$2.5M"
  "2.345", dollars                                   => "$2.34"
  "2.345", Options { ..dollars, rounding: :half_up } => "$2.35"
  "2.349", Options { ..dollars, rounding: :down }    => "$2.34"
  "1.5", compact("KWD", places: 3)                   => "KWD\u{a0}1.500"
  "-19.9", accounts                                  => "($19.90)"
  "-1500", accounts                                  => "($1.5K)"
}

test "other numbers, and amounts with a precision, don't get a currency's places" {
  expect english("19.99", Options { ..dollars, precision: :whole_or_significant(2) }) == "$20"
  expect english("1.5", Options { is_compact: true }) == "1.5"
  expect english("0.1234", Options { is_compact: true, style: :percent }) == "12%"
}

test "a small debt has its usual parts" {
  expect labeled(formatted("-19.9", accounts, en_us))
    == "literal[(] symbol[$] integer[19] decimal[.] fraction[90] literal[)]"
}

test "yen have no places" {
  yen = compact("¥", places: 0)
  expect formatted("1.5", yen, ja_jp).text == "¥2"
  expect formatted("12345", yen, ja_jp).text == "¥1.2万"
}

fn german(value: Str, is_long: Bool) -> Text {
  formatted(value, Options { ..euros, is_long }, de_de).text
}

test german {
  "19.9", false    => "19,90\u{a0}€"
  "19.9", true     => "19,90\u{a0}€"
  "999.995", false => "1000,00\u{a0}€"
  "999.995", true  => "1 Tausend\u{a0}€"
  "1000", false    => "1000\u{a0}€"
  "-1000.4", false => "-1000\u{a0}€"
  "1234.56", false => "1235\u{a0}€"
  "1234.56", true  => "1,2 Tausend\u{a0}€"
}

test "an amount gets the word for 1000 only if it rounds to 1000 in its currency's places" {
  expect english("999.5", dollars) == "$999.50"
  expect english("999.994999", dollars) == "$999.99"
  expect english("999.995", dollars) == "$1K"
  expect english("-999.995", accounts) == "($1K)"
  expect english("999.999", Options { ..dollars, rounding: :down }) == "$999.99"
  expect english("999.991", Options { ..dollars, rounding: :up }) == "$1K"
  expect english("-999.991", Options { ..dollars, rounding: :ceiling }) == "-$999.99"
  expect english("999.5", whole_dollars) == "$1K"
}

// It has a word for tens, and writes hundreds in full.
const tens = with_rows([(1, "0t"), (2, "0")])

fn in_tens(value: Str, options: Options) -> Text { formatted(value, options, tens).text }

test in_tens {
  "9.6", dollars       => "$9.60"
  "9.6", whole_dollars => "$1t"
  "9.996", dollars     => "$1t"
  "15.25", dollars     => "$1.5t"
  "99.996", dollars    => "$100.00"
  "150", dollars       => "$150.00"
}

test "a noun goes by the places that are shown" {
  (options, text, category) =
    each((dollars, "$1.00", PluralCategory.other), (whole_dollars, "$1", PluralCategory.one))
  expect english("1", options) == text
  expect Locale(en_us).plural_category(Number.of_int(1), options) == category
}
