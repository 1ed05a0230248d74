// A float of either size counts as the digits that it prints as.

import locales { en_us }
import numberformat { Currency, Locale, Number, Options }

const dollars = Options { style: :currency(Currency("$")) }

fn written(number: Number?, options: Options) -> Text {
  Locale(en_us).format(number else return "no number", options).text
}

fn narrow(value: F32, options: Options) -> Text { written(Number.of_float(value), options) }

test narrow {
  19.99, Options { ..dollars, rounding: :down } => "$19.99"
  0.1, Options { ..dollars, rounding: :up }     => "$0.10"
  2.675, dollars                                => "$2.68"
  123456.7, Options {}                          => "123,456.7"
  0.0 / 0.0, dollars                            => "no number"
  F32.infinity(), dollars                       => "no number"
  -F32.infinity(), dollars                      => "no number"
}

test "a 64-bit float keeps all its digits, even if it equals a 32-bit one" {
  number = Number.of_float(19.989999771118164)
  expect written(number, Options { ..dollars, rounding: :down }) == "$19.98"
}

// NaN and the infinities print as words.
fn number_in(printed: Str) -> Number? {
  Number.parse(printed) catch _ { none }
}

test "any 32-bit float is the number that it prints as" (bits: u32) {
  value = F32.from_bits(bits)
  expect Number.of_float(value) == number_in("{value}")
}

test "any 64-bit float is the number that it prints as" (bits: u64) {
  value = F64.from_bits(bits)
  expect Number.of_float(value) == number_in("{value}")
}
