// The category that a caller is given for a noun of their own.

import numberformat {
  Description, Locale, Number, Options, PluralCategory, PluralRules, Precision, ShortForm,
}

const exact = Options { precision: :exact }

const short_forms: List<ShortForm> = [
  ShortForm { magnitude: 3, pattern: "0K" },
  ShortForm { magnitude: 6, pattern: "0M" },
  ShortForm { magnitude: 10, pattern: "00B" },
  ShortForm { magnitude: 12, pattern: "0" },
]

fn category(value: Str, plural_rules: PluralRules, options: Options = exact) -> PluralCategory {
  Locale(Description { plural_rules, short_forms }).plural_category(Number.parse(value), options)
}

fn holds_with(rule: Str, value: Str, options: Options) -> Bool {
  category(value, PluralRules { one: rule }, options) is :one
}

// The value is shown with the places that it's written with.
fn holds(rule: Str, value: Str) -> Bool {
  places = value.cut('.').1?.size else 0
  holds_with(rule, value, Options { precision: Precision.of(:places(places, places)) })
}

test holds {
  "i = 12 and v = 4 and f = 340 and w = 3 and t = 34", "-12.0340" => true
  "n = 7 and v = 2 and f = 0 and w = 0 and t = 0", "7.00"   => true
  "n = 0 and i = 0 and v = 0 and f = 0 and e = 0 and c = 0", "0" => true
  "n = 3..10", "3.0"                                        => true
  "n = 3..10", "10"                                         => true
  "n = 3..10", "11"                                         => false
  "n = 3..10", "3.5"                                        => false
  "n != 3..10", "3.5"                                       => true
  "i = 3..10", "3.5"                                        => true
  "n % 10 = 3", "13.0"                                      => true
  "n % 10 = 3,4", "13.5"                                    => false
  "n != 1,5..6", "5"                                        => false
  "v % 2 = 1 and f % 7 = 1 and w % 2 = 0 and t % 7 = 5", "0.120" => true
  "n = 1 or n = 2 and v = 1", "1"                           => true
  "v = 1 and n = 2 or n = 1", "2"                           => false
  "n = 999999999", "999999999"                              => true
  "n = 0..999999999", "1000000000"                          => false
  "i = 1", "18446744073709551617"                           => false
  "i % 7 = 3", "18446744073709551617"                       => true
  "f = 1 and v = 22", "0.0000000000000000000001"            => true
  "t = 1 and f != 0..999999999", "0.1000000000000000000000" => true
}

test "the first rule that holds gives the category" {
  rules = PluralRules {
    zero: "n = 0",
    one: "n = 0..1",
    two: "n = 0..2",
    few: "n = 0..3",
    many: "n = 0..4",
  }

  expect ["0", "1", "2", "3", "4", "5"].map(value => category(value, rules)) == PluralCategory.all
  expect category("1", PluralRules {}) == :other
}

test "the digits are judged as they're rounded, scaled and padded" {
  expect holds_with("n = 1 and v = 0", each("1.0004", "-0.9996"), Options {})
  expect holds_with("n = 1", "1.9999", Options { precision: :places(0, 0), rounding: :down })
  expect holds_with("n = 1", "0.01", Options { style: :percent })
  expect holds_with("n = 1", "1", Options { min_integer_digits: 30 })
  expect holds_with("n = 1500000 and e = 0", "1500000", Options {})
}

test "a compact number counts in full" {
  compact = Options { is_compact: true }
  expect holds_with("n = 1500000 and v = 0 and e = 6 and c = 6", "1534567", compact)
  expect holds_with("n = 1000000 and e = 6", "999999", compact)
  expect holds_with("n = 12 and e = 0", "12.3", compact)

  // The power is the word's, and not the row's magnitude.
  expect holds_with("n % 100000007 = 99999167 and e = 9", "12e9", compact)
  expect holds_with("e = 0", "12e12", compact)
}

test "places that the point doesn't pass still count" {
  one_place = Options { is_compact: true, precision: :places(1, 1) }
  five_places = Options { is_compact: true, precision: :places(5, 5) }
  expect holds_with("n = 1000 and v = 0", "1000", one_place)
  expect holds_with("i = 1234 and v = 2 and f = 50 and t = 5 and e = 3", "1234.5", five_places)
}
