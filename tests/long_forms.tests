import numberformat { Description, Locale, Number, Options, PluralRules, ShortForm }
import ./helpers { formatted, rows }

const long = Options { is_compact: true, is_long: true }

const russian = Description {
  plural_rules: PluralRules {
    one: "v = 0 and i % 10 = 1 and i % 100 != 11",
    many: "v = 0 and i % 10 = 0,5..9 or v = 0 and i % 100 = 11..14",
  },
  long_forms: [ShortForm { magnitude: 3, pattern: "0 тысячи", one: "0 тысяча", many: "0 тысяч" }],
}

fn in_russian(value: Str) -> Text { formatted(value, long, russian).text }

test in_russian {
  "2000"  => "2 тысячи"
  "11000" => "11 тысяч"
  "20999" => "21 тысяча"
  "1500"  => "1.5 тысячи"
}

test "a word agrees with any number of digits" {
  expect in_russian("1{"0".repeat(29)}1000").ends_with(",001 тысяча")
}

test "a noun goes by the whole number, in the table that's used" {
  locale = Locale(russian)
  expect locale.plural_category(Number.of_int(20_999), long) == :many
  expect locale.plural_category(Number.of_int(21_001), long) == :many
  expect locale.plural_category(Number.of_int(21_001), Options { is_compact: true }) == :one
}

const uneven = Description {
  short_forms: rows([(3, "0K"), (9, "0B")]),
  long_forms: rows([(4, "0 myriad")]),
}

fn in_uneven(value: Str, options: Options) -> Text { formatted(value, options, uneven).text }

test in_uneven {
  "1234", long                                  => "1234"
  "9999.5", long                                => "1 myriad"
  "123456", long                                => "12 myriad"
  "1e9", long                                   => "100,000 myriad"
  "123456", Options { is_compact: true }        => "123K"
  "123456", Options { is_long: true }           => "123,456"
  "1234.5", Options { is_long: true }           => "1,234.5"
  "1234.5", Options { ..long, style: :percent } => "12 myriad%"
}
