import locales { en_us }
import numberformat { Description, Locale, Number, Options, PluralRules, ShortForm }
import ./helpers { formatted, refusal, with_rows }

const long = Options { is_compact: true, is_long: true }

const russian = Description {
  plural_rules: PluralRules {
    one: "v = 0 and i % 10 = 1 and i % 100 != 11",
    many: "v = 0 and i % 10 = 0,5..9 or v = 0 and i % 100 = 11..14",
  },
  long_forms: [ShortForm { magnitude: 3, pattern: "0 тысячи", one: "0 тысяча", many: "0 тысяч" }],
}

fn in_russian(value: Str) -> Text { formatted(value, long, russian).text }

test in_russian {
  "2000"  => "2 тысячи"
  "11000" => "11 тысяч"
  "20999" => "21 тысяча"
  "1500"  => "1.5 тысячи"
}

test "a word agrees with any number of digits" {
  expect in_russian("1{"0".repeat(29)}1000").ends_with(",001 тысяча")
}

test "a noun goes by the whole number, in the table that's used" {
  locale = Locale(russian)
  expect locale.plural_category(Number.of_int(20_999), long) == :many
  expect locale.plural_category(Number.of_int(21_001), long) == :many
  expect locale.plural_category(Number.of_int(21_001), Options { is_compact: true }) == :one
}

const uneven = Description {
  short_forms: [
    ShortForm { magnitude: 3, pattern: "0K" },
    ShortForm { magnitude: 9, pattern: "0B" },
  ],
  long_forms: [ShortForm { magnitude: 4, pattern: "0 myriad" }],
}

fn in_uneven(value: Str, options: Options) -> Text { formatted(value, options, uneven).text }

test in_uneven {
  "1234", long                                  => "1234"
  "9999.5", long                                => "1 myriad"
  "123456", long                                => "12 myriad"
  "1e9", long                                   => "100,000 myriad"
  "123456", Options { is_compact: true }        => "123K"
  "123456", Options { is_long: true }           => "123,456"
  "1234.5", Options { is_long: true }           => "1,234.5"
  "1234.5", Options { ..long, style: :percent } => "12 myriad%"
}

const german = Description { plural_rules: PluralRules { one: "i = 1 and v = 0" } }
const millions = ShortForm { magnitude: 6, pattern: "0 Millionen", one: "0 Million" }

test "a long row is refused as a short one is, under its own field's name" {
  row = each(
    ShortForm { ..millions, few: "0 Million" },
    ShortForm { ..millions, one: each("00 Million", "0", "Million", "0 Million-", "0 Mi11ion") },
    ShortForm { ..millions, one: each("0 Mi'11'ion", "0 Million\n", "0 Million–", "'.'0 Million") },
    ShortForm { magnitude: 6, pattern: each("mille", "0\u{200e}", "0000000 M", "0 M٥", "(0 M") },
  )

  reason = refusal(Description { ..german, long_forms: [row] })
  expect reason.starts_with("the locale's long_forms row for magnitude 6 ")
  expect refusal(Description { ..german, short_forms: [row] }) == reason.replace("long_", "short_")
}

test "a long row can't be repeated" {
  expect refusal(Description { ..german, long_forms: [millions] }) == "accepted"
  expect refusal(Description { ..german, long_forms: [millions, millions] })
    == "the locale's long_forms row for magnitude 6 is given twice"
}

test "a word can't stand for two powers, even in different tables" {
  row = each(
    ShortForm { magnitude: 9, pattern: each("0 Million", "0Million", "0 Millionen") },
    ShortForm { magnitude: 9, pattern: "0 Mrd", one: "0 Million" },
  )

  expect refusal(Description { ..german, short_forms: [row], long_forms: [millions] })
    == "the locale's long_forms row for magnitude 6 has the same text as a row that stands for another power of ten"
  expect refusal(Description { ..german, short_forms: [millions], long_forms: [millions] })
    == "accepted"
}

test "a description is checked against the long forms that it inherits, unless it leaves them out" {
  billions = with_rows([(12, "0 billion")], en_us)
  expect refusal(billions)
    == "the locale's long_forms row for magnitude 9 has the same text as a row that stands for another power of ten"
  expect refusal(Description { ..billions, long_forms: [] }) == "accepted"

  spelled = Description { ..en_us, plain_pattern: "#,##0;#,##0 thousand" }
  expect refusal(spelled)
    == "the locale's plain_pattern must write a negative number differently from a positive one"
  expect refusal(Description { ..spelled, long_forms: [] }) == "accepted"
}

test "a category's pattern can't have fewer zeros than its row's" {
  row = ShortForm { magnitude: 7, pattern: "00 Millionen", one: "0 Million" }
  expect refusal(Description { ..german, long_forms: [row] })
    == "the locale's long_forms row for magnitude 7 must have the same count of zeros in all of its patterns"
}

test "a long word can't pass for a debt's mark, or for the one for approximately" {
  row = ShortForm { magnitude: 3, pattern: "0 mil", one: "elfu 0" }
  expect refusal(Description {
    ..german,
    long_forms: [row],
    plain_pattern: each("0;0 mil", "0;elfu 0"),
  }) == "the locale's plain_pattern must write a negative number differently from a positive one"

  expect refusal(Description { ..german, long_forms: [row], approximately: "elfu" })
    == "the locale's approximately must differ from long_forms"
}

test "long forms can be read from JSON" {
  text = `{"long_forms": [{"magnitude": 6, "pattern": "0 Millionen", "one": "0 Million"}]}`
  expect Description.from_json(text) == Description { long_forms: [millions] }
}
