// Rows whose word depends on the number.

import numberformat { Description, Options, PluralRules, ShortForm }
import ./helpers { formatted, formatted_range, verdict }

const compact = Options { is_compact: true }

const arabic = Description {
  plural_rules: PluralRules { few: "n % 100 = 3..10 @integer 3~10, 103~110, …" },
  short_forms: [ShortForm { magnitude: 3, pattern: "0 alf", few: "0 alaf" }],
}

// It has no long forms, so asking for them changes nothing.
fn in_arabic(value: Str, options: Options) -> Text {
  text = formatted(value, options, arabic).text
  expect formatted(value, Options { ..options, is_long: true }, arabic).text == text
  text
}

test in_arabic {
  "2949", compact                                         => "2.9 alf"
  "2950", compact                                         => "3 alaf"
  "3500", compact                                         => "3.5 alf"
  "103000", compact                                       => "103 alaf"
  "-3000", compact                                        => "-3 alaf"
  "3000", Options { ..compact, precision: :places(1, 1) } => "3.0 alaf"
  "2999", Options { ..compact, rounding: :down }          => "2.9 alf"
}

test "each end of a range has its own word" {
  expect formatted_range("2000", "2999", compact, arabic).text == "2 alf – 3 alaf"
}

const five_rules = PluralRules {
  zero: "n = 10",
  one: "n = 1",
  two: "n = 2",
  few: "n = 3",
  many: "n = 4",
}

fn texts_with(row: ShortForm, values: [Str], plural_rules: PluralRules = five_rules) -> List<Text> {
  description = Description { plural_rules, short_forms: [row] }
  values.map(value => formatted(value, compact, description).text)
}

test "each category has its own pattern, and the usual one serves the rest" {
  values: List<Str> = ["1e4", "1e3", "2e3", "3e3", "4e3", "5e3"]
  row = ShortForm {
    magnitude: 3,
    pattern: "0x",
    zero: "0z",
    one: "0o",
    two: "0t",
    few: "0f",
    many: "0m",
  }

  expect texts_with(row, values) == ["10z", "1o", "2t", "3f", "4m", "5x"]
  expect texts_with(ShortForm { ..row, one: none }, values) == ["10z", "1x", "2t", "3f", "4m", "5x"]
}

test "a category with no pattern doesn't fall to the next rule that holds" {
  row = ShortForm { magnitude: 3, pattern: "0x", few: "0f" }
  expect texts_with(row, ["1e3", "2e3"], PluralRules { one: "n = 1", few: "n = 1..4" })
    == ["1x", "2f"]
}

test "beside a word, the exponent is 0" {
  row = ShortForm { magnitude: 6, pattern: "0x", one: "0o" }
  expect texts_with(row, ["15e5"], PluralRules { one: "i = 1 and f = 5 and e = 0 and c = 0" })
    == ["1.5o"]
}

test "each wording has its own place for the sign" {
  row = ShortForm { magnitude: 3, pattern: "x 0", one: "o 0;o -0", two: "0 t" }
  expect texts_with(row, ["-1e3", "-2e3", "-5e3"]) == ["o -1", "-2 t", "-x 5"]
}

test "a row can have no word in any of its patterns" {
  expect texts_with(ShortForm { magnitude: 3, pattern: "0", one: "0" }, ["1e3"]) == ["1000"]
}

const german = Description { plural_rules: PluralRules { one: "i = 1 and v = 0" } }

fn row_verdict(pattern: Text, one: Text) -> Text {
  row = ShortForm { magnitude: 6, pattern, one }
  verdict(Description { ..german, short_forms: [row] }).trim_prefix("short_forms 6 ")
}

test row_verdict {
  "0 Millionen", "0 Million"    => "accepted"
  "0 Millionen", "00 Million"   => "zeros_differ"
  "0", "00"                     => "zeros_differ"
  "0 Millionen", "0"            => "only_some_have_word"
  "0 ", "0 Million"             => "only_some_have_word"
  "0 Millionen", "Million"      => "bad_pattern(no_digits)"
  "0 Millionen", ""             => "bad_pattern(no_digits)"
  "0 Millionen", "0 Million-"   => "not_zeros_and_text"
  "0 Millionen", "0 Mi11ion"    => "bad_pattern(unsupported)"
  "0 Millionen", "0 M;0 M"      => "misplaced_minus"
  "0 Millionen", "0\u{200e}"    => "invisible"
  "0 Millionen", "0 Mi'11'ion"  => "has_digit"
  "0 Millionen", "'1'0 Million" => "has_digit"
  "0 Millionen", "0 Million\n"  => "disturbs_digits"
  "0 Millionen", "0 Million–"   => "looks_negative"
  "0 Millionen", "'.'0 Million" => "starts_fraction"
}

test "a word can't stand for two powers, whatever its category" {
  thousand = ShortForm { magnitude: 3, pattern: "0 a", one: "0 b" }
  million = each(
    ShortForm { magnitude: 6, pattern: "0b" },
    ShortForm { magnitude: 6, pattern: "0c", one: each("0a", "0b") },
  )

  expect verdict(Description { ..german, short_forms: [thousand, million] })
    == "short_forms 6 ambiguous"

  ten_thousand = ShortForm { magnitude: 4, pattern: "00b", one: "00a" }
  expect verdict(Description { ..german, short_forms: [thousand, ten_thousand] }) == "accepted"
}

test "a category's word can't pass for a debt's mark, or for the one for approximately" {
  base = Description {
    ..german,
    short_forms: [ShortForm { magnitude: 3, pattern: "0K", one: "Z 0" }],
  }

  expect verdict(Description { ..base, plain_pattern: "0;Z 0" }) == "plain_pattern no_sign"
  expect verdict(Description { ..base, approximately: "Z" })
    == `approximately same_as("short_forms")`
}
