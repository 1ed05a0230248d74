// Rows of short and long forms that are refused, and their harmless neighbors.

import locales { en_us }
import numberformat { Description, PluralRules, ShortForm }
import ./helpers { refusal, verdict, with_rows }

const german = Description { plural_rules: PluralRules { one: "i = 1 and v = 0" } }
const millions = ShortForm { magnitude: 6, pattern: "0 Millionen", one: "0 Million" }

test "a short form can't add a digit" {
  expect verdict(with_rows([(3, each("0'000'", "'1'0K", "0K٥"))])) == "short_forms 3 has_digit"
}

fn thousands_and_millions(thousand: Str, million: Str) -> Text {
  verdict(with_rows([(3, thousand), (6, million)]))
}

test thousands_and_millions {
  "0K", "0 K"        => "short_forms 6 ambiguous"
  "0K", "0K\u{200f}" => "short_forms 6 ambiguous"
  "K 0", "Ｋ0"       => "short_forms 6 ambiguous"
  "0m", "0M"         => "accepted"
  "0K", "0000 K"     => "accepted"
}

fn row_verdict(pattern: Text, one: Text) -> Text {
  row = ShortForm { magnitude: 6, pattern, one }
  verdict(Description { ..german, short_forms: [row] }).trim_prefix("short_forms 6 ")
}

test row_verdict {
  "0 Millionen", "0 Million"    => "accepted"
  "0 Millionen", "00 Million"   => "zeros_differ"
  "0", "00"                     => "zeros_differ"
  "0 Millionen", "0"            => "only_some_have_word"
  "0 ", "0 Million"             => "only_some_have_word"
  "0 Millionen", "Million"      => "bad_pattern(no_digits)"
  "0 Millionen", ""             => "bad_pattern(no_digits)"
  "0 Millionen", "0 Million-"   => "not_zeros_and_text"
  "0 Millionen", "0 Mi11ion"    => "bad_pattern(unsupported)"
  "0 Millionen", "0 M;0 M"      => "misplaced_minus"
  "0 Millionen", "0\u{200e}"    => "invisible"
  "0 Millionen", "0 Mi'11'ion"  => "has_digit"
  "0 Millionen", "'1'0 Million" => "has_digit"
  "0 Millionen", "0 Million\n"  => "disturbs_digits"
  "0 Millionen", "0 Million–"   => "looks_negative"
  "0 Millionen", "'.'0 Million" => "starts_fraction"
}

test "a word can't stand for two powers, whatever its category" {
  thousand = ShortForm { magnitude: 3, pattern: "0 a", one: "0 b" }
  million = each(
    ShortForm { magnitude: 6, pattern: "0b" },
    ShortForm { magnitude: 6, pattern: "0c", one: each("0a", "0b") },
  )

  expect verdict(Description { ..german, short_forms: [thousand, million] })
    == "short_forms 6 ambiguous"

  ten_thousand = ShortForm { magnitude: 4, pattern: "00b", one: "00a" }
  expect verdict(Description { ..german, short_forms: [thousand, ten_thousand] }) == "accepted"
}

test "a category's word can't pass for a debt's mark, or for the one for approximately" {
  base = Description {
    ..german,
    short_forms: [ShortForm { magnitude: 3, pattern: "0K", one: "Z 0" }],
  }

  expect verdict(Description { ..base, plain_pattern: "0;Z 0" }) == "plain_pattern no_sign"
  expect verdict(Description { ..base, approximately: "Z" })
    == `approximately same_as("short_forms")`
}

test "a long row is refused as a short one is, under its own field's name" {
  row = each(
    ShortForm { ..millions, few: "0 Million" },
    ShortForm { ..millions, one: each("00 Million", "0", "Million", "0 Million-", "0 Mi11ion") },
    ShortForm { ..millions, one: each("0 Mi'11'ion", "0 Million\n", "0 Million–", "'.'0 Million") },
    ShortForm { magnitude: 6, pattern: each("mille", "0\u{200e}", "0000000 M", "0 M٥", "(0 M") },
  )

  reason = refusal(Description { ..german, long_forms: [row] })
  expect reason.starts_with("the locale's long_forms row for magnitude 6 ")
  expect refusal(Description { ..german, short_forms: [row] }) == reason.replace("long_", "short_")
}

test "a long row can't be repeated" {
  expect refusal(Description { ..german, long_forms: [millions] }) == "accepted"
  expect refusal(Description { ..german, long_forms: [millions, millions] })
    == "the locale's long_forms row for magnitude 6 is given twice"
}

test "a word can't stand for two powers, even in different tables" {
  row = each(
    ShortForm { magnitude: 9, pattern: each("0 Million", "0Million", "0 Millionen") },
    ShortForm { magnitude: 9, pattern: "0 Mrd", one: "0 Million" },
  )

  expect refusal(Description { ..german, short_forms: [row], long_forms: [millions] })
    == "the locale's long_forms row for magnitude 6 has the same text as a row that stands for another power of ten"
  expect refusal(Description { ..german, short_forms: [millions], long_forms: [millions] })
    == "accepted"
}

test "a description is checked against the long forms that it inherits, unless it leaves them out" {
  billions = with_rows([(12, "0 billion")], en_us)
  expect refusal(billions)
    == "the locale's long_forms row for magnitude 9 has the same text as a row that stands for another power of ten"
  expect refusal(Description { ..billions, long_forms: [] }) == "accepted"

  spelled = Description { ..en_us, plain_pattern: "#,##0;#,##0 thousand" }
  expect refusal(spelled)
    == "the locale's plain_pattern must write a negative number differently from a positive one"
  expect refusal(Description { ..spelled, long_forms: [] }) == "accepted"
}

test "a category's pattern can't have fewer zeros than its row's" {
  row = ShortForm { magnitude: 7, pattern: "00 Millionen", one: "0 Million" }
  expect refusal(Description { ..german, long_forms: [row] })
    == "the locale's long_forms row for magnitude 7 must have the same count of zeros in all of its patterns"
}

test "a long word can't pass for a debt's mark, or for the one for approximately" {
  row = ShortForm { magnitude: 3, pattern: "0 mil", one: "elfu 0" }
  expect refusal(Description {
    ..german,
    long_forms: [row],
    plain_pattern: each("0;0 mil", "0;elfu 0"),
  }) == "the locale's plain_pattern must write a negative number differently from a positive one"

  expect refusal(Description { ..german, long_forms: [row], approximately: "elfu" })
    == "the locale's approximately must differ from long_forms"
}
