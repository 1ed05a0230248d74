// Rows whose word depends on the number.

import numberformat { Description, Options, PluralRules, ShortForm }
import ./helpers { formatted, formatted_range }

const compact = Options { is_compact: true }

const arabic = Description {
  plural_rules: PluralRules { few: "n % 100 = 3..10 @integer 3~10, 103~110, …" },
  short_forms: [ShortForm { magnitude: 3, pattern: "0 alf", few: "0 alaf" }],
}

// It has no long forms, so asking for them changes nothing.
fn in_arabic(value: Str, options: Options) -> Text {
  text = formatted(value, options, arabic).text
  expect formatted(value, Options { ..options, is_long: true }, arabic).text == text
  text
}

test in_arabic {
  "2949", compact                                         => "2.9 alf"
  "2950", compact                                         => "3 alaf"
  "3500", compact                                         => "3.5 alf"
  "103000", compact                                       => "103 alaf"
  "-3000", compact                                        => "-3 alaf"
  "3000", Options { ..compact, precision: :places(1, 1) } => "3.0 alaf"
  "2999", Options { ..compact, rounding: :down }          => "2.9 alf"
}

test "each end of a range has its own word" {
  expect formatted_range("2000", "2999", compact, arabic).text == "2 alf – 3 alaf"
}

const five_rules = PluralRules {
  zero: "n = 10",
  one: "n = 1",
  two: "n = 2",
  few: "n = 3",
  many: "n = 4",
}

fn texts_with(row: ShortForm, values: [Str], plural_rules: PluralRules = five_rules) -> List<Text> {
  description = Description { plural_rules, short_forms: [row] }
  values.map(value => formatted(value, compact, description).text)
}

test "each category has its own pattern, and the usual one serves the rest" {
  values: List<Str> = ["1e4", "1e3", "2e3", "3e3", "4e3", "5e3"]
  row = ShortForm {
    magnitude: 3,
    pattern: "0x",
    zero: "0z",
    one: "0o",
    two: "0t",
    few: "0f",
    many: "0m",
  }

  expect texts_with(row, values) == ["10z", "1o", "2t", "3f", "4m", "5x"]
  expect texts_with(ShortForm { ..row, one: none }, values) == ["10z", "1x", "2t", "3f", "4m", "5x"]
}

test "a category with no pattern doesn't fall to the next rule that holds" {
  row = ShortForm { magnitude: 3, pattern: "0x", few: "0f" }
  expect texts_with(row, ["1e3", "2e3"], PluralRules { one: "n = 1", few: "n = 1..4" })
    == ["1x", "2f"]
}

test "beside a word, the exponent is 0" {
  row = ShortForm { magnitude: 6, pattern: "0x", one: "0o" }
  expect texts_with(row, ["15e5"], PluralRules { one: "i = 1 and f = 5 and e = 0 and c = 0" })
    == ["1.5o"]
}

test "each wording has its own place for the sign" {
  row = ShortForm { magnitude: 3, pattern: "x 0", one: "o 0;o -0", two: "0 t" }
  expect texts_with(row, ["-1e3", "-2e3", "-5e3"]) == ["o -1", "-2 t", "-x 5"]
}

test "a row can have no word in any of its patterns" {
  expect texts_with(ShortForm { magnitude: 3, pattern: "0", one: "0" }, ["1e3"]) == ["1000"]
}
