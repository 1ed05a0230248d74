// A debt that's marked with letters which the tables' words have too.

import locales { de_de, en_us, es_es, fr_fr, nl_nl }
import numberformat { Currency, Description, Locale, Number, Options, SignDisplay }
import random
import ./helpers { formatted, formatted_range, rows, verdict }

fn spoken(base: Description, minus: Text) -> Text {
  formatted(
    "-5000",
    Options { is_compact: true, is_long: true },
    Description { ..base, minus },
  ).text
}

test spoken {
  en_us, "minus " => "minus 5 thousand"
  fr_fr, "moins " => "moins 5 mille"
  es_es, "menos " => "menos 5 mil"
  nl_nl, "min "   => "min 5 duizend"
}

const read_aloud = Description {
  ..en_us,
  minus: "minus ",
  plus: "plus ",
  range_separator: " to ",
  approximately: "about ",
}

fn spoken_range(start: Str, end: Str, sign: SignDisplay) -> Text {
  options = Options { is_compact: true, is_long: true, sign }
  formatted_range(start, end, options, read_aloud).text
}

test spoken_range {
  "-5000", "3000000", :negative => "minus 5 thousand to 3 million"
  "-5000", "3000000", :always   => "minus 5 thousand to plus 3 million"
  "-4999", "-5001", :negative   => "about minus 5 thousand"
}

test "a debt's mark can be a word after the amount" {
  description = Description { ..en_us, accounting_pattern: "¤#,##0.00;¤#,##0.00 dr" }
  expect formatted("-5", Options { style: :accounting(Currency("$")) }, description).text
    == "$5.00 dr"
}

test "a debt can't look like a credit of another size" {
  description = each(
    Description { ..en_us, plain_pattern: each("#,##0;#,##0K", "#,##0;#,##0 thousand") },
    Description { plain_pattern: "0;0x", short_forms: rows([(3, "0k"), (6, "0kx")]) },
  )

  expect verdict(description) == "plain_pattern no_sign"
}

test "nor like one that only adds a point, a plus or the mark for approximately" {
  description = each(
    Description { ..de_de, plain_pattern: "0;0 Mio" },
    Description { ..en_us, plain_pattern: each("0;0K'.'", "0;+0K", "0;~0K") },
    Description { plain_pattern: "0;x0", short_forms: rows([(3, "~x0")]) },
    Description {
      plain_pattern: "0;c-0",
      minus: "cbc",
      approximately: "c",
      short_forms: rows([(3, "bc0;bc-0")]),
    },
    Description {
      plain_pattern: "0;elfu p0",
      plus: "p",
      short_forms: rows([(3, "elfu 0;elfu -0")]),
    },
  )

  expect verdict(description) == "plain_pattern no_sign"
}

test "nor like one in a range" {
  // -3 to 5000 would be "3 K – 5K cr", and 3000 to 5000 is "3K – 5K cr".
  expect verdict(Description { ..en_us, plain_pattern: "0 cr;0 K" }) == "plain_pattern no_sign"

  // 3 to -5 would be "3 x x5", and 3000 to 5 is "3x x 5".
  expect verdict(Description {
    plain_pattern: "0;x0",
    range_separator: "x",
    short_forms: rows([(3, "0x")]),
  }) == "plain_pattern no_sign"
}

test "nor can its accent make one word look like another" {
  expect verdict(Description {
    plain_pattern: "0;0\u{301}",
    short_forms: rows([(3, "0e"), (6, "0é")]),
  }) == "plain_pattern no_sign"
}

test "words for the other marks don't get a harmless one refused" {
  wordy = Description {
    ..en_us,
    minus: "minus ",
    plus: "plus ",
    percent: " percent",
    range_separator: " to ",
    approximately: "close to ",
    currency_pattern: "total ¤0",
  }

  expect verdict(wordy) == "accepted"
  expect verdict(Description { ..fr_fr, plain_pattern: "0 cr;0 dr" }) == "accepted"
}

// Up to `most` letters. There are few, so that different pieces often spell the same text.
fn some_letters(edit rng: random.Rng, least: Int, most: Int) -> Text {
  var text = ""
  for _ in 0..least + rng.below(most - least + 1) { text.add(["a", "b", "c"][rng.below(3)]) }
  text
}

fn some_word(edit rng: random.Rng) -> Text {
  word = some_letters(edit rng, 1, 3)
  match rng.below(5) {
    0 => "{word}0"
    1 => "{word}0;{word}-0"
    2 => "{word}0{some_letters(edit rng, 1, 1)}"
    else => "0 {word}"
  }
}

fn some_affix(edit rng: random.Rng) -> Text {
  if rng.below(2) == 0 { "" } else { some_letters(edit rng, 1, 2) }
}

// Only its plain numbers mark a debt with letters.
fn some_description(edit rng: random.Rng) -> Description {
  credit = if rng.below(2) == 0 { "0" } else { "{some_affix(edit rng)} 0 {some_affix(edit rng)}" }
  digits = ["0", "0", "-0", "0-"][rng.below(4)]
  Description {
    minus: some_letters(edit rng, 1, 3),
    plus: if rng.below(3) == 0 { some_letters(edit rng, 1, 1) } else { "+" },
    approximately: if rng.below(3) == 0 { some_letters(edit rng, 1, 1) } else { "~" },
    range_separator: if rng.below(3) == 0 { some_letters(edit rng, 1, 3) } else { "–" },
    plain_pattern: "{credit};{some_affix(edit rng)}{digits}{some_affix(edit rng)}",
    percent_pattern: "0%;(0%)",
    currency_pattern: "¤0;(¤0)",
    short_forms: rows([(3, some_word(edit rng)), (6, some_word(edit rng))]),
    long_forms: rows([(3, some_word(edit rng))]),
  }
}

// Writes what the description would if it were accepted, but with a ▲ in each plain debt.
fn with_tagged_debts(description: Description) -> Locale? {
  tagged = if description.plain_pattern.has('-') {
    Description { ..description, minus: "{description.minus}▲" }
  } else {
    Description { ..description, plain_pattern: "{description.plain_pattern}▲" }
  }

  Locale(tagged) catch _ { none }
}

const amounts: List<Text> = ["5", "5e3", "5e6", "-5", "-5e3", "-5e6"]

// Each amount alone, approximately, and in a range to each that has 3 for its digit.
const ranges: List<(Number, Number)> = amounts.flat_map(start => {
  ends = [start, start.replace("5", "5.0001")] + amounts.map(end => end.replace("5", "3"))
  ends.map(end => (Number.parse(start), Number.parse(end)))
})

// Returns what there is to see of each range's ends, with 5 for every digit.
fn written_ends(locale: Locale) -> List<List<Text>> {
  var written = List<List<Text>>()
  for sign in [SignDisplay.negative, SignDisplay.always] {
    for is_long in [false, true] {
      for (start, end) in ranges {
        parts = locale.format_range(start, end, Options { sign, is_long, is_compact: true }).parts
        written.push(parts.split_where(part => part.kind is :range_separator).map(own => {
          own.map(part => part.text).join("").replace(" ", "").replace("3", "5")
        }))
      }
    }
  }

  written
}

// Whether a debt, alone or as one end of a range, is written as some credit is, apart from a plus.
fn has_debt_like_credit(written: [List<Text>]) -> Bool {
  ends = Set.of(written.flat_map(own => own.map(end => end.replace("+", ""))))
  ends.any(end => end.contains("▲") and ends.has(end.replace("▲", "")))
}

// Whether two ranges look the same though their ends have different signs.
fn has_range_with_two_readings(written: [List<Text>], separator: Str) -> Bool {
  var seen = Map<Text, List<Bool>>()
  for ends in written {
    signs = ends.map(end => end.contains("▲"))
    if seen.get_or_insert(ends.join(separator).replace("▲", ""), signs) != signs { return true }
  }

  false
}

test "words get a debt's mark refused exactly if it could then look like a credit" (seed: u64) {
  var rng = random.new(seed), tried = 0
  while tried < 10 {
    description = some_description(edit rng)
    found = verdict(description)
    without_words = verdict(Description { ..description, short_forms: [], long_forms: [] })
    if without_words != "accepted" or found is not "accepted" | "plain_pattern no_sign" { continue }

    written = written_ends(with_tagged_debts(description) else continue)
    separator = description.range_separator
    tried += 1
    if has_debt_like_credit(written) or has_range_with_two_readings(written, separator) {
      expect (description, found) == (description, "plain_pattern no_sign")
    } else if separator == "–" {
      // A separator of letters may be refused for coming close.
      expect (description, found) == (description, "accepted")
    }
  }
}
