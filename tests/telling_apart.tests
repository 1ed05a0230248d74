// Makes up awkward descriptions, and checks that none which is accepted can mislead a reader. It
// looks only at the finished text, and uses none of the package's rules about what to refuse.

import numberformat {
  Currency, Description, Locale, Number, Options, PluralRules, ShortForm, SignDisplay, Style,
}
import random

// There are few, so that two fields often get the same one.
const marks: List<Text> = [
  "",
  " ",
  "\u{200e}",
  "\u{200b}",
  ".",
  ",",
  "-",
  "−",
  "–",
  "+",
  "~",
  "(",
  ")",
  "K",
  " K",
  "M",
  "5",
]

fn some_mark(edit rng: random.Rng) -> Text { marks[rng.below(marks.size)] }

fn some_affix(edit rng: random.Rng) -> Text {
  mark = some_mark(edit rng)
  if mark.is_empty() or rng.below(2) == 0 { "" } else { "'{mark}'" }
}

fn some_half(edit rng: random.Rng, digits: Str, symbol: Str) -> Text {
  text = some_affix(edit rng) + digits + some_affix(edit rng)
  if rng.below(2) == 0 { "{symbol}{text}" } else { "{text}{symbol}" }
}

fn some_pattern(edit rng: random.Rng, symbol: Str) -> Text {
  positive = some_half(edit rng, "#,##0", symbol)
  if rng.below(3) == 0 { return positive }
  positive + ";" + some_half(edit rng, ["0", "0", "-0", "0-"][rng.below(4)], symbol)
}

// English with a few changes, since nearly any description with many would be refused.
fn some_description(edit rng: random.Rng) -> Description {
  var description = Description {
    short_forms: [
      ShortForm { magnitude: 3, pattern: "0K" },
      ShortForm { magnitude: 6, pattern: "0M" },
    ],
    long_forms: [
      ShortForm { magnitude: 3, pattern: "0 grand" },
      ShortForm { magnitude: 6, pattern: "0 millions", one: "0 million" },
    ],
    // The samples' 5 and 5.125 get different wordings.
    plural_rules: PluralRules { one: "n = 5" },
  }

  for _ in 0..=rng.below(4) {
    match rng.below(19) {
      0 => description.decimal = some_mark(edit rng)
      1 => description.group = some_mark(edit rng)
      2 => description.minus = some_mark(edit rng)
      3 => description.plus = some_mark(edit rng)
      4 => description.percent = some_mark(edit rng)
      5 => description.range_separator = some_mark(edit rng)
      6 => description.approximately = some_mark(edit rng)
      7 => description.currency_decimal = some_mark(edit rng)
      8 => description.currency_group = some_mark(edit rng)
      9 => description.plain_pattern = some_pattern(edit rng, "")
      10 => description.percent_pattern = some_pattern(edit rng, "%")
      11 => description.currency_pattern = some_pattern(edit rng, "¤")
      12 => description.accounting_pattern = some_pattern(edit rng, "¤")
      13 => description.short_forms[rng.below(2)].one = some_half(edit rng, "0", "")
      14 => description.long_forms[rng.below(2)].one = some_half(edit rng, "0", "")
      15 | 16 => description.long_forms[rng.below(2)].pattern = some_half(edit rng, "0", "")
      else => {
        pattern = some_half(edit rng, "0", "")
        description.short_forms[rng.below(2)].pattern = pattern
      }
    }
  }

  description
}

// What's left of a text for someone who doesn't count spaces or measure dashes.
fn at_a_glance(text: Str) -> Text {
  text
    .replace(" ", "")
    .replace("\u{a0}", "")
    .replace("\u{200e}", "")
    .replace("\u{200b}", "")
    .replace("−", "-")
    .replace("–", "-")
}

// One number has the same `start` and `end`. With `is_about`, the end is a little larger.
data Sample { start: Text, end: Text, is_about: Bool = false }

// Their digits are much alike, so only what's around and between them can tell them apart.
const values: List<Text> = ["5", "5000", "5000000", "5.125", "5125", "5125000"]

const ranges: List<Sample> = [
  Sample { start: "5", end: "125" },
  Sample { start: "-5", end: "125" },
  Sample { start: "5", end: "-125" },
  Sample { start: "-5", end: "-125" },
  Sample { start: "5000", end: "125" },
  Sample { start: "5", end: "125000" },
]

const samples: List<Sample> = values.flat_map(samples_of) + ranges

fn samples_of(value: Text) -> List<Sample> {
  [
    Sample { start: value, end: value },
    Sample { start: "-{value}", end: "-{value}" },
    Sample { start: value, end: value, is_about: true },
    Sample { start: "-{value}", end: "-{value}", is_about: true },
  ]
}

fn Sample.written(self, locale: Locale, options: Options) -> Text {
  scale = if options.style is :percent { "e-2" } else { "" }
  nudge = if not @is_about { "" } else if @end.has('.') { "001" } else { ".0001" }
  start = Number.parse(@start + scale)
  end = Number.parse(@end + nudge + scale)
  if start == end { return locale.format(start, options).text }
  locale.format_range(start, end, options).text
}

fn digits_in(text: Str) -> Text { Text.from_chars(text.chars.filter(char => char.is_digit())) }

// Returns the first way in which the locale would mislead, if there is one.
fn confusion(locale: Locale, options: Options) -> Text? {
  var seen = Map<Text, Sample>()

  // A reader isn't told which table a word came from.
  for (sample, is_long) in samples.flat_map(sample => [(sample, false), (sample, true)]) {
    text = sample.written(locale, Options { ..options, is_long })
    look = at_a_glance(text)
    other = seen.get_or_insert(look, sample)
    if other.start != sample.start or other.end != sample.end {
      return "{other} and {sample} both look like {text}"
    }

    if look.starts_with("-") and not sample.start.starts_with("-") {
      return "{sample} looks like the debt {text}"
    }

    // A short form takes the place of zeros.
    wanted =
      digits_in(if sample.start == sample.end { sample.start } else { sample.start + sample.end })
    found = digits_in(text)
    if found != wanted
        and not (options.is_compact and found.replace("0", "") == wanted.replace("0", "")) {
      return "{sample} has the wrong digits in {text}"
    }
  }

  none
}

test "whatever description is accepted, different numbers look different" (seed: u64) {
  var rng = random.new(seed), accepted = 0
  while accepted < 10 {
    description = some_description(edit rng)
    locale = Locale(description) catch _ { continue }
    accepted += 1
    currency = Currency(["$", "CHF", ""][rng.below(3)])
    styles: List<Style> = [:plain, :percent, :currency(currency), :accounting(currency)]
    for style in styles {
      options = Options {
        style,
        is_compact: rng.below(3) > 0,
        precision: :significant(1, 4),
        sign: if rng.below(3) > 0 { :negative } else { :always },
      }

      expect confusion(locale, options).map(text => "{text} with {description}") is none
    }
  }
}
