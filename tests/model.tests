// Compares the package with a plain model that uses whole-number arithmetic, and none of its code.

import numberformat {
  Currency, Description, Locale, Number, Options, Part, PluralCategory, PluralRules, Precision,
  ShortForm, SignDisplay, Style,
}
import random

// The model counts in millionths.
const one = 1_000_000

// A number of at least `from` is divided by `divisor`. `own_labels` are for plural categories.
data Band { from: Int, divisor: Int, label: Text, own_labels: List<(PluralCategory, Text)> = [] }

const short_bands: List<Band> = [
  Band { from: 0, divisor: 1, label: "" },
  Band { from: 1000, divisor: 1000, label: "K" },
  Band { from: 100_000, divisor: 100_000, label: "L", own_labels: [(:few, "Ls")] },
  Band { from: 100_000_000, divisor: 10_000_000, label: "C" },
]

const long_bands: List<Band> = [
  Band { from: 0, divisor: 1, label: "" },
  Band { from: 100, divisor: 100, label: "h", own_labels: [(:one, "ho"), (:many, "hm")] },
  Band { from: 10_000, divisor: 1000, label: "t", own_labels: [(:zero, "tz"), (:two, "tt")] },
  Band {
    from: 1_000_000,
    divisor: 1_000_000,
    label: "m",
    own_labels: [(:one, "mo"), (:few, "mf")],
  },
]

// The description's rules, for `count` / 10^`places`.
fn category_of(count: Int, places: Int, exponent: Int) -> PluralCategory {
  whole = count / 10.pow(places)
  fraction = count % 10.pow(places)
  var trimmed = fraction, trimmed_places = places
  while trimmed_places > 0 and trimmed % 10 == 0 {
    trimmed /= 10
    trimmed_places -= 1
  }

  if (fraction == 0 and whole % 100 == 10) or (exponent == 5 and places > 0) { return :zero }
  if places == 0 and whole % 10 == 1 and whole % 100 != 11 { return :one }
  if trimmed % 10 == 5 or (trimmed_places == 2 and fraction % 10 == 0) { return :two }
  if fraction == 0 and whole % 7 is 1 | 3..=4 { return :few }
  if exponent > 3 or ((fraction > 0 or whole > 99) and places != 1) { :many } else { :other }
}

// The same tables and rules, with uneven groups.
const description = Description {
  plain_pattern: "#,##,##0.###",
  percent_pattern: "#,##,##0.#%",
  currency_pattern: "¤#,##,##0.00",
  accounting_pattern: "¤#,##,##0.00;(¤#,##,##0.00)",
  short_forms: [
    ShortForm { magnitude: 3, pattern: "0K" },
    ShortForm { magnitude: 5, pattern: "0L", few: "0Ls" },
    ShortForm { magnitude: 8, pattern: "00C" },
  ],
  long_forms: [
    ShortForm { magnitude: 2, pattern: "0h", one: "0ho", many: "0hm" },
    ShortForm { magnitude: 4, pattern: "00t", zero: "00tz", two: "00tt" },
    ShortForm { magnitude: 6, pattern: "0m", one: "0mo", few: "0mf" },
  ],
  plural_rules: PluralRules {
    zero: "n % 100 = 10 or c = 5 and v != 0",
    one: "v = 0 and i % 10 = 1 and i % 100 != 11",
    two: "t % 10 = 5 or w = 2 and f % 10 = 0",
    few: "n % 7 = 1,3..4",
    many: "e != 0..3 or n != 0..99 and v != 1",
  },
}

const dirham = "\u{62f}.\u{625}"
const afghani = "\u{60b}"
const right_to_left_symbols: List<Text> = [dirham, afghani]
const symbols: List<Text> = ["$", "US$", "CHF", dirham, afghani]

// A rounded value in millionths, and the band and the precision that it's shown with.
data Rounded { amount: Int, band: Band, precision: Precision }

fn model(millionths: Int, options: Options) -> List<Part> {
  with_isolates(write_number(round(millionths, options), options))
}

fn range_model(start: Int, end: Int, options: Options) -> List<Part> {
  with_isolates(write_range(start, end, options))
}

// The marks go in last, so they can't decide anything else.
fn with_isolates(parts: [Part]) -> List<Part> {
  var marked = List<Part>()
  for part in parts {
    if part.kind is :symbol and right_to_left_symbols.has(part.text) {
      marked.extend([literal("\u{2068}"), part, literal("\u{2069}")])
    } else {
      marked.push(part)
    }
  }

  with_literals_joined(marked)
}

// Follows the rules for ranges in NOTES.md.
fn write_range(start: Int, end: Int, options: Options) -> List<Part> {
  first = round(start, options)
  second = round(end, options)
  if first.amount == second.amount {
    mark: List<Part> = if start == end { [] } else { [Part { kind: :approximately, text: "~" }] }
    return mark + write_number(first, options)
  }

  dash: List<Part> = [Part { kind: :range_separator, text: "–" }]
  spaced_dash = [literal(" ")] + dash + [literal(" ")]
  has_sign = [first, second].any(side => sign_of(side.amount, options.sign) is not :blank)
  symbol_size = with_symbol([], options.style).sum(part => part.text.char_count())
  if has_sign or first.band.divisor != second.band.divisor or symbol_size == 1 {
    return write_number(first, options) + spaced_dash + write_number(second, options)
  }

  separator = if first.band.divisor > 1 or second.band.divisor > 1 { spaced_dash } else { dash }
  digits = write_digits(first, options) + separator + write_digits(second, options)
  with_symbol(digits, options.style)
}

fn with_literals_joined(parts: [Part]) -> List<Part> {
  var joined = List<Part>()
  for part in parts {
    if part.kind is :literal and edit joined.last() is some(last) and last.kind is :literal {
      last.text.add(part.text)
    } else {
      joined.push(part)
    }
  }

  joined
}

fn precision_of(options: Options) -> Precision {
  if options.precision is some(precision) { return precision }
  if options.is_compact { return :whole_or_significant(2) }
  match options.style {
    :plain => :places(0, 3)
    :percent => :places(0, 1)
    :currency(currency) | :accounting(currency) => :places(currency.places, currency.places)
  }
}

fn round(millionths: Int, options: Options) -> Rounded {
  exact = if options.style is :percent { millionths * 100 } else { millionths }

  bands = if options.is_long { long_bands } else { short_bands }
  precision = precision_of(options)

  // An amount under 1000 is as it would be if it weren't compact, unless that's in a labeled band.
  is_money = options.style is :currency(_) | :accounting(_)
  if options.is_compact and is_money and options.precision is none and exact.abs() < 1000 * one {
    in_full = round(millionths, Options { ..options, is_compact: false })
    if in_full.amount.abs() < bands[1].from * one { return in_full }
  }

  // Try each band on the exact value, and keep the first one that the result doesn't outgrow.
  for at, band in bands {
    amount = round_in(exact, band.divisor * one, precision, options.rounding)
    if options.is_compact and bands.get(at + 1) is some(next) and amount.abs() >= next.from * one {
      continue
    }

    return Rounded { amount, band, precision }
  }

  panic("the last band takes any number")
}

fn round_in(exact: Int, unit: Int, precision: Precision, mode: Round) -> Int {
  length = "{exact.abs()}".size
  step = match precision {
    :places(_, most) => unit / 10.pow(most)
    :significant(_, most) => 10.pow(max(length - most, 0))
    :whole_or_significant(count) => min(unit, 10.pow(max(length - count, 0)))
    :exact => 1
  }

  (exact.mul_div(1, step, mode) else panic("the quotient is smaller")) * step
}

// Writes the digits, their separators and the band's label.
fn write_digits(rounded: Rounded, options: Options) -> List<Part> {
  amount = rounded.amount.abs()
  unit = rounded.band.divisor * one
  whole = amount / unit
  var fraction: Text = "{unit + amount % unit}"[1..].trim_end_chars("0")
  match rounded.precision {
    :places(least, _) => fraction = fraction.pad_end(least, '0')
    :significant(least, _) => while significant_digits(whole, fraction) < least {
      fraction.push('0')
    }
    else => {}
  }

  var text = whole.zero_pad(options.min_integer_digits else 1)
  if options.is_grouped and text.size >= if options.is_compact { 5 } else { 4 } {
    var at = text.size - 3
    while at > 0 {
      text.insert(at, ",")
      at -= 2
    }
  }

  var parts = List<Part>()
  for run in text.split(',') {
    if not parts.is_empty() { parts.push(Part { kind: :group, text: "," }) }
    parts.push(Part { kind: :integer, text: run })
  }

  if not fraction.is_empty() {
    parts.push(Part { kind: :decimal, text: "." })
    parts.push(Part { kind: :fraction, text: fraction })
  }

  if rounded.band.divisor > 1 {
    category =
      category_of(whole * 10.pow(fraction.size) + (fraction.to_int() else 0), fraction.size, 0)
    label = rounded.band.own_labels.first_where(own => own.0 == category)?.1 else rounded.band.label
    parts.push(Part { kind: :compact, text: label })
  }

  parts
}

// Reads the digits that are shown, and multiplies them by what their word stands for.
fn noun_model(millionths: Int, options: Options) -> PluralCategory {
  rounded = round(millionths, options)
  parts = write_digits(rounded, options)
  digits = parts.filter(part => part.kind is :integer | :fraction).map(part => part.text).join("")
  places = parts.first_where(part => part.kind is :fraction)?.text.size else 0
  power = "{rounded.band.divisor}".size - 1
  count = digits.to_int() else panic("the model's numbers fit")
  category_of(count * 10.pow(max(power - places, 0)), max(places - power, 0), power)
}

fn significant_digits(whole: Int, fraction: Str) -> Int {
  all = "{whole}{fraction}"
  rest = all.trim_start_chars("0")
  if rest.is_empty() { all.size } else { rest.size }
}

fn write_number(rounded: Rounded, options: Options) -> List<Part> {
  unsigned = with_symbol(write_digits(rounded, options), options.style)
  match sign_of(rounded.amount, options.sign) {
    :minus if options.style is :accounting(_) => [literal("(")] + unsigned + [literal(")")]
    :minus => [Part { kind: :minus, text: "-" }] + unsigned
    :plus => [Part { kind: :plus, text: "+" }] + unsigned
    :blank => unsigned
  }
}

type Sign = minus | plus | blank

fn sign_of(amount: Int, display: SignDisplay) -> Sign {
  if display is :hidden { return :blank }
  if amount < 0 { return :minus }
  if display is :always or (display is :except_zero and amount > 0) { :plus } else { :blank }
}

fn with_symbol(digits: List<Part>, style: Style) -> List<Part> {
  match style {
    :plain => digits
    :percent => digits + [Part { kind: :symbol, text: "%" }]
    :currency(currency) | :accounting(currency) => {
      ends_in_letter = currency.symbol == "CHF" or currency.symbol == dirham
      gap: List<Part> = if ends_in_letter { [literal("\u{a0}")] } else { [] }
      [Part { kind: :symbol, text: currency.symbol }] + gap + digits
    }
  }
}

fn literal(text: Str) -> Part { Part { kind: :literal, text } }

// Mostly runs of nines and zeros with a four or a five, since those make carries and ties.
fn some_millionths(edit rng: random.Rng) -> Int {
  filler = [0, 9, 9][rng.below(3)]
  var value = 0
  for _ in 0..rng.below(17) {
    value = value * 10 + if rng.below(3) > 0 { filler } else { [4, 5, rng.below(10)][rng.below(3)] }
  }

  if rng.below(2) == 0 { value } else { -value }
}

// Two values that are drawn apart would seldom be nearly the same, or differ in just one way.
fn some_other_end(edit rng: random.Rng, start: Int) -> Int {
  match rng.below(6) {
    0 => start
    1 => -start
    2 => start / 1000
    3 => start + (rng.below(19) - 9) * 10.pow(rng.below(12))
    else => some_millionths(edit rng)
  }
}

fn some_precision(edit rng: random.Rng) -> Precision {
  least = rng.below(4)
  most = least + rng.below(3)
  match rng.below(4) {
    0 => :places(least, most)
    1 => :significant(least + 1, most + 1)
    2 => :whole_or_significant(least + 1)
    else => :exact
  }
}

fn some_options(edit rng: random.Rng) -> Options {
  currency = Currency(symbols[rng.below(symbols.size)], places: rng.below(4))
  styles: List<Style> = [:plain, :percent, :currency(currency), :accounting(currency)]
  Options {
    style: styles[rng.below(styles.size)],
    is_compact: rng.below(2) == 0,
    is_long: rng.below(2) == 0,
    precision: if rng.below(5) > 0 { some_precision(edit rng) } else { none },
    rounding: Round.all[rng.below(Round.all.size)],
    sign: SignDisplay.all[rng.below(SignDisplay.all.size)],
    is_grouped: rng.below(4) > 0,
    min_integer_digits: if rng.below(4) == 0 { rng.below(7) } else { none },
  }
}

fn number_of(millionths: Int) -> Number { Number.parse("{millionths}e-6") }

test "a number's text and labels agree with the model" (seed: u64) {
  locale = Locale(description)
  var rng = random.new(seed)
  for _ in 0..250 {
    millionths = some_millionths(edit rng)
    options = some_options(edit rng)
    result = locale.format(number_of(millionths), options)
    expected = model(millionths, options)
    expect result.parts == expected
    expect result.text == expected.map(part => part.text).join("")
  }
}

test "a range's text and labels agree with the model" (seed: u64) {
  locale = Locale(description)
  var rng = random.new(seed)
  for _ in 0..250 {
    start = some_millionths(edit rng)
    end = some_other_end(edit rng, start)
    options = some_options(edit rng)
    result = locale.format_range(number_of(start), number_of(end), options)
    expected = range_model(start, end, options)
    expect result.parts == expected
    expect result.text == expected.map(part => part.text).join("")
  }
}

test "a noun's category agrees with the model" (seed: u64) {
  locale = Locale(description)
  var rng = random.new(seed)
  for _ in 0..250 {
    millionths = some_millionths(edit rng)
    options = some_options(edit rng)
    expect locale.plural_category(number_of(millionths), options) == noun_model(millionths, options)
  }
}
