// Compares the package with a plain model that uses whole-number arithmetic, and none of its code.

import numberformat {
  Currency, Description, Locale, Number, Options, Precision, ShortForm, SignDisplay, Style,
}
import random

// The model counts in millionths.
const one = 1_000_000

// A number of at least `from` is divided by `divisor`.
data Band { from: Int, divisor: Int, label: Text }

const bands: List<Band> = [
  Band { from: 0, divisor: 1, label: "" },
  Band { from: 1000, divisor: 1000, label: "K" },
  Band { from: 100_000, divisor: 100_000, label: "L" },
  Band { from: 100_000_000, divisor: 10_000_000, label: "C" },
]

// The same table, with uneven groups.
const description = Description {
  plain_pattern: "#,##,##0.###",
  percent_pattern: "#,##,##0%",
  currency_pattern: "¤#,##,##0.00",
  accounting_pattern: "¤#,##,##0.00;(¤#,##,##0.00)",
  short_forms: [
    ShortForm { magnitude: 3, pattern: "0K" },
    ShortForm { magnitude: 5, pattern: "0L" },
    ShortForm { magnitude: 8, pattern: "00C" },
  ],
}

fn model(millionths: Int, precision: Precision, options: Options) -> Text {
  exact = if options.style is :percent { millionths * 100 } else { millionths }

  // Try each band on the exact value, and keep the first one that the result doesn't outgrow.
  for at, band in bands {
    rounded = round_in(exact, band.divisor * one, precision, options.rounding)
    if options.is_compact and bands.get(at + 1) is some(next) and rounded.abs() >= next.from * one {
      continue
    }

    digits = write_digits(rounded.abs(), band.divisor * one, precision, options)
    return with_sign(rounded, digits + band.label, options)
  }

  panic("the last band takes any number")
}

fn round_in(exact: Int, unit: Int, precision: Precision, mode: Round) -> Int {
  length = "{exact.abs()}".size
  step = match precision {
    :places(_, most) => unit / 10.pow(most)
    :significant(_, most) => 10.pow(max(length - most, 0))
    :whole_or_significant(count) => min(unit, 10.pow(max(length - count, 0)))
    :exact => 1
  }

  (exact.mul_div(1, step, mode) else panic("the quotient is smaller")) * step
}

fn write_digits(amount: Int, unit: Int, precision: Precision, options: Options) -> Text {
  whole = amount / unit
  var fraction: Text = "{unit + amount % unit}"[1..].trim_end_chars("0")
  match precision {
    :places(least, _) => fraction = fraction.pad_end(least, '0')
    :significant(least, _) => while significant_digits(whole, fraction) < least {
      fraction.push('0')
    }
    else => {}
  }

  var text = whole.zero_pad(options.min_integer_digits else 1)
  if options.is_grouped and text.size >= if options.is_compact { 5 } else { 4 } {
    var at = text.size - 3
    while at > 0 {
      text.insert(at, ",")
      at -= 2
    }
  }

  if fraction.is_empty() { text } else { "{text}.{fraction}" }
}

fn significant_digits(whole: Int, fraction: Str) -> Int {
  all = "{whole}{fraction}"
  rest = all.trim_start_chars("0")
  if rest.is_empty() { all.size } else { rest.size }
}

fn with_sign(rounded: Int, digits: Str, options: Options) -> Text {
  unsigned = match options.style {
    :plain => "{digits}"
    :percent => "{digits}%"
    else => "${digits}"
  }

  if options.sign is :hidden { return unsigned }
  if rounded < 0 {
    return if options.style is :accounting(_) { "({unsigned})" } else { "-{unsigned}" }
  }

  if options.sign is :always or (options.sign is :except_zero and rounded > 0) {
    "+{unsigned}"
  } else {
    unsigned
  }
}

// Mostly runs of nines and zeros with a four or a five, since those make carries and ties.
fn some_millionths(edit rng: random.Rng) -> Int {
  filler = [0, 9, 9][rng.below(3)]
  var value = 0
  for _ in 0..rng.below(17) {
    value = value * 10 + if rng.below(3) > 0 { filler } else { [4, 5, rng.below(10)][rng.below(3)] }
  }

  if rng.below(2) == 0 { value } else { -value }
}

fn some_precision(edit rng: random.Rng) -> Precision {
  least = rng.below(4)
  most = least + rng.below(3)
  match rng.below(4) {
    0 => :places(least, most)
    1 => :significant(least + 1, most + 1)
    2 => :whole_or_significant(least + 1)
    else => :exact
  }
}

test "it agrees with the model" (seed: u64) {
  locale = Locale(description)
  dollar = Currency { symbol: "$" }
  styles: List<Style> = [:plain, :percent, :currency(dollar), :accounting(dollar)]
  var rng = random.new(seed)
  for _ in 0..200 {
    millionths = some_millionths(edit rng)
    precision = some_precision(edit rng)
    options = Options {
      style: styles[rng.below(styles.size)],
      is_compact: rng.below(2) == 0,
      precision,
      rounding: Round.all[rng.below(Round.all.size)],
      sign: SignDisplay.all[rng.below(SignDisplay.all.size)],
      is_grouped: rng.below(4) > 0,
      min_integer_digits: if rng.below(4) == 0 { rng.below(7) } else { none },
    }

    expect locale.format(Number.parse("{millionths}e-6"), options).text
      == model(millionths, precision, options)
  }
}
