import numberformat { Currency, Description, Formatted, Locale, Number, Options, ShortForm }
import ./helpers { labeled }

const english = Description {
  accounting_pattern: "¤#,##0.00;(¤#,##0.00)",
  short_forms: [
    ShortForm { magnitude: 3, pattern: "0K" },
    ShortForm { magnitude: 6, pattern: "0M" },
  ],
}

const dollar = Currency("$", places: 0)

fn between(
  start: Str,
  end: Str,
  options: Options,
  description: Description = english,
) -> Formatted {
  Locale(description).format_range(Number.parse(start), Number.parse(end), options)
}

fn range(start: Str, end: Str, options: Options) -> Text { between(start, end, options).text }

test range {
  "3", "5000", Options {}                                 => "3–5,000"
  "5", "3", Options {}                                    => "5–3"
  "3", "5", Options { style: :currency(dollar) }          => "$3 – $5"
  "3", "5", Options { style: :currency(Currency("US$")) } => "US$3.00–5.00"
  "0.03", "0.05", Options { style: :percent }             => "3% – 5%"
}

test "each end keeps its own sign" {
  expect range("-5", "-3", Options {}) == "-5 – -3"
  expect range("-5", "3", Options {}) == "-5 – 3"
  expect range("3", "-5", Options {}) == "3 – -5"
  expect range("-5", "-3", Options { style: :accounting(dollar) }) == "($5) – ($3)"
  expect range("0", "3", Options { sign: :except_zero }) == "0 – +3"
}

test "each end keeps its own short form" {
  compact = Options { is_compact: true }
  expect range("1000", "2000", compact) == "1K – 2K"
  expect range("1000", "999999", compact) == "1K – 1M"
  expect range("900", "1200", compact) == "900 – 1.2K"
  expect range("1200", "900", compact) == "1.2K – 900"
  expect range("800", "900", compact) == "800–900"
}

test "ends that look the same are written once, and marked if they weren't equal" {
  expect range("5", "5.0", Options {}) == "5"
  expect range("-0.0001", "0.0001", Options {}) == "~0"
  expect range("999600", "1000400", Options { is_compact: true }) == "~1M"
  expect labeled(between("4.9", "5.1", Options { style: :currency(dollar) }))
    == "approximately[~] symbol[$] integer[5]"
}

test "ends that differ in just one way are both written" {
  expect range("1.2", "1.8", Options {}) == "1.2–1.8"
  expect range("-5", "5", Options {}) == "-5 – 5"
  expect range("-5", "5", Options { sign: :hidden }) == "5–5"
  expect range("5000", "5000000", Options { is_compact: true }) == "5K – 5M"
}

test "both ends are rounded in the mode that was asked for" {
  whole = Options { precision: :places(0, 0) }
  expect range("2.5", "4.5", Options { ..whole, rounding: :half_up }) == "3–5"
  expect range("2.9", "4.9", Options { ..whole, rounding: :down }) == "2–4"
}

test "a symbol with a space is shared" {
  euro = Options { style: :currency(Currency("€", places: 0)) }
  expect labeled(between("3", "5", euro, Description { currency_pattern: "0 ¤" }))
    == "integer[3] range_separator[–] integer[5] literal[ ] symbol[€]"
}

test "a separator that has spaces gets no more" {
  expect labeled(between("-3", "5", Options {}, Description { range_separator: " to " }))
    == "minus[-] integer[3] literal[ ] range_separator[to] literal[ ] integer[5]"
}
