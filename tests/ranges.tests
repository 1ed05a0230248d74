// How a range's ends are rounded and joined, what they may share, and what each has to keep.

import locales { de_de, en_us, es_es, fr_fr }
import numberformat { Currency, Description, Options }
import unicode
import ./helpers { chars_in, formatted, formatted_range, labeled, rows }

const english = Description {
  accounting_pattern: "¤#,##0.00;(¤#,##0.00)",
  short_forms: rows([(3, "0K"), (6, "0M")]),
}

const dollar = Currency("$", places: 0)
const percent = Options { style: :percent }
const compact = Options { is_compact: true }
const dollars = Options { ..compact, style: :currency(Currency("$")) }
const euros = Options { ..compact, style: :currency(Currency("€")) }
const francs = Options { ..compact, style: :currency(Currency("CHF")) }
const long_euros = Options { ..euros, is_long: true }

// Shows a no-break space as "_".
fn range(description: Description, start: Str, end: Str, options: Options) -> Text {
  formatted_range(start, end, options, description).text.replace("\u{a0}", "_")
}

test range {
  english, "3", "5000", Options {}                                 => "3–5,000"
  english, "5", "3", Options {}                                    => "5–3"
  english, "3", "5", Options { style: :currency(dollar) }          => "$3 – $5"
  english, "3", "5", Options { style: :currency(Currency("US$")) } => "US$3.00–5.00"
  english, "0.03", "0.05", Options { style: :percent }             => "3% – 5%"
}

test "each end keeps its own sign" {
  expect range(english, "-5", "-3", Options {}) == "-5 – -3"
  expect range(english, "-5", "3", Options {}) == "-5 – 3"
  expect range(english, "3", "-5", Options {}) == "3 – -5"
  expect range(english, "-5", "-3", Options { style: :accounting(dollar) }) == "($5) – ($3)"
  expect range(english, "0", "3", Options { sign: :except_zero }) == "0 – +3"
}

test "each end keeps its own short form" {
  expect range(english, "1000", "2000", compact) == "1K – 2K"
  expect range(english, "1000", "999999", compact) == "1K – 1M"
  expect range(english, "900", "1200", compact) == "900 – 1.2K"
  expect range(english, "1200", "900", compact) == "1.2K – 900"
  expect range(english, "800", "900", compact) == "800–900"
}

test "ends that look the same are written once, and marked if they weren't equal" {
  expect range(english, "5", "5.0", Options {}) == "5"
  expect range(english, "-0.0001", "0.0001", Options {}) == "~0"
  expect range(english, "999600", "1000400", compact) == "~1M"
  expect labeled(formatted_range("4.9", "5.1", Options { style: :currency(dollar) }, english))
    == "approximately[~] symbol[$] integer[5]"
}

test "ends that differ in just one way are both written" {
  expect range(english, "1.2", "1.8", Options {}) == "1.2–1.8"
  expect range(english, "-5", "5", Options {}) == "-5 – 5"
  expect range(english, "-5", "5", Options { sign: :hidden }) == "5–5"
  expect range(english, "5000", "5000000", compact) == "5K – 5M"
}

test "both ends are rounded in the mode that was asked for" {
  whole = Options { precision: :places(0, 0) }
  expect range(english, "2.5", "4.5", Options { ..whole, rounding: :half_up }) == "3–5"
  expect range(english, "2.9", "4.9", Options { ..whole, rounding: :down }) == "2–4"
}

test "each end of a compact range goes by its own amount" {
  expect range(en_us, "4.5", "1200", dollars) == "$4.50 – $1.2K"
  expect range(en_us, "1200", "4.5", dollars) == "$1.2K – $4.50"
  expect range(en_us, "19.99", "20.01", dollars) == "$19.99 – $20.01"
  expect range(en_us, "5.001", "5.004", dollars) == "~$5.00"
  expect range(en_us, "999.99", "1000", dollars) == "$999.99 – $1K"
  expect range(en_us, "999.995", "1000", dollars) == "~$1K"
}

test "with no word for 1000, an end that comes to 1000,00 is the same as one of 1000" {
  expect range(de_de, "999.995", "1000", euros) == "≈1000_€"
  expect range(de_de, "1000.4", "999.995", euros) == "≈1000_€"
  expect range(de_de, "-1000", "-999.995", euros) == "≈-1000_€"
  expect range(de_de, "999.995", "999.999", euros) == "≈1000,00_€"
  expect range(de_de, "999.99", "1000", euros) == "999,99–1000_€"
  expect range(de_de, "999.995", "1001", euros) == "1000,00–1001_€"
  expect range(de_de, "-999.995", "1000", euros) == "-1000,00_€ – 1000_€"
}

test "each end of a range has its own long form" {
  long = Options { ..compact, is_long: true }
  long_dollars = Options { ..dollars, is_long: true }
  expect range(de_de, "1000000", "2000000", long_euros) == "1 Million – 2 Millionen_€"
  expect range(de_de, "999999", "1000001", long) == "≈1 Million"
  expect range(en_us, "900000", "1200000", long_dollars) == "$900 thousand – $1.2 million"
}

test "a separator that has spaces gets no more" {
  expect labeled(formatted_range("-3", "5", Options {}, Description { range_separator: " to " }))
    == "minus[-] integer[3] literal[ ] range_separator[to] literal[ ] integer[5]"
}

test "a symbol with a space is shared" {
  euro = Options { style: :currency(Currency("€", places: 0)) }
  expect labeled(formatted_range("3", "5", euro, Description { currency_pattern: "0 ¤" }))
    == "integer[3] range_separator[–] integer[5] literal[ ] symbol[€]"
}

test "nothing is shared if only one end has a word" {
  expect range(fr_fr, "25", "120000000", euros) == "25,00_€ – 120_M_€"
  expect range(de_de, "1.5", "2000000", euros) == "1,50_€ – 2_Mio._€"
  expect range(de_de, "2000000", "1.5", euros) == "2_Mio._€ – 1,50_€"
  expect range(en_us, "25", "120000000", francs) == "CHF_25.00 – CHF_120M"
  expect range(de_de, "5", "20000", Options { ..compact, style: :percent }) == "500_% – 2_Mio._%"
  expect range(en_us, "500", "900000", compact) == "500 – 900K"
}

test "nothing is shared if the words stand for different powers" {
  expect range(es_es, "2000", "5000000000", long_euros) == "2 mil_€ - 5 mil millones_€"
}

test "ends that count in the same unit share their symbol" {
  expect range(de_de, "3", "5", euros) == "3,00–5,00_€"
  expect range(de_de, "500", "900000", euros) == "500,00–900.000_€"
  expect range(de_de, "2000000", "5000000", euros) == "2_Mio. – 5_Mio._€"
  expect range(de_de, "1000000", "2000000", long_euros) == "1 Million – 2 Millionen_€"
}

test "what's shared goes by the rounded ends" {
  expect range(de_de, "999999", "2000000", euros) == "999.999_€ – 2_Mio._€"
  expect range(de_de, "999999.5", "2000000", euros) == "1_Mio. – 2_Mio._€"
  expect range(fr_fr, "999.99", "2000", euros) == "999,99_€ – 2_k_€"
  expect range(fr_fr, "999.995", "2000", euros) == "1_k – 2_k_€"
}

test "what's shared goes by the word's power, and not by the number's size" {
  expect range(es_es, "2000000", "2000000000", euros) == "2_M - 2000_M_€"
  expect range(es_es, "2000000000", "20000000000", euros) == "2000_M_€ - 20_mil_M_€"
}

test "each end keeps the pattern's plus" {
  changes = Description { ..es_es, percent_pattern: "+#,##0%;-#,##0%" }
  expect range(changes, "0.03", "0.05", percent) == "+3% - +5%"
  expect range(changes, "0.03", "0.0301", percent) == "~+3%"

  signed = Description { ..en_us, plain_pattern: "+0;-0", currency_pattern: "+¤0.00;-¤0.00" }
  expect range(signed, "3", "5", Options {}) == "+3 – +5"

  result = formatted_range("3", "5", Options { style: :currency(Currency("$")) }, signed)
  expect result.text == "+$3.00 – +$5.00"
  expect result.parts.count(part => part.kind is :plus) == 2
}

const pluses: List<Char> = chars_in("Sm").filter(char => unicode.nfkc("{char}") == "+")

test "however a pattern writes a plus, each end is as it would be alone" {
  plus = each(pluses.map(char => "'{char}'") + ["+"])
  positive = each("{plus}0%", "%{plus}0", "0{plus}%", "0 %{plus}")
  description = Description { percent_pattern: "{positive};-0%", plus: each("+", "▲") }
  options = Options { ..percent, sign: each(:negative, :always, :except_zero, :hidden) }
  expect range(description, "0", "0.05", options)
    == "{formatted("0", options, description)} – {formatted("0.05", options, description)}"
}
