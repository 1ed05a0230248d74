// What a range's ends may share, and what each has to keep.

import locales { de_de, en_us, es_es, fr_fr }
import numberformat { Currency, Description, Locale, Number, Options }
import unicode
import ./helpers { chars_in, formatted }

const compact = Options { is_compact: true }
const euros = Options { ..compact, style: :currency(Currency("€")) }
const long_euros = Options { ..euros, is_long: true }
const francs = Options { ..compact, style: :currency(Currency("CHF")) }
const percent = Options { style: :percent }

// Shows a no-break space as "_".
fn range(description: Description, start: Str, end: Str, options: Options) -> Text {
  result = Locale(description).format_range(Number.parse(start), Number.parse(end), options)
  result.text.replace("\u{a0}", "_")
}

test "nothing is shared if only one end has a word" {
  expect range(fr_fr, "25", "120000000", euros) == "25,00_€ – 120_M_€"
  expect range(de_de, "1.5", "2000000", euros) == "1,50_€ – 2_Mio._€"
  expect range(de_de, "2000000", "1.5", euros) == "2_Mio._€ – 1,50_€"
  expect range(en_us, "25", "120000000", francs) == "CHF_25.00 – CHF_120M"
  expect range(de_de, "5", "20000", Options { ..compact, style: :percent }) == "500_% – 2_Mio._%"
  expect range(en_us, "500", "900000", compact) == "500 – 900K"
}

test "nothing is shared if the words stand for different powers" {
  expect range(es_es, "2000", "5000000000", long_euros) == "2 mil_€ - 5 mil millones_€"
}

test "ends that count in the same unit share their symbol" {
  expect range(de_de, "3", "5", euros) == "3,00–5,00_€"
  expect range(de_de, "500", "900000", euros) == "500,00–900.000_€"
  expect range(de_de, "2000000", "5000000", euros) == "2_Mio. – 5_Mio._€"
  expect range(de_de, "1000000", "2000000", long_euros) == "1 Million – 2 Millionen_€"
}

test "what's shared goes by the rounded ends" {
  expect range(de_de, "999999", "2000000", euros) == "999.999_€ – 2_Mio._€"
  expect range(de_de, "999999.5", "2000000", euros) == "1_Mio. – 2_Mio._€"
  expect range(fr_fr, "999.99", "2000", euros) == "999,99_€ – 2_k_€"
  expect range(fr_fr, "999.995", "2000", euros) == "1_k – 2_k_€"
}

test "what's shared goes by the word's power, and not by the number's size" {
  expect range(es_es, "2000000", "2000000000", euros) == "2_M - 2000_M_€"
  expect range(es_es, "2000000000", "20000000000", euros) == "2000_M_€ - 20_mil_M_€"
}

test "each end keeps the pattern's plus" {
  changes = Description { ..es_es, percent_pattern: "+#,##0%;-#,##0%" }
  expect range(changes, "0.03", "0.05", percent) == "+3% - +5%"
  expect range(changes, "0.03", "0.0301", percent) == "~+3%"

  signed = Description { ..en_us, plain_pattern: "+0;-0", currency_pattern: "+¤0.00;-¤0.00" }
  expect range(signed, "3", "5", Options {}) == "+3 – +5"

  dollars = Options { style: :currency(Currency("$")) }
  result = Locale(signed).format_range(Number.of_int(3), Number.of_int(5), dollars)
  expect result.text == "+$3.00 – +$5.00"
  expect result.parts.count(part => part.kind is :plus) == 2
}

const pluses: List<Char> = chars_in("Sm").filter(char => unicode.nfkc("{char}") == "+")

test "however a pattern writes a plus, each end is as it would be alone" {
  plus = each(pluses.map(char => "'{char}'") + ["+"])
  positive = each("{plus}0%", "%{plus}0", "0{plus}%", "0 %{plus}")
  description = Description { percent_pattern: "{positive};-0%", plus: each("+", "▲") }
  options = Options { ..percent, sign: each(:negative, :always, :except_zero, :hidden) }
  expect range(description, "0", "0.05", options)
    == "{formatted("0", options, description)} – {formatted("0.05", options, description)}"
}
