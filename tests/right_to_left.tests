// A right-to-left symbol mustn't change the order in which the rest of an amount is displayed.

import locales
import numberformat { Currency, Description, Locale, Number, Options }
import ./helpers { chars_in, formatted, formatted_range, labeled }

const dirham = "\u{62f}.\u{625}"
const afghani = "\u{60b}"

fn price(symbol: Str) -> Options { Options { style: :currency(Currency(symbol)) } }

fn ledger(symbol: Str) -> Options { Options { style: :accounting(Currency(symbol)) } }

// Puts ASCII in place of what an editor would hide or reorder.
fn legible(text: Str) -> Text {
  text
    .replace(dirham, "D")
    .replace(afghani, "A")
    .replace("\u{2068}", "<")
    .replace("\u{2069}", ">")
    .replace("\u{a0}", "_")
}

fn amount(value: Str, options: Options, description: Description) -> Text {
  legible(formatted(value, options, description).text)
}

test amount {
  "1234.5", price(dirham), locales.de_ch        => "<D>_1’234.50"
  "-1234.5", price(dirham), locales.de_ch       => "<D>-1’234.50"
  "-5", ledger(dirham), locales.en_us           => "(<D>_5.00)"
  "5", price("{dirham}\u{200f}"), locales.en_us => "<D\u{200f}>_5.00"
}

fn prices(start: Str, end: Str, symbol: Str, description: Description) -> Text {
  legible(formatted_range(start, end, price(symbol), description).text)
}

// The marks don't count toward the length of a symbol that may be shared.
test prices {
  "3", "5", dirham, locales.en_us  => "<D>_3.00–5.00"
  "-3", "5", dirham, locales.en_us => "-<D>_3.00 – <D>_5.00"
  "3", "5", afghani, locales.en_us => "<A>3.00 – <A>5.00"
  "-3", "5", dirham, locales.de_de => "-3,00_<D> – 5,00_<D>"
}

test "a compact amount's symbol is isolated too" {
  expect amount("1200", Options { ..price(afghani), is_compact: true }, locales.en_us) == "<A>1.2K"
}

test "the marks are literal text, and join the literal text beside them" {
  expect legible(labeled(formatted("1234.5", price(dirham), locales.de_ch)))
    == "literal[<] symbol[D] literal[>_] integer[1] group[’] integer[234] decimal[.] fraction[50]"
  expect legible(labeled(formatted("-5", ledger(dirham), locales.en_us)))
    == "literal[(<] symbol[D] literal[>_] integer[5] decimal[.] fraction[00] literal[)]"
}

test "a pattern with a direction mark gets no more" {
  expect amount("5", price(dirham), locales.fa_ir) == "\u{200e}D_۵٫۰۰"
}

test "a direction mark in a sign doesn't count as the pattern's" {
  marked_minus = Description { minus: "\u{200e}−" }
  expect amount("5", price(dirham), marked_minus) == "<D>_5.00"
  expect amount("-5", price(dirham), marked_minus) == "\u{200e}−<D>_5.00"
  expect amount("5", Options { ..price(dirham), sign: :always }, Description { plus: "\u{200e}+" })
    == "\u{200e}+<D>_5.00"
}

test "a direction mark counts in either half of a pattern, for every sign" {
  mark = each("\u{61c}", "\u{200e}", "\u{200f}", "\u{202a}", "\u{2066}")
  currency_pattern = each("{mark}¤0;-¤0", "¤0{mark};-¤0", "¤0;{mark}-¤0", "¤0;(¤0)'{mark}'")
  options = Options { ..price(dirham), sign: each(:negative, :always) }
  expect not amount(each("5", "-5"), options, Description { currency_pattern }).has('<')
}

test "only the pattern in use counts" {
  marked = "\u{200e}¤0"
  in_currency = Description { currency_pattern: marked, accounting_pattern: "¤0" }
  in_accounting = Description { currency_pattern: "¤0", accounting_pattern: marked }
  expect amount("5", price(afghani), in_currency) == "\u{200e}A5.00"
  expect amount("5", ledger(afghani), in_currency) == "<A>5.00"
  expect amount("5", price(afghani), in_accounting) == "<A>5.00"
  expect amount("5", ledger(afghani), in_accounting) == "\u{200e}A5.00"
}

fn makes_right_to_left(code: Int) -> Bool {
  char = Char.of(u32(code)) else panic("a surrogate")
  amount("5", price("a{char}b"), locales.en_us).has('<')
}

test "each range of right-to-left characters has the right ends" {
  (first, last) = each(
    (0x590, 0x8ff),
    (0x200f, 0x200f),
    (0xfb1d, 0xfdff),
    (0xfe70, 0xfefc),
    (0x1_0800, 0x1_0fff),
    (0x1_e800, 0x1_efff),
  )

  expect [first - 1, first, last, last + 1].map(makes_right_to_left) == [false, true, true, false]
}

// A screen lays out what's between U+2068 and U+2069 by itself, and then places it as one neutral
// character. This returns the line that's left, with a ¤ for each, or none if they don't pair up.
fn outside_isolates(text: Str) -> Text? {
  pieces = text.split_text("\u{2068}").list()
  var line: Text = pieces[0]
  for piece in pieces[1..] { line.add("¤{try piece.cut_text("\u{2069}").1}") }
  if line.contains("\u{2069}") { none } else { line }
}

test "no character of a right-to-left script gets onto the digits' line" {
  scripts = ["Arabic", "Hebrew", "Syriac", "Thaana", "Nko", "Mandaic", "Adlam", "Hanifi_Rohingya"]
  swiss = Locale(locales.de_ch)
  for char in scripts.flat_map(chars_in) {
    text = swiss.format(Number.parse("1234567.5"), price("a{char}b")).text
    expect outside_isolates(text) == "¤\u{a0}1’234’567.50"
  }
}

test "a screen finds the same line around a right-to-left symbol as around a neutral one" {
  description = each(
    locales.en_us, locales.en_in, locales.de_de, locales.de_ch, locales.es_es, locales.fr_fr,
    locales.nl_nl, locales.tr_tr, locales.ja_jp,
  )

  for (style, neutral) in [(price(afghani), price("¤")), (ledger(afghani), ledger("¤"))] {
    expect samples(style, description).map(text => outside_isolates(text) else "unpaired")
      == samples(neutral, description)
  }
}

// Numbers and ranges with every sign, in full and in short.
fn samples(base: Options, description: Description) -> List<Text> {
  locale = Locale(description)
  values = ["-1234567.5", "-3", "0", "5", "5.001", "1234567.5"].map(text => Number.parse(text))
  var texts = List<Text>()
  for options in [base, Options { ..base, sign: :always }, Options { ..base, is_compact: true }] {
    for start in values {
      texts.push(locale.format(start, options).text)
      for end in values { texts.push(locale.format_range(start, end, options).text) }
    }
  }

  texts
}
