// A currency's symbol mustn't pass for a sign or a digit.

import locales
import numberformat { Currency, InvalidCurrency, Options }
import ./helpers { chars_in, formatted }

// Returns none if the symbol is refused.
fn five_with(symbol: Str) -> Text? {
  currency = Currency(symbol) catch _ { return none }
  formatted("5", Options { style: :currency(currency) }, locales.en_us).text
}

test "a symbol that could change how an amount reads is never written" {
  symbols = ["−", "-", "$-", "+$", "$\u{ff0d} ", "($", ")$(", "1", ".", " ", "$\n", "\u{202e}$"]
  expect symbols.filter_map(five_with) == []
}

test five_with {
  ""       => "5.00"
  "US$"    => "US$5.00"
  "S/."    => "S/.\u{a0}5.00"
  "F CFA"  => "F CFA\u{a0}5.00"
  "API3"   => "API3\u{a0}5.00"
  "$ (US)" => "$ (US)\u{a0}5.00"
  "★"      => "★5.00"
}

fn reason_for(symbol: Str) -> InvalidCurrency? {
  _ = Currency(symbol) catch reason { return reason }
  none
}

// It has a dash, a plus and parentheses in two forms each, and three characters that can't be seen.
const alphabet = "$x1.-−+＋()（） \u{200f}\t"

// Follows the list in README.md, for symbols from that alphabet.
fn plain_reason_for(symbol: Str) -> InvalidCurrency? {
  seen = symbol.chars.filter(char => char is not ' ' | '\u{200f}' | '\t')
  if [seen.first(), seen.last()].any(end => end is some('-' | '−' | '+' | '＋')) {
    return :looks_like_sign
  }

  var unmatched = Text.from_chars(seen.filter(char => char is '(' | ')' | '（' | '）'))
  unmatched = unmatched.replace("（", "(").replace("）", ")")
  while unmatched.contains("()") { unmatched = unmatched.replace("()", "") }
  if not unmatched.is_empty() { return :unmatched_parenthesis }
  if symbol.has('\t') { return :disturbs_digits }
  if symbol.is_empty() or symbol.has('$') or symbol.has('x') { none } else { :not_a_symbol }
}

fn short_symbols() -> List<Text> {
  var symbols: List<Text> = [""], longest: List<Text> = [""]
  for _ in 0..4 {
    longest = longest.flat_map(text => alphabet.char_list().map(char => "{text}{char}"))
    symbols.extend(longest)
  }

  symbols
}

test "every short symbol is accepted, or refused for the right reason" {
  expect short_symbols().first_where(symbol => reason_for(symbol) != plain_reason_for(symbol))
    is none
}

// Whether a reader finds a sign on 5.00, or takes the whole text for some other number.
fn is_misread(credit: Str) -> Bool {
  seen = Text.from_chars(credit.chars.filter(char => not char.is_space() and char != '\u{200f}'))
  has_sign = ["-", "−", "+", "＋"].any(sign => seen.starts_with(sign) or seen.contains("{sign}5"))
  is_in_parentheses = seen.count("(") + seen.count("（") > seen.count(")") + seen.count("）")
  has_sign or is_in_parentheses or (seen != "5.00" and seen.trim_chars(ascii_set("015.")) == "")
}

test "no short symbol makes a credit read as another amount" {
  expect short_symbols().filter_map(five_with).first_where(is_misread) is none
}

test "no straight dash, minus or plus can end a symbol, but any can be inside one" {
  dashes = chars_in("Pd").filter(char => char is not '〜' | '〰')
  for sign in dashes + "−˗➖⁻₋+＋﹢⁺₊\u{fb29}".char_list() {
    for symbol in ["{sign}$", "${sign}", "\u{200e} {sign}$", "${sign}\u{a0}\u{2800}"] {
      expect reason_for(symbol) == :looks_like_sign
    }

    expect reason_for("a{sign}b") is none
  }
}

test "of the invisible characters, just the controls, line breaks and direction controls are refused" {
  controls = chars_in("Cc") + "\u{2028}\u{2029}".char_list()
  for char in ["Cc", "Cf", "Z"].flat_map(chars_in) {
    is_refused = controls.has(char) or char is '\u{202a}'..='\u{202e}' | '\u{2066}'..='\u{2069}'
    expect reason_for("a{char}b") == if is_refused { :disturbs_digits } else { none }
  }
}

test "any letter, currency sign or picture is a symbol, but for a picture of a minus" {
  chars = ["L", "Sc", "So"].flat_map(chars_in)
  expect chars.filter(char => reason_for("{char}") is not none) == ['➖']
}

test "no other character is a symbol by itself" {
  chars = ["M", "N", "P", "Sm", "Sk", "Z", "Cc", "Cf", "Co"].flat_map(chars_in)
  expect chars.first_where(char => reason_for("{char}") is none) is none
}

test "a refusal says why" {
  expect reason_for("-").map(reason => "{reason}")
    == "the currency's symbol can't have a dash, a minus or a plus at either end"
}
