// A currency, whose symbol has been checked.

import bytes { Bytes }
import json { Json }
import unicode
import ./appearance { disturbs_digits_in_symbol, has_sign_at_end, look_of }

// `places` is how many the currency usually has, such as 0 for yen and 3 for Kuwaiti dinars.
pub type Currency { pub readonly symbol: Text, pub places: Size = 2 }
  where fault_in(symbol) is none, "has a symbol that could change how an amount reads"

// Callers may save a currency in their own records. Reading one tests the `where`.
pub Currency is Equal, Json, Bytes

pub table InvalidCurrency | message: Str {
  looks_like_sign         | "can't have a dash, a minus or a plus at either end"
  unmatched_parenthesis   | "can't have a parenthesis that isn't matched"
  disturbs_digits         | "can't have a control character, a line break or a direction control"
  not_a_symbol            | "must have a letter, a currency sign or a picture, or be empty"
}

pub InvalidCurrency is Shown {
  fn text(self) -> Text { "the currency's symbol {@message}" }
}

// Refuses a symbol that could pass for a sign or a digit, so that formatting can't fail. If it has
// several faults, the reason is the first of them in InvalidCurrency.
pub fn Currency.new(symbol: Str, places: Size = 2) -> Currency fails InvalidCurrency {
  claim succeeds == is_allowed(symbol)
  claim if succeeds { result.symbol == symbol and result.places == places }

  if fault_in(symbol) is some(fault) { fail fault }
  Currency { symbol, places }
}

fn fault_in(symbol: Str) -> InvalidCurrency? {
  claim (result is none) == is_allowed(symbol)

  look = look_of(symbol)
  if has_sign_at_end(look) { return :looks_like_sign }
  if not has_matched_parentheses(look) { return :unmatched_parenthesis }
  if symbol.chars.any(disturbs_digits_in_symbol) { return :disturbs_digits }
  if not symbol.is_empty() and not symbol.chars.any(can_name_currency) { return :not_a_symbol }
  none
}

fn has_matched_parentheses(look: Str) -> Bool {
  claim result == is_balanced(look.bytes)

  var depth = 0
  for at, byte in look.bytes {
    invariant depth == open_count(look.bytes[..at])
    invariant every end in 0..=at { open_count(look.bytes[..end]) >= 0 }

    if byte == '(' { depth += 1 }
    if byte == ')' { depth -= 1 }
    if depth < 0 { return false }
  }

  depth == 0
}

// A symbol with none of these, such as "1" or ".", reads as a part of the number.
fn can_name_currency(char: Char) -> Bool {
  category = unicode.category(char)
  category.label[0] == 'L' or category is :currency_symbol | :other_symbol
}

// The rules, for claims. They're kept apart from the checks so that one slip can't change both.
spec fn is_allowed(symbol: Str) -> Bool {
  chars = symbol.char_list()
  look = look_of(symbol).bytes
  look.first() is not some('-' | '+')
    and look.last() is not some('-' | '+')
    and is_balanced(look)
    and chars.all(char => {
      unicode.category(char) is not :control | :line_separator | :paragraph_separator
        and Int(char) is not 0x202a..=0x202e | 0x2066..=0x2069
    })
    and (symbol.size == 0 or chars.any(char => {
      unicode.category(char) is :uppercase_letter | :lowercase_letter | :titlecase_letter
        | :modifier_letter | :other_letter | :currency_symbol | :other_symbol
    }))
}

// Each parenthesis that opens is closed, and none is closed before it opens.
spec fn is_balanced(text: [u8]) -> Bool {
  open_count(text) == 0 and every end in 0..=text.size { open_count(text[..end]) >= 0 }
}

spec fn open_count(text: [u8]) -> Int {
  text.count(byte => byte == '(') - text.count(byte => byte == ')')
}
