// A currency, whose symbol has been checked.

import unicode
import ./appearance { look_of }

// `places` is how many the currency usually has, such as 0 for yen and 3 for Kuwaiti dinars.
pub type Currency { pub readonly symbol: Text, pub places: Size = 2 }
  claim is_allowed(@symbol)

pub Currency is Equal

pub table InvalidCurrency | message: Str {
  looks_like_sign         | "can't have a dash, a minus or a plus at either end"
  unmatched_parenthesis   | "can't have a parenthesis that isn't matched"
  disturbs_digits         | "can't have a control character, a line break or a direction control"
  not_a_symbol            | "must have a letter, a currency sign or a picture, or be empty"
}

pub InvalidCurrency is Shown {
  fn text(self) -> Text { "the currency's symbol {@message}" }
}

pub fn Currency.new(symbol: Str, places: Size = 2) -> Currency fails InvalidCurrency {
  claim succeeds == is_allowed(symbol)
  claim if succeeds { result.symbol == symbol and result.places == places }

  Currency { symbol, places }
}

// The rules, for claims. They're kept apart from the checks so that one slip can't change both.
spec fn is_allowed(symbol: Str) -> Bool {
  chars = symbol.char_list()
  look = look_of(symbol).bytes
  look.first() is not some('-' | '+')
    and look.last() is not some('-' | '+')
    and is_balanced(look)
    and chars.all(char => {
      unicode.category(char) is not :control | :line_separator | :paragraph_separator
        and Int(char) is not 0x202a..=0x202e | 0x2066..=0x2069
    })
    and (symbol.size == 0 or chars.any(char => {
      unicode.category(char) is :uppercase_letter | :lowercase_letter | :titlecase_letter
        | :modifier_letter | :other_letter | :currency_symbol | :other_symbol
    }))
}

// Each parenthesis that opens is closed, and none is closed before it opens.
spec fn is_balanced(text: [u8]) -> Bool {
  open_count(text) == 0 and every end in 0..=text.size { open_count(text[..end]) >= 0 }
}

spec fn open_count(text: [u8]) -> Int {
  text.count(byte => byte == '(') - text.count(byte => byte == ')')
}
