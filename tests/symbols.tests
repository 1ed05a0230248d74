// A currency's symbol mustn't pass for a sign or a digit.

import locales
import numberformat { Currency, Options }
import ./helpers { formatted }

// Returns none if the symbol is refused.
fn five_with(symbol: Str) -> Text? {
  formatted("5", Options { style: :currency(Currency { symbol }) }, locales.en_us).text
}

test "a symbol that could change how an amount reads is never written" {
  symbols = ["−", "-", "$-", "+$", "$\u{ff0d} ", "($", ")$(", "1", ".", " ", "$\n", "\u{202e}$"]
  expect symbols.filter_map(five_with) == []
}

test five_with {
  ""       => "5.00"
  "US$"    => "US$5.00"
  "S/."    => "S/.\u{a0}5.00"
  "F CFA"  => "F CFA\u{a0}5.00"
  "API3"   => "API3\u{a0}5.00"
  "$ (US)" => "$ (US)\u{a0}5.00"
  "★"      => "★5.00"
}
