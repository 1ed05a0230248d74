import locales { de_ch, nl_nl }
import numberformat { Currency, Description, Options, Style }
import ./helpers { formatted, labeled }

const dollar = Currency("$")
const ledger = Description { accounting_pattern: "¤#,##0.00;(¤#,##0.00)" }

fn percent(value: Str) -> Text { formatted(value, Options { style: :percent }).text }

test percent {
  "0"                         => "0%"
  "0.256"                     => "26%"
  "0.005"                     => "0%"
  "0.00500000000000000000001" => "1%"
  "-12.5"                     => "-1,250%"
}

test "a percentage's precision counts the digits that are shown" {
  expect formatted("0.12345", Options { style: :percent, precision: :places(1, 1) }).text == "12.3%"
  expect formatted("0.05", Options { style: :percent, precision: :significant(3, 3) }).text
    == "5.00%"
  expect formatted("0", Options { style: :percent, precision: :significant(3, 3) }).text == "0.00%"
}

test "the percent sign can come first" {
  turkish = Description { percent_pattern: "%#,##0" }
  expect labeled(formatted("-0.5", Options { style: :percent }, turkish))
    == "minus[-] symbol[%] integer[50]"
}

fn amount(value: Str, currency: Currency) -> Text {
  formatted(value, Options { style: :currency(currency) }).text
}

test amount {
  "1234.5", dollar                   => "$1,234.50"
  "-0.015", dollar                   => "-$0.02"
  "1234.5", Currency("¥", places: 0) => "¥1,234"
  "1.5", Currency("KWD", places: 3)  => "KWD\u{a0}1.500"
  "5", Currency("Rs.")               => "Rs.\u{a0}5.00"
  "5", Currency("US$")               => "US$5.00"
  "5", Currency("")                  => "5.00"
  "5", Currency("#-'¤")              => "#-'¤5.00"
}

test "letters are only spaced where they'd touch the digits" {
  franc = Options { style: :currency(Currency("CHF")) }
  expect formatted("5", franc, Description { currency_pattern: "0¤" }).text == "5.00\u{a0}CHF"
  expect formatted("5", franc, Description { currency_pattern: "0 ¤" }).text == "5.00 CHF"
  expect formatted("-5", franc, Description { currency_pattern: "¤ 0;¤-0" }).text == "CHF-5.00"
}

fn on_each_side(symbol: Text) -> Text {
  options = Options { style: :currency(Currency(symbol, places: 0)) }
  ["¤0", "0¤"]
    .map(currency_pattern => formatted("5", options, Description { currency_pattern }).text)
    .join("|")
}

// Only the end of the symbol that touches the digits counts.
test on_each_side {
  "US$"  => "US$5|5\u{a0}US$"
  "$US"  => "$US\u{a0}5|5$US"
  " kr " => " kr 5|5 kr "
}

test "an accountant's negative is in parentheses" {
  options = Options { style: :accounting(dollar) }
  expect labeled(formatted("-5", options, ledger))
    == "literal[(] symbol[$] integer[5] decimal[.] fraction[00] literal[)]"
  expect formatted("-0.004", options, ledger).text == "$0.00"
  expect formatted("5", Options { ..options, sign: :always }, ledger).text == "+$5.00"
  expect formatted("-5", Options { ..options, sign: :hidden }, ledger).text == "$5.00"
}

fn with_plus(style: Style, description: Description) -> Text {
  formatted("1234.5", Options { style, sign: :always }, description).text
}

// A plus goes where the pattern's minus does, or first if it has none.
test with_plus {
  :currency(Currency("€")), nl_nl   => "€\u{a0}+1.234,50"
  :accounting(Currency("€")), nl_nl => "+€\u{a0}1.234,50"
  :currency(Currency("CHF")), de_ch => "CHF+1’234.50"
}

test "a locale with no accounting pattern uses the one for currency" {
  description = Description { currency_pattern: "0¤" }
  expect formatted("-5", Options { style: :accounting(dollar) }, description).text == "-5.00$"
}

test "money can have its own separators" {
  description = Description { currency_decimal: ":", currency_group: "'" }
  expect formatted("1234.5", Options { style: :currency(dollar) }, description).text == "$1'234:50"
  expect formatted("1234.5", Options {}, description).text == "1,234.5"
}
