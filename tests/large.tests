// Descriptions can come from outside, so the time to check one has to stay in step with its size.

import numberformat { Currency, Description, Locale, Number, Options, PluralRules, ShortForm }

// Each row has a word of its own.
fn many_short_forms(count: Int) -> List<ShortForm> {
  List.filled_by(count, at => {
    word = Char.of(u32(0x4e00 + at)) else panic("it's a Chinese character")
    ShortForm { magnitude: u16(at + 3), pattern: "0{word}" }
  })
}

test "a long separator isn't read again for each short form" {
  decimal = "é".repeat(100_000)
  locale = Locale(Description { decimal, short_forms: many_short_forms(20_000) })
  expect locale.format(Number.of_int(1000), Options { is_compact: true }).text == "1一"
}

test "a long positive pattern isn't searched again for each character of the negative one" {
  credit = "a".repeat(200_000) + "b"
  debt = "b".repeat(200_000) + "c"
  locale = Locale(Description { plain_pattern: "0{credit};0{debt}" })
  expect locale.format(Number.of_int(-5)).text == "5{debt}"
}

test "a debt's long mark isn't joined to each short form" {
  minus = "丁".repeat(100_000)
  forms = many_short_forms(20_000).map(form => ShortForm { ..form, pattern: "{form.pattern}x" })
  locale = Locale(Description { minus, short_forms: forms })
  expect locale.format(Number.of_int(-1000), Options { is_compact: true }).text == "{minus}1一x"
}

// The texts only differ at their ends, and aren't ASCII, which is slowest to compare and to search.
fn long(ending: Str) -> Text { "é".repeat(50_000) + ending }

fn long_pattern(symbol: Str) -> Text {
  "{long("x")}{symbol}#,##0{long("y")};{long("x")}{symbol}0{"y".repeat(50_000)}z"
}

// Any work that's repeated, for one text's characters or for the rows, runs into the limit on
// steps.
test "a description with everything long at once is checked and used" {
  description = Description {
    decimal: long("a"),
    group: long("b"),
    minus: long("c"),
    plus: long("d"),
    percent: long("e"),
    range_separator: long("f"),
    approximately: long("g"),
    currency_decimal: long("h"),
    currency_group: long("i"),
    plain_pattern: long_pattern(""),
    percent_pattern: long_pattern("%"),
    currency_pattern: long_pattern("¤"),
    accounting_pattern: long_pattern("¤"),
    short_forms: many_short_forms(20_000) + [ShortForm { magnitude: 30_000, pattern: long("j0") }],
  }

  result = Locale(description).format_range(Number.of_int(3), Number.of_int(5))
  expect result.text == "{long("x")}3{long("f")}5{long("y")}"
}

test "a long symbol is checked and used with a long pattern" {
  symbol = "(".repeat(100_000) + long("\u{60b}") + ")".repeat(100_000) + "$"
  locale = Locale(Description { currency_pattern: long_pattern("¤") })
  result = locale.format(Number.of_int(5), Options { style: :currency(Currency(symbol)) })
  expect result.text == "{long("x")}\u{2068}{symbol}\u{2069}5.00{long("y")}"
}

test "long rules, and two large tables with plurals, are checked and used" {
  long_forms = many_short_forms(20_000).map(form => ShortForm { ..form, one: "{form.pattern}s" })
  one = "n = 2 and v = 0 or ".repeat(20_000) + "i % 7 = " + "3..5,".repeat(20_000) + "1"
  locale = Locale(Description {
    decimal: long("a"),
    short_forms: many_short_forms(20_000),
    long_forms,
    plural_rules: PluralRules { one },
  })

  options = Options { is_compact: true, is_long: true }
  expect locale.format(Number.of_int(1000), options).text == "1一s"
  expect locale.plural_category(Number.of_int(1000), options) == :other
}

test "a rule judges a number of 200,000 digits" {
  // 111111 is a multiple of 7 and of 13.
  ones = "1".repeat(99_996)
  plural_rules = PluralRules { few: "i % 7 = 5 and t % 13 = 4 and w = 99998 and n != 0..999999999" }
  locale = Locale(Description { plural_rules })
  value = Number.parse("{ones}0005.{ones}04")
  expect locale.plural_category(value, Options { precision: :places(0, 100_000) }) == :few
  expect locale.plural_category(value, Options { precision: :places(0, 99_997) }) == :other
}
