// Puts every short text from a small alphabet around a number's digits, in each way that a
// description can. If that's accepted, a plain reader mustn't find another sign or size there.

import numberformat { Currency, Description, Locale, Number, Options, ShortForm }

// Each pattern has its own way to show a debt, so that no text is refused for lack of one.
const base = Description {
  minus: "▲",
  plain_pattern: "0;0 DR",
  percent_pattern: "0%;0% DR",
  currency_pattern: "¤0;¤0 DR",
}

const five = Number.of_int(5)
const dollars = Options { style: :currency(Currency("$", places: 0)) }
const compact = Options { is_compact: true }

fn short_texts() -> List<Text> {
  var texts = List<Text>(), longest: List<Text> = [""]
  for _ in 0..4 {
    longest = longest.flat_map(text => " .–▲()x".char_list().map(char => "{text}{char}"))
    texts.extend(longest)
  }

  texts
}

// Returns none if the description is refused.
fn written(description: Description, start: Number, end: Number, options: Options) -> Text? {
  locale = Locale(description) catch _ { return none }
  locale.format_range(start, end, options).text
}

// Writes positive numbers with `text` around them. Each one's only digit is a 5.
fn credits_with(text: Str) -> List<Text> {
  var credits = List<Text?>()
  for digits in ["'{text}'0", "0'{text}'"] {
    in_plain = Description { ..base, plain_pattern: "{digits};0 DR" }
    in_currency = Description { ..base, currency_pattern: "x¤{digits};¤0 DR" }
    in_word = Description { ..base, short_forms: [ShortForm { magnitude: 3, pattern: digits }] }
    credits.push(written(in_plain, five, five, Options {}))
    credits.push(written(in_currency, five, five, dollars))
    credits.push(written(in_word, Number.of_int(5000), Number.of_int(5000), compact))
  }

  nearly_five = Number.parse("5.1")
  credits.push(written(Description { ..base, approximately: text }, five, nearly_five, Options {}))
  credits.push(written(Description { ..base, plus: text }, five, five, Options { sign: :always }))
  credits.filter_map(credit => credit)
}

fn reads_as_debt(text: Str) -> Bool {
  plain = text.replace(" ", "").replace("▲", "–")
  (before, _) = plain.cut('5')
  last_parenthesis = before.chars.filter(char => char is '(' | ')').last()
  plain.starts_with("–")
    or plain.contains("–5")
    or plain.contains("5–")
    or (plain.ends_with("–") and not plain.ends_with("5.–"))
    or last_parenthesis == '('
}

test "no text makes a credit read as a debt" {
  for text in short_texts() { expect credits_with(text).filter(reads_as_debt) == [] }
}

// "x.5" is an abbreviation and a 5.
fn reads_as_fraction(text: Str) -> Bool { text.contains(".5") and not text.contains("x.5") }

test "no text makes a whole number read as a fraction" {
  for text in short_texts() {
    expect (credits_with(text) + debts_with(text)).filter(reads_as_fraction) == []
  }
}

test "letters are accepted in every place" {
  expect credits_with("x") == ["x5", "x$x5", "x5", "5x", "x$5x", "5x", "x5", "x5"]
}

// Writes -5 with `text` as its only sign, both with and without a point after the digits.
fn debts_with(text: Str) -> List<Text> {
  debt = Number.of_int(-5)
  patterns = ["0;'{text}'0", "0;0'{text}'", "0'.';0'.{text}'"]
  with_minus = ["0", "0;0-", "0'.';0'.'-"].map(plain_pattern => {
    Description { ..base, minus: text, plain_pattern }
  })

  (patterns.map(plain_pattern => Description { ..base, plain_pattern }) + with_minus).filter_map(
    description => written(description, debt, debt, Options {})
  )
}

// Whether there's nothing to it but the digit, points, and the dash that stands for no cents.
fn reads_as_credit(text: Str) -> Bool {
  text.replace(" ", "").replace("5.–", "5").replace(".", "") == "5"
}

test "no text lets a debt read as a credit" {
  for text in short_texts() { expect debts_with(text).filter(reads_as_credit) == [] }
}

test "a dash or a letter can mark a debt" {
  expect debts_with("–") == ["–5", "5–", "–5", "5–"]
  expect debts_with("x") == ["x5", "5x", "5.x", "x5", "5x", "5.x"]
}

// A dash joins two numbers if it's alone and as near to one as to the other. Two or three points
// join them too.
fn reads_as_range(text: Str) -> Bool {
  between = text[1..text.size - 1]
  is_even = between.starts_with(" ") == between.ends_with(" ")
  if is_even and between.trim() is "–" | ".." | "..." { return true }

  // Otherwise a reader may take any of it to belong to either number.
  not reads_as_debt("{between}5")
    and not reads_as_fraction("{between}5")
    and not reads_as_debt("5{between}")
}

test "no separator changes how a range's ends are read" {
  for range_separator in short_texts() {
    description = Description { ..base, range_separator }
    text = written(description, Number.of_int(3), five, Options {}) else continue
    expect reads_as_range(text)
  }
}
