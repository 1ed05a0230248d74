# numberformat
A Stet package that formats exact decimals as plain, percent, currency or compact numbers, from a locale's tables. It returns the text and its labeled parts. A value may have any number of digits, and is rounded once.

Add it to a program with `stet add PATH/TO/THIS/FOLDER local/numberformat`.

```stet
import local/numberformat { Currency, Locale, Number, Options }
import local/numberformat/locales

fn main() {
  english = Locale(locales.en_us)
  debt = Number.parse("-1234.565")
  dollar = Currency("$")

  Console.print(english.format(debt, Options { style: :accounting(dollar) }).text)  // ($1,234.56)
  Console.print(Locale(locales.en_in).format(Number.of_int(12345678)).text)  // 1,23,45,678

  compact = Options { is_compact: true }
  Console.print(english.format(Number.of_int(999_999), compact).text)  // 1M
  Console.print(english.format_range(Number.of_int(900), Number.of_int(1234), compact).text)  // 900 – 1.2K

  long = Options { is_compact: true, is_long: true }
  Console.print(Locale(locales.de_de).format(Number.of_int(999_999), long).text)  // 1 Million
  Console.print(Locale(locales.de_de).format(Number.of_int(2_000_000), long).text)  // 2 Millionen

  for part in english.format(debt, compact).parts {
    Console.print("{part.kind} {part.text}")  // minus -, integer 1, decimal ., fraction 2, compact K
  }
}
```

`Number.parse`, `Currency(…)` and `Locale(…)` fail with a reason if their input is bad, and `format`, `format_range` and `plural_category` don't fail. Make a Locale once, and reuse it. demo/main.stet is a longer example, which `stet build demo/main.stet -o tmp/demo` builds.

## Values
A Number comes from `Number.parse("-1.5e3")`, `of_int`, `of_decimal` or `of_float`. An F32 or an F64 counts as the digits that it prints as, and NaN and the infinities give none. `parse` refuses an exponent beyond ±10,000, since a few bytes could then ask for gigabytes. Pass `max_exponent` to change that.

## Options
| Field | Choices, with the default first |
|-|-|
| `style` | `:plain`, `:percent` (0.25 is 25%), `:currency(c)` or `:accounting(c)`, where c is a Currency |
| `is_compact` | `false` or `true`, with any style, as in $1.2K |
| `is_long` | `false`, or `true` for a compact number to use the long forms, as in $1.2 thousand. If the locale has none, it uses the short ones |
| `precision` | The usual one for the style, `:places(min, max)`, `:significant(min, max)`, `:whole_or_significant(n)` or `:exact` |
| `rounding` | `:half_even`, `:half_up`, `:half_down`, `:up`, `:down`, `:ceiling` or `:floor`. Up means away from zero |
| `sign` | `:negative`, `:always`, `:except_zero` or `:hidden`. A value that rounds to zero has no minus |
| `is_grouped` | `true` or `false` |
| `min_integer_digits` | That of the locale's pattern, or a count to pad to with zeros |

The usual precision is the currency's places for money, and otherwise the places in the locale's pattern. For a compact number it's `:whole_or_significant(2)`, which gives 1.2K, 12K and 123K.

A compact amount under 1000, of either sign, is the exception. It's rounded to its currency's places and shows them all, so a column reads $1.50, $19.99, $750.50 and $1.2K. Each end of a range goes by its own amount. An amount still gets a word if the table has one for it once it's rounded, so $999.995 is $1K, and a row for hundreds is still used. To have $1.5 and $20 instead, give the precision `:whole_or_significant(2)`.

A precision whose `min` is above its `max`, or that has no significant digits, is the caller's mistake, and panics. `Precision.of(…)` returns none for it instead.

## Your own nouns
`plural_category` says which form of a noun goes with a number, as `format` shows it with the same options. It's `:zero`, `:one`, `:two`, `:few`, `:many` or `:other`.

```stet
import local/numberformat { Locale, Number, Options }
import local/numberformat/locales

fn stars(english: Locale, rating: Number, options: Options) -> Text {
  noun = if english.plural_category(rating, options) is :one { "star" } else { "stars" }
  "{english.format(rating, options)} {noun}"
}

fn main() {
  english = Locale(locales.en_us)
  rating = Number.parse("1.0004")
  Console.print(stars(english, rating, Options {}))  // 1 star
  Console.print(stars(english, rating, Options { precision: :places(1, 1) }))  // 1.0 stars
}
```

A compact number counts in full here. So 1.5 million is judged as 1500000 for your noun, though it's judged as 1.5 for the word "million".

## Currencies
`Currency("$")` has 2 places, and `Currency("¥", places: 0)` has none. Its `symbol` can't be changed afterward. If the symbol could pass for a sign or a digit, the call fails with the first InvalidCurrency that applies:

| Reason | The symbol |
|-|-|
| `:looks_like_sign` | has a dash, a minus or a plus at either end. This goes by look, so spaces and invisible characters don't hide one, and fullwidth forms count |
| `:unmatched_parenthesis` | has a parenthesis that isn't matched within it |
| `:disturbs_digits` | has a control character, a line break, or any of U+202A–202E and U+2066–2069 |
| `:not_a_symbol` | isn't empty, and has no letter, currency sign or picture (Unicode's categories L, Sc and So) |

A Currency can be kept in your own JSON or bytes, and reading it back refuses the same symbols.

Every other symbol is accepted, and there's much that the check can't know:
- **What a symbol means.** "N/A" is accepted, and so are "CR" and "M", which a reader may take for a sign or a short form.
- **Whether a digit belongs to a name.** API3 is accepted, and so is "$1", which writes 5 as $1 5.00.
- **Which locale it will be used in.** "▲" is accepted, though it may be that locale's minus.
- **Every character that looks like another, or like nothing.** The pictures ➕ and ─, the letter 一 and the blank letter U+3164 are accepted, and ❨ isn't taken for a parenthesis.

## Parts
A part's `kind` is `integer`, `group`, `decimal`, `fraction`, `minus`, `plus`, `symbol` (a currency's, or the percent sign), `compact` (a short or long form's word), `range_separator`, `approximately` or `literal`.

A right-to-left symbol, such as the dirham's, is written between the invisible marks U+2068 and U+2069, so that it can't reorder the amount on a screen. They're `literal` text, joined with any beside them, and the `symbol` part is exactly what you gave.

## Describing a locale
The module `locales` has en_us, en_in, de_de, de_ch, es_es, fr_fr, nl_nl, tr_tr, ja_jp and fa_ir, with the values of Unicode's CLDR 42, except that French thousands are always "0 mille". For any other, write a Description, or read one with `Description.from_json`. Marks and patterns that you leave out are those of English, and locale.stet lists them all. There are no short forms, long forms or plural rules unless you give them.

```stet
import local/numberformat { Description, Locale, Number, Options, PluralRules, ShortForm }

const swedish = Description {
  decimal: ",",
  group: " ",
  minus: "−",
  percent_pattern: "#,##0 %",
  currency_pattern: "#,##0.00 ¤",
  short_forms: [ShortForm { magnitude: 3, pattern: "0 tn" }, ShortForm { magnitude: 6, pattern: "0 mn" }],
  long_forms: [
    ShortForm { magnitude: 3, pattern: "0 tusen" },
    ShortForm { magnitude: 6, pattern: "0 miljoner", one: "0 miljon" },
  ],
  plural_rules: PluralRules { one: "i = 1 and v = 0" },
}

fn main() {
  Console.print(Locale(swedish).format(Number.of_int(-1234), Options { is_compact: true }).text)  // −1,2 tn
}
```

- **Digits** go from zero to nine. A numeral, which is anything in Unicode's category N or a Chinese digit, is accepted only in the place of its own value. That has two limits:
  - The package knows the values of every script's decimal digits, the everyday and financial Chinese digits, and their variants, such as ² and ⑤. It refuses any other numeral, such as ❺, Ⅴ, 〥 or 十, even in the right place.
  - Other letters and pictures are accepted in any order, as in "abcdefghij", even if your readers give them values, as they may with Greek letters or dice.
- **Patterns** are CLDR's. `#,##,##0.0#` gives the group sizes and the least and most places, and `¤`, `%`, `-` and `+` stand for the symbols. A negative form may follow a semicolon, as in `¤#,##0.00;(¤#,##0.00)`. Text in single quotes is literal. A pattern with an exponent, a rounding increment, a point without a digit on each side, `@`, `*`, `‰` or `¤¤` is refused.
- **A short form** is used from 10^`magnitude` until the next one. Its zeros are the digits that 10^`magnitude` keeps, so 10 with `00 mil M` writes 10^10 as 10 mil M. `long_forms` is a second table of the same kind.
- **A row's wordings** are its `pattern`, and any that it has for `zero`, `one`, `two`, `few` and `many`. The category of the digits beside the word chooses one, and `pattern` serves all the rest. Each of those categories needs a rule, and a row's patterns need the same count of zeros, and all need a word if one has.
- **Plural rules** are pasted from CLDR, as in `v = 0 and i % 10 = 2..4 and i % 100 != 12..14`. They have `%`, `=`, `!=`, lists with commas, ranges of whole numbers, `and`, and `or`, which binds loosest. Their numbers have at most nine digits, and everything from `@` on is ignored. The first rule that holds, from `zero` to `many`, gives the category, and otherwise it's `other`. A rule judges the digits that are shown, without their sign:

| Operand | What it is | For 12.50 |
|-|-|-|
| `n`, `i` | The value, and its whole part | 12.5, 12 |
| `v`, `f` | The count of places, and those digits as a whole number | 2, 50 |
| `w`, `t` | The same without trailing zeros | 1, 5 |
| `e`, `c` | 0, except for your noun after a compact number, where it's the power of ten that the word stands for | 0 |

A Description can be a field of your own JSON record. An unknown field in it, or in its rows or plural rules, is refused even by `json.decode`, which still skips those in the rest of your record. So it needs an object of its own, and can't be a `format.Flat`.

A description is checked for ways in which it could show a reader another number, and refused if it has one. Examples are a pattern or a wording with a digit in its text, an invisible decimal separator, `0K` and `0 K` for different powers in any category or table, "." or " -" as the range separator, and the pattern `-0;0`. NOTES.md has the rules. They can't tell what a word means, so `0M` for thousands is accepted, and they don't know every pair of characters that look alike. They let numerals such as ² and ½ stand beside the digits.

A debt's mark can be a word, so `Description { ..locales.en_us, minus: "minus " }` writes "minus 5 thousand". It's refused if a debt could look like a credit of any size in that style, as -5 would look like 5000 with the pattern `0;0K`.

A description that starts from an included locale inherits its long forms, and is checked against them even if you never ask for one. So `Description { ..locales.en_us, plain_pattern: "#,##0;#,##0 thousand" }` is refused, since -5 would look like 5000 in long forms. To leave them out, add `long_forms: []`.

## What's left to you
- **Right-to-left text** can make a range's ends swap places on a screen, move a sign, or display 1’234 as 234’1. The same goes for groups that are separated by an ordinary space, but not by a comma, a point or a no-break space. Nothing is added to prevent that in three cases:
  - The pattern in use has a direction mark in the text of either half, as fa_ir's patterns for money do. That locale arranges the direction itself, so even the symbol gets no marks.
  - A description has right-to-left text of its own, in its digits, marks, patterns, short forms or long forms.
  - You put the result in a right-to-left paragraph, or after right-to-left text.
- **A compact range with no symbol** can be misread if its first end has no word. 500 to 900,000 is "500 – 900K", which a reader may take to start at 500K. An amount repeats its symbol to prevent that, as in "25,00 € – 120 M €", but a plain number has none to repeat. Leave `is_compact` off where that matters.
- **Sizes.** Nothing limits the places or the padding that you ask for, or the length of a description's texts, and a long mark is written each time that it's used. Each comparison in a plural rule may read all of a number's digits, so 10,000 of them take about ten seconds on 100,000 digits. If those come from someone you don't trust, limit them, or they can use up the memory or the time.

## What's proved
These hold for any call that returns. They suppose that your number, patterns, tables and plural rules were read correctly, which is only tested. "Short form" here covers long ones too.
- A Locale has the digits, marks and separators that you described, and its ten digits are different characters. That a numeral among them stands for its own value is only tested.
- `Currency(…)` succeeds for exactly the symbols that the table under "Currencies" allows, and keeps your symbol and places. Which characters are invisible, or look like a sign or a parenthesis, is only tested. A Currency that's read from JSON or bytes is checked on every read.
- The digits that are shown, read with their short form, are the exact value rounded once, with the precision, mode and style of the options. That goes for each end of a range too. Rounding never flips a sign, and moves a value by less than one step, or by at most half of one in the `half_` modes.
- Unless you give a precision, no amount shows a fraction of its currency's smallest unit, compact or not. If the table has no word for an amount under 1000, before or after it's rounded to its currency's places, then `format` shows exactly those places and no word.
- The short form is from the table that the options ask for, and fits the rounded value. The whole part is never large enough for a later row of the table, as 1000K would be, or too small for its own, as 0.9M would be.
- The word is that row's wording for the category of the digits that are written beside it, or else the row's `pattern`. That goes for each end of a range too. The category is that of the first rule that holds in exact arithmetic, for any number of digits.
- `plural_category` judges the digits that `format` shows with the same options, with their point moved by the word's power of ten, which is also `e` and `c`.
- The parts of any result join to exactly its text, and none is empty.
- A number's text is its grouped digits, its short form's word, the pattern's text for its sign and any no-break space for the symbol, each in its place. The negative pattern is used exactly when the rounded value is negative and the sign isn't hidden. That a reader would take that pattern for a debt is only tested.
- A currency's symbol is written between U+2068 and U+2069 exactly when it's right-to-left and the pattern has no direction mark, as NOTES.md defines those.
- A range's text has both ends in order, each with its own sign and short form, and the separator between them. If either has a sign, the pattern writes a plus, only one has a word or their words stand for different powers of ten, then each is written whole, with its own symbol, and the separator has spaces. A range is written as one number only if both ends round to that number, and then it has the mark for approximately unless the values were equal.
- No description adds a digit to the text of a number or a range, or drops or moves one. That counts the locale's digits and the decimal digits of every script, but not other numerals, such as ½ and 十. It supposes that your currency symbol has no digit.
- The `integer`, `decimal` and `fraction` parts, taken together, are exactly the number's digits and their decimal separator.
- The groups have the locale's sizes, and cover every digit.

## What's only tested
- Reading numbers, patterns, short and long forms, plural rules and descriptions, and refusing bad ones. That includes which category a rule or a pattern was given for, and that a row's wordings all stand for one power of ten. Every text of up to six characters from a small alphabet is compared with a plain reader of numbers, and generated floats of both sizes with the digits that they print as.
- That a description reads back from JSON, and is refused if any of its objects has an unknown field. That's tried on generated descriptions, with the ordinary and the strict readers.
- That signs, separators and words can be seen and told apart. Awkward descriptions are generated, and in each one that's accepted, a set of numbers and ranges must all look different. Every text of up to four characters from a small alphabet is put around a number and between a range's ends, and mustn't change the sign or size that a plain reader finds. Unicode's marks and invisible characters are tried as digits, and each of its numerals and the Chinese digits is tried in all ten places.
- That the tables' words can't make a debt look like a credit in the same style, and don't get a harmless mark for debts refused. Descriptions are generated from three letters, and the texts of their numbers and ranges are compared.
- Which reason a refused symbol gets, and that an accepted one doesn't give a credit a sign. Every symbol of up to four characters from a small alphabet is tried, and so is each assigned character by itself.
- That the marks keep an amount in order on a screen. With what's between them set aside, numbers and ranges must be the same as with a neutral symbol. No test lays the text out.
- That a very long description or symbol is checked quickly.
- Which label each part has, how many zeros pad a number (apart from the places of an amount under 1000), and which symbols get a no-break space. Numbers and ranges, labels and all, and nouns' categories are compared with a model in whole-number arithmetic, and each locale's output is read back to the same number.
- The ten locales, against texts and categories from ICU 72.
- That formatting doesn't panic. Some sums and indexes are checked as it runs.

## Credit
The included locales' values are from the Common Locale Data Repository (CLDR), version 42, by Unicode, Inc. Unicode's license covers them.
