# numberformat
This Stet package writes numbers the way that each locale does, as plain numbers, percents, amounts of money or compact numbers such as 1.2K. A value may have any number of digits, and is rounded once. You get the finished text, and its pieces with a label on each.

## Formatting a number
Add the package to your program with `stet add PATH/TO/THIS/FOLDER local/numberformat`. Then make a Locale once, and use it for every number.

```stet
import local/numberformat { Currency, Locale, Number, Options }
import local/numberformat/locales

fn main() {
  english = Locale(locales.en_us)
  german = Locale(locales.de_de)
  value = Number.parse("-1234.565")
  Console.print(english.format(value).text)  // -1,234.565
  Console.print(german.format(value).text)  // -1.234,565

  dollars = Options { style: :currency(Currency("$")) }
  Console.print(english.format(value, dollars).text)  // -$1,234.56
  Console.print(english.format(Number.parse("0.25"), Options { style: :percent }).text)  // 25%

  compact = Options { is_compact: true }
  million = Number.of_int(999_999)
  Console.print(english.format(million, compact).text)  // 1M
  Console.print(german.format(million, Options { ..compact, is_long: true }).text)  // 1 Million
  Console.print(english.format_range(Number.of_int(1200), million, compact).text)  // 1.2K – 1M

  parts = english.format(value, compact).parts.map(part => "{part.kind}[{part.text}]")
  Console.print(parts.join(" "))  // minus[-] integer[1] decimal[.] fraction[2] compact[K]
}
```

- The included locales are en_us, en_in, de_de, de_ch, es_es, fr_fr, nl_nl, tr_tr, ja_jp and fa_ir.
- A Number comes from `Number.parse`, `of_int`, `of_decimal` or `of_float`. An F32 or an F64 counts as the digits that it prints as, and NaN and the infinities give none.
- `Currency("$")` has 2 places, and `Currency("¥", places: 0)` has none.
- A part's `kind` is `integer`, `group`, `decimal`, `fraction`, `minus`, `plus`, `symbol` (a currency's, or the percent sign), `compact` (a word such as K), `range_separator`, `approximately` or `literal`.
- `Number.parse`, `Currency(…)` and `Locale(…)` fail with a reason if their input is bad. Formatting doesn't fail.

For a longer example, run `stet run demo/main.stet`.

## Options
| Field | Choices, with the default first |
|-|-|
| `style` | `:plain`, `:percent`, `:currency(c)` or `:accounting(c)`, where c is a Currency |
| `is_compact` | `false` or `true`, with any style, as in $1.2K |
| `is_long` | `false`, or `true` for $1.2 thousand. A locale with no long forms uses its short ones |
| `precision` | The usual one, `:places(min, max)`, `:significant(min, max)`, `:whole_or_significant(n)` or `:exact` |
| `rounding` | `:half_even`, `:half_up`, `:half_down`, `:up`, `:down`, `:ceiling` or `:floor`. Up means away from zero |
| `sign` | `:negative`, `:always`, `:except_zero` or `:hidden` |
| `is_grouped` | `true` or `false` |
| `min_integer_digits` | That of the locale's pattern, or a count to pad to with zeros |

The usual precision is the currency's places for money, and otherwise the places in the locale's pattern. For a compact number it's `:whole_or_significant(2)`, which gives 1.2K, 12K and 123K. But a compact amount under 1000, of either sign, keeps its currency's places unless it gets a word, so a column reads $1.50, $19.99 and $1.2K.

## Choosing a noun's form
`plural_category` says which form of your own noun goes with a number, as `format` shows it with the same options. It's `:zero`, `:one`, `:two`, `:few`, `:many` or `:other`. A compact number counts in full, so 1.5 million is judged as 1500000.

```stet
import local/numberformat { Locale, Number, Options }
import local/numberformat/locales

fn stars(english: Locale, rating: Number, options: Options) -> Text {
  noun = if english.plural_category(rating, options) is :one { "star" } else { "stars" }
  "{english.format(rating, options)} {noun}"
}

fn main() {
  english = Locale(locales.en_us)
  rating = Number.parse("1.0004")
  Console.print(stars(english, rating, Options {}))  // 1 star
  Console.print(stars(english, rating, Options { precision: :places(1, 1) }))  // 1.0 stars
}
```

## Currency symbols
`Currency(…)` refuses a symbol that could pass for a sign or a digit, with the first of these reasons that applies. You can keep a Currency in your own JSON or bytes, and reading it back refuses the same symbols.

| Reason | The symbol |
|-|-|
| `:looks_like_sign` | has a dash, a minus or a plus at either end, even if it's fullwidth or behind spaces or invisible characters |
| `:unmatched_parenthesis` | has a parenthesis that isn't matched within it |
| `:disturbs_digits` | has a control character, a line break, or any of U+202A–202E and U+2066–2069 |
| `:not_a_symbol` | isn't empty, and has no letter, currency sign or picture (Unicode's categories L, Sc and So) |

A right-to-left symbol is written between the invisible marks U+2068 and U+2069, so that it can't reorder the amount on a screen.

## Describing another locale
Write a Description, or read one with `Description.from_json`. description.stet lists its fields. Marks and patterns that you leave out are those of English, and there are no short forms, long forms or plural rules unless you give them.

```stet
import local/numberformat { Description, Locale, Number, Options, PluralRules, ShortForm }

const swedish = Description {
  decimal: ",",
  group: " ",
  minus: "−",
  percent_pattern: "#,##0 %",
  currency_pattern: "#,##0.00 ¤",
  short_forms: [ShortForm { magnitude: 3, pattern: "0 tn" }, ShortForm { magnitude: 6, pattern: "0 mn" }],
  long_forms: [
    ShortForm { magnitude: 3, pattern: "0 tusen" },
    ShortForm { magnitude: 6, pattern: "0 miljoner", one: "0 miljon" },
  ],
  plural_rules: PluralRules { one: "i = 1 and v = 0" },
}

fn main() {
  Console.print(Locale(swedish).format(Number.of_int(-1234), Options { is_compact: true }).text)  // −1,2 tn
}
```

- **Digits** go from zero to nine. A numeral, which is anything in Unicode's category N or a Chinese digit, is accepted only in the place of its own value.
- **Patterns** are those of Unicode's CLDR. `#,##,##0.0#` gives the group sizes and the least and most places, and `¤`, `%`, `-` and `+` stand for the symbols. A negative form may follow a semicolon, as in `¤#,##0.00;(¤#,##0.00)`, and a debt's mark may be a word. Text in single quotes is literal.
- **A short or long form** is a row that's used from 10^`magnitude` until the next one. Its zeros are the digits that 10^`magnitude` keeps, so 10 with `00 mil M` writes 10^10 as 10 mil M. It may have other wordings for `zero`, `one`, `two`, `few` and `many`, and the category of the digits beside the word chooses one.
- **Plural rules** can be pasted from CLDR, as in `v = 0 and i % 10 = 2..4`. The first that holds, from `zero` to `many`, gives the category, and otherwise it's `other`.

`Locale(…)` refuses a description that could show a reader another number, such as one with an invisible decimal separator or the pattern `-0;0`. Every JSON reader refuses an unknown field in a description, its rows or its plural rules. NOTES.md has the exact rules.

## Limits
### Results that can be misread
- A compact range with no symbol can be misread. 500 to 900,000 is "500 – 900K", which may seem to start at 500K. That can happen even when both ends have a word, as in es_es's "2 mil - 5 mil millones" for 2000 to 5,000,000,000. Leave `is_compact` off where it matters.
- With a plus asked for, a credit takes the negative pattern's words if that has a minus, so `¤#,##0.00 CR;-¤#,##0.00 DR` writes 5 as +$5.00 DR. With `sign: :always`, a small loss that rounds to zero gets a plus too, so -0.004 is +0%.
- Hiding the sign doesn't remove a pattern's own plus, so `+0;-0` then writes -5 as +5.
- An invisible character between `¤` and the digits takes away the no-break space, so 5 in "API3" can look like API35.00.
- A small compact amount that rounds from a word into a row without one can lose its places. With `0h` for hundreds and `0` for thousands, $996.25 is $1000.
- Right-to-left text can swap a range's ends on a screen, move a sign, or display 1’234 as 234’1. Groups that are separated by an ordinary space can swap too, but not by a comma, a point or a no-break space. Nothing prevents that if the description has right-to-left text of its own, or you put the result in or after such text. If the pattern has a direction mark, as fa_ir's do for money, even the symbol gets no marks.

### What the checks can't know
- Each style is checked alone, so one style's debt can look like another's credit. The currency pattern `¤0 dr;¤0 cr` is accepted beside the accounting pattern `¤0;¤0 dr`.
- They don't know what a word or a symbol means. `0M` for thousands is accepted, and so are the symbols "CR", "$1" and "▲", even if that's your locale's minus.
- They don't know every character that looks like another, or like nothing. The symbols ➕, ─, 一 and the blank letter U+3164 are accepted, and ❨ isn't taken for a parenthesis.
- They let numerals such as ² and ½ stand beside the digits. Letters and pictures can be digits in any order, even if your readers give them values.

### What's refused
- `Number.parse` refuses an exponent beyond ±10,000, unless you raise `max_exponent`.
- A precision whose `min` is above its `max`, or that has no significant digits, panics. `Precision.of(…)` returns none for it instead.
- A pattern can't have an exponent, a rounding increment, a point without a digit on each side, `@`, `*`, `‰` or `¤¤`. A plural rule's numbers have at most nine digits.
- The only numerals that can be digits are each script's decimal digits, the everyday and financial Chinese ones, and variants such as ² and ⑤. So ❺, Ⅴ, 〥, 十 and 百 are refused in any place.
- A description that starts from an included locale is checked against the long forms that it inherits, even if you never use them. Add `long_forms: []` to leave them out.
- In your own JSON, a description needs an object of its own, and can't be a `format.Flat`.

### Size
Nothing limits the places, the padding or the length of a description's texts, and a long mark is written each time that it's used. A plural rule of 10,000 comparisons takes about ten seconds on 100,000 digits. If those come from someone you don't trust, limit them yourself.

## What's proved
These hold for any call that returns. They suppose that your number, patterns, tables and plural rules were read correctly, which is only tested. "Short form" here covers long ones too.
- **Rounding.** The digits that are shown, read with their short form, are the exact value rounded once, as the options ask. That goes for each end of a range too. Rounding never flips a sign, and moves a value by less than one step, or by at most half of one in the `half_` modes.
- **Money.** Unless you give a precision, no amount shows a fraction of its currency's smallest unit. And `format` shows an amount under 1000 with exactly its currency's places, if the table has no word for it either before or after it's rounded to them.
- **Short forms.** The row is from the table that you asked for, and fits the rounded value, so you never see 1000K where there's an M, or 0.9M.
- **Plurals.** The word is that row's wording for the category of the digits beside it, or else its `pattern`. `plural_category` judges the digits that `format` shows, taken in full. A category is that of the first rule that holds in exact arithmetic.
- **Parts.** They join to exactly the text, and none is empty. The `integer`, `decimal` and `fraction` parts together are exactly the digits and their decimal separator.
- **A number's text.** It's the digits in the locale's groups, the word, the pattern's text and any no-break space, each in its place. The negative pattern is used exactly when the rounded value is negative and the sign isn't hidden.
- **A range's text.** It has both ends in order, each with its own sign and word, and the separator between them. Each end also has its own symbol if either has a sign, the pattern writes a plus, or they count in different powers of ten. A range is written as one number only if both ends round to it, and is then marked as approximate unless they were equal.
- **Descriptions.** A Locale has the digits, marks and separators that you described, and its ten digits are different characters. No description adds a digit to a text, or drops or moves one. That counts the locale's digits and every script's decimal ones, but not numerals such as ½, and supposes that your currency symbol has no digit.
- **Symbols.** `Currency(…)` succeeds for exactly the symbols that the table above allows, and keeps your symbol and places. A saved one is checked on every read. A symbol is written between U+2068 and U+2069 exactly when it's right-to-left and the pattern has no direction mark, as NOTES.md defines those.

## What's only tested
- The package reads numbers, floats, patterns, tables, plural rules and JSON correctly, and refuses bad ones for the right reasons. That includes giving each rule and wording its own category, and each row a single power of ten.
- Signs, separators and words can be seen and told apart, and a debt doesn't look like a credit in the same style. The tests try generated descriptions, and every short text from a small alphabet.
- A numeral stands only for its own value, and characters that are invisible or look like a sign or a parenthesis are recognized. The tests go through Unicode's characters.
- Each part has the right label, numbers get the right padding, and the right symbols get a no-break space. Results are compared with a model in whole-number arithmetic, and read back to the same number.
- The marks around a right-to-left symbol keep the rest of an amount in order, though no test lays the text out.
- The ten locales agree with samples from ICU 72.
- Very long descriptions and symbols are checked quickly.
- Formatting doesn't panic. Some sums and indexes are checked as it runs.

## Credit
The included locales' values are from the Common Locale Data Repository (CLDR), version 42, by Unicode, Inc. Unicode's license covers them. French thousands are always "0 mille" here, where CLDR also has "mille" and "0 millier".
