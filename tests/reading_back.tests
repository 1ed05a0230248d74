// Reads each locale's output back from its labels, to see that it's still the same number.

import locales
import numberformat { Currency, Description, Formatted, Locale, Number, Options, ShortForm, Style }

const descriptions: List<Description> = [
  locales.en_us,
  locales.en_in,
  locales.de_de,
  locales.de_ch,
  locales.es_es,
  locales.fr_fr,
  locales.nl_nl,
  locales.tr_tr,
  locales.ja_jp,
  locales.fa_ir,
]

const euro = Currency("€")
const styles: List<Style> = [:plain, :percent, :currency(euro), :accounting(euro)]

fn read_back(result: Formatted, description: Description, options: Options) -> Number {
  digits = description.digits.char_list()
  var text = "", exponent = if options.style is :percent { -2 } else { 0 }
  for part in result.parts {
    match part.kind {
      :integer | :fraction => for char in part.text.chars {
        text.add_int(digits.find(char) else panic("that isn't one of the locale's digits"))
      }
      :decimal => text.add(".")
      :minus => text.insert(0, "-")
      :literal if part.text.has(')') => text.insert(0, "-")
      :compact => exponent += power_of(part.text, forms_of(description, options))
      else => {}
    }
  }

  Number.parse("{text}e{exponent}")
}

fn forms_of(description: Description, options: Options) -> List<ShortForm> {
  has_long = options.is_long and not description.long_forms.is_empty()
  if has_long { description.long_forms } else { description.short_forms }
}

fn word_in(pattern: Str) -> Text {
  pattern.replace("'", "").trim_start_chars("0").trim_prefix("\u{a0}").trim_prefix(" ")
}

fn power_of(word: Str, forms: [ShortForm]) -> Int {
  form = forms.first_where(form => {
    word_in(form.pattern) == word or (form.one is some(one) and word_in(one) == word)
  }) else panic("that isn't one of the locale's short forms")

  Int(form.magnitude) + 1 - form.pattern.count("0")
}

test "a number that isn't rounded reads back, in every locale and style" (
  high: Int,
  low: u64,
  exponent: i8,
  is_compact: Bool,
  is_long: Bool,
) {
  value = Number.parse("{high}.{low}e{exponent / 4}")
  for description in descriptions {
    locale = Locale(description)
    for style in styles {
      options = Options { style, is_compact, is_long, precision: :exact }
      result = locale.format(value, options)
      expect read_back(result, description, options) == value
      expect result.parts.map(part => part.text).join("") == result.text
    }
  }
}

test "just short of a short form rounds up into it, in every locale" {
  options = Options { is_compact: true, is_long: each(false, true) }
  for description in descriptions {
    locale = Locale(description)
    forms = forms_of(description, options)
    for form in forms {
      just_short = locale.format(Number.parse("0.99999999e{form.magnitude}"), options)
      word = just_short.parts.first_where(part => part.kind is :compact) else panic("no short form")
      expect power_of(word.text, forms) == Int(form.magnitude) + 1 - form.pattern.count("0")
      expect read_back(just_short, description, options) == Number.parse("1e{form.magnitude}")
    }
  }
}

test "a number of 50,000 digits reads back" {
  value = Number.parse("-" + "1234567890".repeat(3000) + "." + "0987654321".repeat(2000))
  options = Options { precision: :exact }
  expect read_back(Locale(locales.en_in).format(value, options), locales.en_in, options) == value
}
