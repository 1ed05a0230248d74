// A locale's tables, as a user describes them.

part of locale

// Digits, marks and patterns that are left out are those of English. Patterns are written as in
// CLDR.
pub data Description {
  digits: Text = "0123456789",
  decimal: Text = ".",
  group: Text = ",",
  minus: Text = "-",
  plus: Text = "+",
  percent: Text = "%",
  range_separator: Text = "–",
  approximately: Text = "~",
  // How many digits it takes to start a second group. With 2, it's 1234 but 12,345.
  min_grouping_digits: Size = 1,
  plain_pattern: Text = "#,##0.###",
  percent_pattern: Text = "#,##0%",
  currency_pattern: Text = "¤#,##0.00",
  // If there's none, it's the currency pattern.
  accounting_pattern: Text? = none,
  // A few locales have other separators for money.
  currency_decimal: Text? = none,
  currency_group: Text? = none,
  // With none, a compact number is rounded but not shortened.
  short_forms: List<ShortForm> = [],
  // These have words such as "million". With none, the short forms are used in their place.
  long_forms: List<ShortForm> = [],
  // With none, every number's category is `other`.
  plural_rules: PluralRules = PluralRules {},
}

// An unknown field is refused, since a misspelled one would silently get its English value.
pub Description is Json {
  fn put_to(self, edit out: json.Out, depth: Levels) {
    KnownFields.put_fields(self, edit out, depth)
  }

  fn get_from<I: Reader of json.In>(edit input: I, depth: Levels) -> Description? {
    KnownFields.get_fields(edit input, depth)
  }
}

pub fn Description.from_json(text: Str) -> Description fails json.Error {
  json.decode_strict<Description>(text)
}
