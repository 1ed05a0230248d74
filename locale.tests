import ./tests/helpers { refusal, verdict, with_rows }

test refusal {
  Description {}                                 => "accepted"
  Description { digits: "〇一二三四五六七八九" } => "accepted"
  Description { decimal: "," }                   => "the locale's group must differ from decimal"
  Description { currency_decimal: "," }          => "the locale's currency_group must differ from currency_decimal"
  Description { short_forms: [ShortForm { magnitude: 3, pattern: "K" }] } => "the locale's short_forms row for magnitude 3 has no 0 or #"
  Description { plus: "-" }                      => "the locale's plus must differ from minus"
  Description { minus: "" }                      => "the locale's minus can't be empty"
  Description { group: "0" }                     => "the locale's group can't have a digit in it"
  Description { plain_pattern: "n" }             => "the locale's plain_pattern has no 0 or #"
}

// Each has two faults, so these fix the order of the checks.
test verdict {
  Description { decimal: "", group: "" }                                     => "decimal empty"
  Description { digits: "0123", minus: "" }                                  => "digits not_ten_digits"
  Description { minus: "", plain_pattern: "n" }                              => "minus empty"
  Description { plain_pattern: "n", plural_rules: PluralRules { one: "x" } } => "plain_pattern bad_pattern(no_digits)"
  with_rows([(3, "K")], Description { plain_pattern: "0;0" })                => "short_forms 3 bad_pattern(no_digits)"
  Description { plain_pattern: "0;0", approximately: "-" }                   => "approximately looks_negative"
}

test "a pattern can't lose the sign" {
  expect Locale(Description {
    plain_pattern: each("0;0", "0;+0", "-0;-0", "'-'0;-0", "0;'+'0", "0;0 "),
  }) fails InvalidLocale { field: "plain_pattern", problem: :no_sign }
}

test "a minus has to be visible" {
  expect Locale(Description { minus: each(" ", "\u{200e}") }) fails InvalidLocale {
    field: "plain_pattern",
    problem: :no_sign,
  }
}

test "a plain number has no symbol" {
  expect Locale(Description { plain_pattern: each("0%", "¤0", "0;-0%") }) fails InvalidLocale {
    field: "plain_pattern",
    problem: :wrong_symbols,
  }
}

test "a percentage or an amount has its own symbol, once, whatever its sign" {
  expect Locale(Description {
    percent_pattern: each("0", "0%%", "0%;-0", "¤0%"),
  }) fails InvalidLocale { field: "percent_pattern", problem: :wrong_symbols }

  expect Locale(Description {
    accounting_pattern: each("0", "¤¤0", "¤0;(0)"),
  }) fails InvalidLocale { field: "accounting_pattern", problem: :wrong_symbols }
}

test "a bad plural rule is refused, with its field and its category" {
  rule = each("n = ", "n is 1", "x = 1", "n % 0 = 1", "n = 5..3", "n = 1000000000", "")
  (category, plural_rules) = each(
    ("zero", PluralRules { zero: rule }),
    ("one", PluralRules { one: rule }),
    ("two", PluralRules { two: rule }),
    ("few", PluralRules { one: "n = 1", few: rule }),
    ("many", PluralRules { many: rule }),
  )

  reason = refusal(Description { plural_rules })
  expect reason.starts_with("the locale's plural_rules rule for {category} ")
}

test "a row in JSON can have a pattern for a category, but only if that has a rule" {
  description =
    Description.from_json(`{"short_forms": [{"magnitude": 3, "pattern": "0K", "one": "0k"}]}`)
  expect description.short_forms == [ShortForm { magnitude: 3, pattern: "0K", one: "0k" }]
  expect refusal(Description { ..description, plural_rules: PluralRules { one: "n = 1" } })
    == "accepted"
  expect refusal(description)
    == "the locale's short_forms row for magnitude 3 has a pattern for one, which has no plural rule"
}
