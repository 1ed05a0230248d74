test "a description can be read from JSON" {
  text = `{"decimal": ",", "group": ".", "short_forms": [{"magnitude": 6, "pattern": "0 Mio."}]}`
  expect Description.from_json(text) == Description {
    decimal: ",",
    group: ".",
    short_forms: [ShortForm { magnitude: 6, pattern: "0 Mio." }],
  }

  expect Description.from_json(`{"decimel": ","}`) fails json.Error { .. }
}

test "JSON that would have to be guessed at is refused" {
  text = each(
    `{"decimal": ",", "decimal": "."}`,
    `{"decimal": null}`,
    `{"min_grouping_digits": -1}`,
    `{"min_grouping_digits": 1.5}`,
    `{"short_forms": [{"pattern": "0K"}]}`,
    `{"short_forms": [{"magnitude": 65539, "pattern": "0K"}]}`,
    `{"short_forms": [{"magnitude": 3, "pattern": "0K", "other": "0k"}]}`,
    `{"decimal": ","} {"group": "."}`,
  )

  expect Description.from_json(text) fails json.Error { .. }
}

test "plural rules can be read from JSON, and `other` has none" {
  expect Description.from_json(`{"plural_rules": {"one": "n = 1"}}`)
    == Description { plural_rules: PluralRules { one: "n = 1" } }
  expect Description.from_json(`{"plural_rules": {"other": "n = 1"}}`) fails json.Error { .. }
}

test "long forms can be read from JSON" {
  millions = ShortForm { magnitude: 6, pattern: "0 Millionen", one: "0 Million" }
  text = `{"long_forms": [{"magnitude": 6, "pattern": "0 Millionen", "one": "0 Million"}]}`
  expect Description.from_json(text) == Description { long_forms: [millions] }
}
