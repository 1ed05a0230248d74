// A description in a caller's own JSON, which the caller chooses how to read.

import json { Json }
import locales
import numberformat { Description, Locale, Number }

data Settings is Json { locale: Description }

// Returns where the ordinary reader finds a fault.
fn fault_in(text: Str) -> Text {
  _ = json.decode<Settings>(text) catch e { return e.path }
  "accepted"
}

test fault_in {
  `{"locale":{"decimal_separator":",","group_separator":"."}}`              => "locale.decimal_separator"
  `{"locale":{"plural_rules":{"onee":"n = 1"}}}`                            => "locale.plural_rules.onee"
  `{"locale":{"short_forms":[{"magnitude":3,"pattern":"0K","onee":"0k"}]}}` => "locale.short_forms[0].onee"
}

test "a description by itself can't have an unknown field" {
  text = `{"decimal_separator":",","group_separator":"."}`
  expect json.decode<Description>(text) fails json.Error { path: "decimal_separator", .. }
}

test "the caller's own record can have one" {
  settings = json.decode<Settings>(`{"theme":"dark","locale":{"decimal":",","group":"."}}`)
  expect Locale(settings.locale).format(Number.of_int(1234)).text == "1.234"
}

test "each included description reads back" {
  locale = each(
    locales.en_us, locales.en_in, locales.de_de, locales.de_ch, locales.es_es, locales.fr_fr,
    locales.nl_nl, locales.tr_tr, locales.ja_jp, locales.fa_ir,
  )

  expect json.decode<Settings>(json.encode(Settings { locale })) == Settings { locale }
  expect Description.from_json(json.encode(locale)) == locale
}

// Returns what each of json's ways to read a type makes of the text.
fn readings(text: Str) -> List<Settings?> {
  [
    json.try_decode<Settings>(text),
    json.decode<Settings>(text) catch _ { none },
    json.decode_strict<Settings>(text) catch _ { none },
    json.decode_strict<Settings>(text, ignores_unknown_names: true) catch _ { none },
    json.parse(text).root().decode<Settings>() catch _ { none },
  ]
}

test "any description reads back, but not with one more field in any of its objects" (
  locale: Description,
) {
  text = json.encode(Settings { locale })
  expect readings(text).all(reading => reading == Settings { locale })

  field = `"extra":` + each(`"x"`, "null", "[]", `{}`)
  for at in 1..text.size {
    if text[at] != '{' { continue }
    changed = text[..at + 1] + field + (if text[at + 1] == '}' { "" } else { "," }) + text[at + 1..]
    expect readings(changed).all(reading => reading is none)
  }
}
