// A debt that's marked with letters which the tables' words have too.

import locales { en_us, es_es, fr_fr, nl_nl }
import numberformat { Currency, Description, Locale, Options, ShortForm }
import ./helpers { formatted }

fn spoken(base: Description, minus: Text) -> Text {
  formatted(
    "-5000",
    Options { is_compact: true, is_long: true },
    Description { ..base, minus },
  ).text
}

test spoken {
  en_us, "minus " => "minus 5 thousand"
  fr_fr, "moins " => "moins 5 mille"
  es_es, "menos " => "menos 5 mil"
  nl_nl, "min "   => "min 5 duizend"
}

test "a debt's mark can be a word after the amount" {
  description = Description { ..en_us, accounting_pattern: "¤#,##0.00;¤#,##0.00 dr" }
  expect formatted("-5", Options { style: :accounting(Currency("$")) }, description).text
    == "$5.00 dr"
}

// Returns the field that's refused, and why.
fn verdict(description: Description) -> Text {
  _ = Locale(description) catch e { return "{e.field} {e.problem}" }
  "accepted"
}

// Gives the patterns to thousands, millions and so on.
fn rows(patterns: [Str]) -> List<ShortForm> {
  List.filled_by(patterns.size, at => {
    ShortForm { magnitude: u16(3 * at + 3), pattern: patterns[at] }
  })
}

test "a debt can't look like a credit of another size" {
  description = each(
    Description { ..en_us, plain_pattern: each("#,##0;#,##0K", "#,##0;#,##0 thousand") },
    Description { plain_pattern: "0;0x", short_forms: rows(["0k", "0kx"]) },
  )

  expect verdict(description) == "plain_pattern no_sign"
}
