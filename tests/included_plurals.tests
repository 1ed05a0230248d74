// Long forms and nouns in the included locales.

import locales { de_de, en_us, es_es, fr_fr }
import numberformat { Currency, Description, Locale, Number, Options, PluralCategory }
import ./helpers { formatted, labeled }

const compact = Options { is_compact: true }
const long = Options { ..compact, is_long: true }
const one_place = Options { ..long, precision: :places(1, 1) }
const dollar = Currency("$")

fn text(description: Description, value: Str, options: Options) -> Text {
  formatted(value, options, description).text
}

test text {
  de_de, "999999", long                                 => "1 Million"
  de_de, "1040000", long                                => "1 Million"
  de_de, "1050001", long                                => "1,1 Millionen"
  de_de, "-1000000", long                               => "-1 Million"
  de_de, "2e9", long                                    => "2 Milliarden"
  de_de, "1000000", one_place                           => "1,0 Millionen"
  de_de, "1000000", compact                             => "1\u{a0}Mio."
  de_de, "1000000", Options { is_long: true }           => "1.000.000"
  fr_fr, "1000", long                                   => "1 mille"
  fr_fr, "1200", long                                   => "1,2 mille"
  fr_fr, "1949999", long                                => "1,9 million"
  fr_fr, "1950000", long                                => "2 millions"
  fr_fr, "1999999", Options { ..long, rounding: :down } => "1,9 million"
  es_es, "1000000", one_place                           => "1,0 millón"
  es_es, "999999999", long                              => "1 mil millones"
  en_us, "999500", long                                 => "1 million"
}

test "a long word is labeled compact, in any style" {
  debt = formatted("-2500000", Options { ..long, style: :accounting(dollar) }, en_us)
  expect debt.text == "($2.5 million)"
  expect labeled(debt)
    == "literal[(] symbol[$] integer[2] decimal[.] fraction[5] literal[ ] compact[million] literal[)]"
  expect labeled(formatted("2e9", long, es_es)) == "integer[2] literal[ ] compact[mil millones]"
}

fn noun(description: Description, value: Str, options: Options) -> PluralCategory {
  Locale(description).plural_category(Number.parse(value), options)
}

test noun {
  en_us, "1", Options {}                           => :one
  en_us, "-1", Options {}                          => :one
  en_us, "1.0004", Options {}                      => :one
  en_us, "0", Options {}                           => :other
  en_us, "1", Options { style: :currency(dollar) } => :other
  en_us, "0.01", Options { style: :percent }       => :one
  fr_fr, "1.5", Options {}                         => :one
  fr_fr, "1500000", Options {}                     => :other
  fr_fr, "1500000", compact                        => :many
  fr_fr, "1500000", long                           => :many
  en_us, "1000000", compact                        => :other
  en_us, "1000000", long                           => :other
}
