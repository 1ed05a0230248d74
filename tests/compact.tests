import numberformat { Currency, Options }
import ./helpers { formatted, labeled, with_rows }

const english = with_rows([(3, "0K"), (6, "0M"), (9, "0B"), (12, "0T")])
const compact = Options { is_compact: true }

fn short(value: Str) -> Text { formatted(value, compact, english).text }

test short {
  "0"       => "0"
  "0.01234" => "0.012"
  "999"     => "999"
  "1000"    => "1K"
  "1234"    => "1.2K"
  "-12345"  => "-12K"
  "123456"  => "123K"
  "1e15"    => "1000T"
  "1e16"    => "10,000T"
}

test "the short form moves up when rounding reaches it" {
  expect short("999.5") == "1K"
  expect short("9950") == "10K"
  expect short("999499.999999999999999999") == "999K"
  expect short("999500") == "1M"
  expect short("-999999999") == "-1B"
}

test "it isn't rounded to a whole number first" {
  expect short("1349.5") == "1.3K"
  expect short("1250.0000000000000000001") == "1.3K"
}

fn short_with(value: Str, options: Options) -> Text {
  formatted(value, Options { ..options, is_compact: true }, english).text
}

test short_with {
  "999999", Options { rounding: :down }                   => "999K"
  "999001", Options { rounding: :up }                     => "1M"
  "-999001", Options { rounding: :floor }                 => "-1M"
  "-999999", Options { rounding: :ceiling }               => "-999K"
  "999940", Options { precision: :places(1, 1) }          => "999.9K"
  "999950", Options { precision: :places(1, 1) }          => "1.0M"
  "999950", Options { precision: :significant(3, 3) }     => "1.00M"
  "950000", Options { precision: :significant(1, 1) }     => "1M"
  "999999", Options { precision: :exact }                 => "999.999K"
  "9.995", Options { style: :percent }                    => "1K%"
  "-1250000", Options { style: :currency(Currency("$")) } => "-$1.2M"
}

test "short forms needn't go by thousands" {
  japanese = with_rows([(4, "0万"), (8, "0億")])
  texts = ["9999", "9999.5", "12345678", "99995000"].map(
    value => formatted(value, compact, japanese).text
  )
  expect texts == ["9999", "1万", "1235万", "1億"]
}

test "a short form's word is labeled apart from its space" {
  expect labeled(formatted("1200000", compact, with_rows([(6, "0\u{a0}Mio'.'")])))
    == "integer[1] decimal[.] fraction[2] literal[\u{a0}] compact[Mio.]"
  expect labeled(formatted("2000", compact, with_rows([(3, "elfu 0")])))
    == "compact[elfu] literal[ ] integer[2]"
}

test "short forms are only used when they're asked for, and if there are any" {
  expect formatted("12345.6", Options {}, english).text == "12,345.6"
  expect formatted("12345.6", compact).text == "12,346"
}

test "a short form can put the sign next to the digits" {
  swahili = with_rows([(3, "elfu 0;elfu -0"), (6, "0M")])
  expect formatted("-5200", compact, swahili).text == "elfu -5.2"
  expect formatted("5200", Options { ..compact, sign: :always }, swahili).text == "elfu +5.2"
  expect formatted("-999999", compact, swahili).text == "-1M"
}

test "otherwise the sign comes before the word" {
  description = with_rows([(3, each("elfu 0", "elfu 0;-elfu 0"))])
  expect formatted("-5200", compact, description).text == "-elfu 5.2"
}
