import numberformat { Description, Options, SignDisplay }
import ./helpers { formatted, labeled }

test "each piece has its label" {
  expect labeled(formatted("-1234567.89"))
    == "minus[-] integer[1] group[,] integer[234] group[,] integer[567] decimal[.] fraction[89]"
}

fn with_options(value: Str, options: Options) -> Text { formatted(value, options).text }

test with_options {
  "0", Options {}                            => "0"
  "1234.5678", Options {}                    => "1,234.568"
  "1234.5678", Options { rounding: :down }   => "1,234.567"
  "1234.5678", Options { precision: :exact } => "1,234.5678"
  "999999.9999", Options {}                  => "1,000,000"
  "1234", Options { is_grouped: false }      => "1234"
  "7", Options { min_integer_digits: 4 }     => "0,007"
  "1e21", Options {}                         => "1,000,000,000,000,000,000,000"
}

fn with_pattern(value: Str, plain_pattern: Str) -> Text {
  formatted(value, description: Description { plain_pattern }).text
}

test with_pattern {
  "123456789", "#,##,##0" => "12,34,56,789"
  "12345678", "#,##,##0"  => "1,23,45,678"
  "123", "#,##,##0"       => "123"
  "123456789", "#,###0"   => "1,2345,6789"
  "1234.5", "0.00"        => "1234.50"
  "5", "00"               => "05"
  "-5", "0;0-"            => "5-"
  "-5", "0;0 CR"          => "5 CR"
}

test "a locale can leave four digits ungrouped" {
  spanish = Description { decimal: ",", group: ".", min_grouping_digits: 2 }
  expect formatted("9999.5", description: spanish).text == "9999,5"
  expect formatted("9999.9999", description: spanish).text == "10.000"
}

test "a locale has its own digits and signs" {
  persian = Description { digits: "۰۱۲۳۴۵۶۷۸۹", decimal: "٫", group: "٬", minus: "−" }
  expect formatted("-12345.06789", Options { precision: :exact }, persian).text == "−۱۲٬۳۴۵٫۰۶۷۸۹"
}

fn signs(sign: SignDisplay) -> Text {
  ["-1", "-0.0001", "0", "0.0001", "1"]
    .map(value => formatted(value, Options { sign }).text)
    .join(" ")
}

test signs {
  :negative    => "-1 0 0 0 1"
  :always      => "-1 +0 +0 +0 +1"
  :except_zero => "-1 0 0 0 +1"
  :hidden      => "1 0 0 0 1"
}

fn with_plus(plain_pattern: Str) -> Text {
  formatted("5", Options { sign: :always }, Description { plain_pattern }).text
}

// ICU 72 gives the same.
test with_plus {
  "+0"     => "+5"
  "+0;(0)" => "+5"
  "+0;-0"  => "+5"
  "0+"     => "5+"
  "0;0-"   => "5+"
}
