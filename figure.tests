fn Figure.sketch(self) -> Text {
  sign = if @is_negative { "-" } else { "" }
  "{sign}{@integer.map(digit => "{digit}").join("")}.{@fraction.map(digit => "{digit}").join("")}"
}

fn shown(text: Str, precision: Precision) -> Text {
  Figure(
    Number.parse(text),
    Rules { precision, rounding: :half_even, min_integer_digits: 1 },
    ShortForms.empty(),
  ).sketch()
}

test shown {
  "1234.5", :places(2, 2)             => "1234.50"
  "1.2345", :places(0, 3)             => "1.234"
  "1.9999", :places(1, 3)             => "2.0"
  "0.007", :places(0, 3)              => "0.007"
  "-0.001", :places(2, 2)             => "0.00"
  "12e3", :places(0, 0)               => "12000."
  "123456", :significant(1, 2)        => "120000."
  "-0.00012345", :significant(1, 3)   => "-0.000123"
  "1.5", :significant(4, 4)           => "1.500"
  "9.996", :significant(3, 3)         => "10.0"
  "0.09996", :significant(3, 3)       => "0.100"
  "0", :significant(3, 3)             => "0.00"
  "1.26", :whole_or_significant(2)    => "1.3"
  "126.6", :whole_or_significant(2)   => "127."
  "0.0126", :whole_or_significant(2)  => "0.013"
  "1.00000000000000000000010", :exact => "1.0000000000000000000001"
}

test "the integer is padded with zeros, and is never empty" {
  (min_integer_digits, expected) = each((0, "0.5"), (1, "0.5"), (3, "000.5"))
  rules = Rules { precision: :exact, rounding: :half_even, min_integer_digits }
  expect Figure(Number.parse(".5"), rules, ShortForms.empty()).sketch() == expected
}
