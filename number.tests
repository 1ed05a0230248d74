type Usd = Decimal(2)

test "a number keeps every digit" {
  number = Number.parse("-12345678901234567890.000000000000000000001")
  expect number.is_negative and number.digits.size == 41 and number.exponent == -21
  expect number.magnitude() == 19
}

test "every spelling of a value is the same number" {
  spelling = each("1.50", "+1.5", "001.5", "15e-1", ".15E1", "0.015e+2")
  expect Number.parse(spelling) == Number { is_negative: false, digits: [1, 5], exponent: -1 }
}

test "zero has no sign" {
  expect Number.parse(each("0", "-0", "-0.000", "0e9")) == Number.of_int(0)
}

test "text that isn't a decimal is refused" {
  text = each("", "-", ".", " 1", "1 ", "1,000", "1_000", "1.2.3", "1e", "0x10", "NaN", "inf", "١")
  expect Number.parse(text) fails :not_a_number
}

// A plain reader for short texts. It returns the number's digits as an Int, and their exponent.
fn read_plainly(text: Str) -> (Int, Int)? {
  (mantissa, power) = text.cut('e')
  exponent = try (power else "0").to_int()
  (whole, rest) = mantissa.cut('.')
  fraction = rest else ""
  if not fraction.bytes.all(byte => byte.is_digit()) { return none }
  (try (whole + fraction).to_int(), exponent - fraction.size)
}

fn Number.counted(self, place: Int) -> Int {
  var count = 0
  for digit in @digits { count = count * 10 + digit }
  if count > 0 { count *= 10.pow(@exponent - place) }
  if @is_negative { -count } else { count }
}

test "every short text is read exactly, or refused" {
  var texts: List<Text> = [""]
  for _ in 0..6 {
    texts = texts.flat_map(text => "07.-+e,".char_list().map(char => "{text}{char}"))
    for text in texts {
      match read_plainly(text) {
        some((count, place)) => expect Number.parse(text).counted(place) == count
        none => expect Number.parse(text) fails :not_a_number
      }
    }
  }
}

test "a few bytes can't ask for a huge number, unless the caller allows it" {
  expect Number.parse("1e10000").magnitude() == 10_000
  expect Number.parse(
    each("1e10001", "1e-10001", "1e99999999999999999999999")
  ) fails :exponent_too_large(10_000)
  expect Number.parse("1e10001", max_exponent: 20_000).magnitude() == 10_001
  expect Number.parse("1" + "0".repeat(20_000)).magnitude() == 20_000
}

test "Ints, Decimals and floats convert exactly" {
  price: Usd = -19.90
  expect Number.of_decimal(price) == Number.parse("-19.9")
  expect Number.of_int(Int.min_value()) == Number.parse("-9223372036854775808")
  expect Number.of_float(0.1) == Number.parse("0.1")
  expect Number.of_float(F64.max_value()) == Number.parse("1.7976931348623157e308")
  expect Number.of_float(F64.from_bits(1)) == Number.parse("5e-324")
  expect Number.of_float(each(F64.infinity(), 0.0 / 0.0)) is none
}

test "every finite float converts" (value: F64) {
  expect (Number.of_float(value) is not none) == value.is_finite()
}

fn rounds_to(text: Str, place: Int, mode: Round, expected: Str) -> Bool {
  Number.parse(text).rounded(place, mode) == Number.parse(expected)
}

test "each mode breaks a tie in its own way" {
  (mode, expected) = each(
    (Round.up, [-3, 3, 4]),
    (Round.down, [-2, 2, 3]),
    (Round.ceiling, [-2, 3, 4]),
    (Round.floor, [-3, 2, 3]),
    (Round.half_up, [-3, 3, 4]),
    (Round.half_down, [-2, 2, 3]),
    (Round.half_even, [-2, 2, 4]),
  )

  for at, text in ["-2.5", "2.5", "3.5"] { expect rounds_to(text, 0, mode, "{expected[at]}") }
}

test rounds_to {
  "1.005", -2, :half_up, "1.01"                         => true
  "1.4949", -2, :half_up, "1.49"                        => true
  "2.50000000000000000000000000001", 0, :half_even, "3" => true
  "999.995", -2, :half_even, "1000"                     => true
  "1.0001", -2, :half_even, "1"                         => true
  "0.5", 0, :half_even, "0"                             => true
  "0.05", 0, :half_up, "0"                              => true
  "1e-9000", -2, :up, "0.01"                            => true
  "-0.001", -2, :half_even, "0"                         => true
  "0", 3, :up, "0"                                      => true
  "1250", 2, :half_even, "1200"                         => true
}

test "small numbers round as std's division does" {
  mode = each(Round.all)
  for place in 0..=4 {
    for value in -1100..=1100 {
      unit = 10.pow(place)
      units = value.mul_div(1, unit, mode) else panic("it's small")
      expect Number.of_int(value).rounded(place, mode) == Number.of_int(units * unit)
    }
  }
}
