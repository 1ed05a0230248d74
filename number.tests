type Usd = Decimal(2)

test "a number keeps every digit" {
  number = Number.parse("-12345678901234567890.000000000000000000001")
  expect number.is_negative and number.digits.size == 41 and number.exponent == -21
  expect number.magnitude() == 19
}

test "every spelling of a value is the same number" {
  spelling = each("1.50", "+1.5", "001.5", "15e-1", ".15E1", "0.015e+2")
  expect Number.parse(spelling) == Number { is_negative: false, digits: [1, 5], exponent: -1 }
}

test "zero has no sign" {
  expect Number.parse(each("0", "-0", "-0.000", "0e9")) == Number.of_int(0)
}

test "text that isn't a decimal is refused" {
  text = each("", "-", ".", " 1", "1 ", "1,000", "1_000", "1.2.3", "1e", "0x10", "NaN", "inf", "١")
  expect Number.parse(text) fails :not_a_number
}

test "a few bytes can't ask for a huge number, unless the caller allows it" {
  expect Number.parse("1e10000").magnitude() == 10_000
  expect Number.parse(
    each("1e10001", "1e-10001", "1e99999999999999999999999")
  ) fails :exponent_too_large(10_000)
  expect Number.parse("1e10001", max_exponent: 20_000).magnitude() == 10_001
  expect Number.parse("1" + "0".repeat(20_000)).magnitude() == 20_000
}

test "Ints, Decimals and floats convert exactly" {
  price: Usd = -19.90
  expect Number.of_decimal(price) == Number.parse("-19.9")
  expect Number.of_int(Int.min_value()) == Number.parse("-9223372036854775808")
  expect Number.of_float(0.1) == Number.parse("0.1")
  expect Number.of_float(F64.max_value()) == Number.parse("1.7976931348623157e308")
  expect Number.of_float(F64.from_bits(1)) == Number.parse("5e-324")
  expect Number.of_float(each(F64.infinity(), 0.0 / 0.0)) is none
}

test "every finite float converts" (value: F64) {
  expect (Number.of_float(value) is not none) == value.is_finite()
}
