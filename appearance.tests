test "the listed pluses are exactly the characters whose look is a plus" {
  // Unicode has no variants past its third plane.
  chars = List.filled_by(0x3_0000, code => Char.of(u32(code))).filter_map(char => char)
  expect chars.filter(looks_like_plus) == chars.filter(char => look_of("{char}") == "+")
}
