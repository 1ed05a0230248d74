test "joining two fingerprints gives that of the joined text" (start: List<Char>, end: List<Char>) {
  expect Fingerprint(start).then(Fingerprint(end)) == Fingerprint(start + end)
}

test "different texts have different fingerprints" (one: List<Char>, other: List<Char>) {
  expect (Fingerprint(one) == Fingerprint(other)) == (one == other)
  expect (Fingerprint(one + other) == Fingerprint(other + one)) == (one + other == other + one)
}
