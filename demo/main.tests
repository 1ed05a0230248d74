test "the report has a row for each country, and then the parts" {
  lines = report(Number.parse("-999999.5")).lines().map(line => line.words().list().join(" "))
  expect lines[1] == "US -999,999.5 ($999,999.50) -1M -1M – 0"
  expect lines[2] == "India -9,99,999.5 (₹999,999.50) -10L -10L – 0"
  expect lines.last() == "minus[-] symbol[$] integer[1] compact[M]"
}
