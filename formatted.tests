test "the text grows with the parts, and an empty part is left out" {
  var formatted = Formatted()
  formatted.add(:symbol, "€")
  formatted.add(:literal, "")
  formatted.add(:integer, "12")
  expect formatted.text == "€12" and "{formatted}" == "€12"
  expect formatted.parts == [Part { kind: :symbol, text: "€" }, Part { kind: :integer, text: "12" }]
}

test "literals that are side by side make one part" {
  var formatted = Formatted()
  formatted.add(:literal, " ")
  formatted.add(:literal, ")")
  expect formatted.parts == [Part { kind: :literal, text: " )" }]
}
