import ./plurals { PluralRules }

fn table_of(rows: [(u16, Str)]) -> ShortForms {
  forms = rows.map(((magnitude, pattern)) => ShortForm { magnitude, pattern })
  ShortForms(forms, Plurals(PluralRules {}))
}

test "a row is used until the next one, whatever order they were given in" {
  forms = table_of([(10, "00 mil M"), (3, "0 mil"), (6, "0 M")])
  powers = [-1, 2, 3, 5, 6, 9, 10, 99].map(magnitude => forms.row_for(magnitude)?.power else 0)
  expect powers == [0, 0, 3, 3, 6, 6, 9, 9]
}

test "a row with no text doesn't divide" {
  expect table_of([(4, each("0", "00", "0 "))]).rows
    == [Row { magnitude: 4, power: 0, usual: Wording { prefix: "", suffix: "" } }]
}

test "CLDR's rows for 1K, 10K and 100K can all be given" {
  expect table_of([(3, "0K"), (4, "00K"), (5, "000K")]).rows.all(row => row.power == 3)
}

test "a table that would mislead is refused" {
  expect table_of([(3, "0K"), (3, "0k")]) fails InvalidShortForm { magnitude: 3, fault: :repeated }
  expect table_of([(3, "0K"), (4, "0K")]) fails InvalidShortForm { magnitude: 4, fault: :ambiguous }
  expect table_of([(3, each("0000K", "00000K"))]) fails InvalidShortForm {
    fault: :too_many_zeros,
    ..,
  }

  expect table_of([(3, each("#K", "0.0K", "¤0K", "-0K"))]) fails InvalidShortForm {
    fault: :not_zeros_and_text,
    ..,
  }

  expect table_of([(3, each("0K;0K", "0K;0K-", "K0;k-0"))]) fails InvalidShortForm {
    fault: :misplaced_minus,
    ..,
  }

  expect table_of([(3, "mille")]) fails InvalidShortForm { fault: :bad_pattern(:no_digits), .. }
}
