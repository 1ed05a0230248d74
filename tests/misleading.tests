// Descriptions that would show a reader another number, and their harmless neighbors. There are
// more on particular subjects in digits.tests, refused_rows.tests and debts.tests.

import numberformat { Description }
import ./helpers { chars_in, is_accepted, verdict, with_rows }

test "a pattern can't add a digit" {
  plain_pattern = each("#,##0'5'", "'1'0", "0;-0'0'", "0;'1'-0", "0٥")
  expect verdict(Description { plain_pattern }) == "plain_pattern has_digit"
  expect verdict(Description { percent_pattern: "0'0'%" }) == "percent_pattern has_digit"
  expect verdict(Description { currency_pattern: "¤'1'0" }) == "currency_pattern has_digit"
  expect verdict(Description { accounting_pattern: "¤0;(¤0'1')" }) == "accounting_pattern has_digit"
  expect verdict(Description { plain_pattern: "0 m²" }) == "accepted"
}

test "the locale's own digits count, and so do those of other scripts" {
  chinese = Description { digits: "〇一二三四五六七八九" }
  expect verdict(Description { ..chinese, plain_pattern: "0五" }) == "plain_pattern has_digit"
  expect verdict(Description { ..chinese, group: each("〇", "0") }) == "group has_digit"
  expect verdict(with_rows([(3, "0一")], chinese)) == "short_forms 3 has_digit"
  expect verdict(with_rows([(3, "0千")], chinese)) == "accepted"
}

test "no mark can have a digit" {
  expect verdict(Description { decimal: ".0" }) == "decimal has_digit"
  expect verdict(Description { minus: "-1" }) == "minus has_digit"
  expect verdict(Description { plus: "+1" }) == "plus has_digit"
  expect verdict(Description { percent: "0/0" }) == "percent has_digit"
  expect verdict(Description { range_separator: "2" }) == "range_separator has_digit"
  expect verdict(Description { approximately: "~1" }) == "approximately has_digit"
  expect verdict(Description { currency_decimal: "0" }) == "currency_decimal has_digit"
  expect verdict(Description { currency_group: "0" }) == "currency_group has_digit"
}

test "nothing can reverse, erase or break up the digits" {
  char = each("\u{202e}", "\u{8}", "\r", "\n", "\u{2028}", "\u{2029}")
  expect verdict(Description { plain_pattern: "{char}0" }) == "plain_pattern disturbs_digits"
  expect verdict(Description { minus: "-{char}" }) == "minus disturbs_digits"
  expect verdict(with_rows([(3, "0K{char}")])) == "short_forms 3 disturbs_digits"
  expect verdict(Description { currency_pattern: "¤\t0" }) == "accepted"
}

test "a direction mark can come beside the digits, but not among them" {
  mark = each("\u{200f}", "\u{61c}", "\u{202b}", "\u{2067}")
  expect verdict(Description { group: ",{mark}" }) == "group disturbs_digits"
  expect verdict(Description { decimal: ".{mark}" }) == "decimal disturbs_digits"
  expect verdict(Description { minus: "{mark}-", plain_pattern: "{mark}0" }) == "accepted"
}

test "a mark that changes the meaning has to be visible" {
  blank = each(" ", "\u{a0}", "\t", "\u{200b}", "\u{3164}", "\u{2800}", " \u{2060}")
  expect verdict(Description { decimal: blank }) == "decimal invisible"
  expect verdict(Description { currency_decimal: blank }) == "currency_decimal invisible"
  expect verdict(Description { percent: blank }) == "percent invisible"
  expect verdict(Description { range_separator: blank }) == "range_separator invisible"
  expect verdict(Description { approximately: blank }) == "approximately invisible"
  expect verdict(Description { group: blank, plus: blank }) == "accepted"
}

test "a left-to-right mark alone isn't a separator or a short form" {
  expect verdict(Description { decimal: "\u{200e}" }) == "decimal disturbs_digits"
  expect verdict(with_rows([(3, each("0\u{200e}", "\u{200e} 0"))])) == "short_forms 3 invisible"
  expect verdict(with_rows([(3, "0K\u{200e}")])) == "accepted"
}

test "marks can't differ only in ways that a reader would miss" {
  point = each(".", ". ", ".\u{200b}", "．")
  expect verdict(Description { group: point }) == `group same_as("decimal")`
  expect verdict(Description { range_separator: point }) == `range_separator same_as("decimal")`
  expect verdict(Description { plus: each("−", "–", "\u{200e}-") }) == `plus same_as("minus")`
}

test "a range can't look like one number" {
  expect verdict(Description { range_separator: "," }) == `range_separator same_as("group")`
  expect verdict(Description { range_separator: ":", currency_decimal: ":" })
    == `range_separator same_as("currency_decimal")`
  expect verdict(Description { range_separator: ":", currency_group: ":" })
    == `range_separator same_as("currency_group")`
  expect verdict(Description { range_separator: each("..", "…", "-", " to ") }) == "accepted"
}

test "a credit can't look like a debt" {
  plain_pattern = each("-0;0", "0-;0", "−0;(0)", "(0);-0", "'-' 0;0 CR", "0 x-;(0)", "0-x;(0)")
  expect verdict(Description { plain_pattern }) == "plain_pattern looks_negative"
  expect verdict(Description { currency_pattern: "¤-0;¤0" }) == "currency_pattern looks_negative"
  expect verdict(Description { percent: "-" }) == "percent_pattern looks_negative"
  expect verdict(Description { minus: "+", plus: "-" }) == "plus looks_negative"
}

test "a mark or a short form can't look like a minus" {
  dash = each("-", "−", "–", "－", "⁻", "\u{200e}-", "- ", "-x", "x-", "(")
  expect verdict(Description { approximately: dash }) == "approximately looks_negative"
  expect verdict(with_rows([(3, "'{dash}'0K")])) == "short_forms 3 looks_negative"
}

test "a debt can't look like a credit" {
  expect verdict(Description { currency_pattern: "¤0;0¤" }) == "currency_pattern no_sign"
  expect verdict(Description { accounting_pattern: "0¤;¤0" }) == "accounting_pattern no_sign"
  expect verdict(Description { plain_pattern: each("0;~0", "0 x;0", "0 x;x 0") })
    == "plain_pattern no_sign"
  expect verdict(Description { minus: "+", plus: "p" }) == "plain_pattern no_sign"
  expect verdict(with_rows([(3, "0K")], Description { plain_pattern: "0;0K" }))
    == "plain_pattern no_sign"
}

test "unusual signs and harmless dashes are accepted" {
  plain_pattern =
    each("0;0-", "0;(0)", "0;▲0", "0 DR;0 CR", "+0;-0", "0+", "(net) 0", "0 e'-'mails")
  expect verdict(with_rows([(3, "0 Cr")], Description { plain_pattern: "0;0 CR" })) == "accepted"
  expect verdict(Description { plain_pattern }) == "accepted"
  expect verdict(Description { currency_pattern: each("¤ 0'.–'", "¤ 0',-'") }) == "accepted"
  expect verdict(Description { approximately: "〜" }) == "accepted"
}

test "a whole number can't look like a fraction" {
  expect verdict(Description { approximately: each(".", "~.") }) == "approximately starts_fraction"
  expect verdict(Description { plain_pattern: each("'.'0", "0;-'.'0") })
    == "plain_pattern starts_fraction"
  expect verdict(Description { currency_pattern: "¤:0", currency_decimal: ":" })
    == "currency_pattern starts_fraction"
  expect verdict(Description { plain_pattern: "'.'0", currency_decimal: ":" })
    == "plain_pattern starts_fraction"
  expect verdict(with_rows([(3, "'.'0K")])) == "short_forms 3 starts_fraction"
  expect verdict(Description { approximately: "ca.", plain_pattern: "'रु.'0" }) == "accepted"
}

test "about 5 can't look like 5000" {
  expect verdict(with_rows([(3, "K 0")], Description { approximately: "K" }))
    == `approximately same_as("short_forms")`
}

test "a control or a format character can't stand for a digit, a sign or a separator" {
  expect verdict(Description { digits: "\u{8}123456789" }) == "digits not_ten_digits"
  expect verdict(Description { minus: "\u{fff9}" }) == "plain_pattern no_sign"
  expect verdict(Description { decimal: "\u{13430}" }) == "decimal invisible"
}

test "no control, format character or space can carry a meaning alone" {
  for char in ["Cc", "Cf", "Z"].flat_map(chars_in) {
    mark = "{char}"
    descriptions = [
      Description { digits: "{mark}123456789" },
      Description { decimal: mark },
      Description { currency_decimal: mark },
      Description { minus: mark },
      Description { percent: mark },
      Description { range_separator: mark },
      Description { approximately: mark },
      Description { plain_pattern: "0;0{mark}" },
      with_rows([(3, "0K"), (6, "0K{mark}")]),
    ]

    expect descriptions.filter(is_accepted) == []
  }
}

// Its debts are in parentheses, so its minus is left over to be misused.
const triangle = Description {
  minus: "▲",
  plain_pattern: "0;(0)",
  percent_pattern: "0%;(0%)",
  currency_pattern: "¤0;(¤0)",
}

test "a credit can't have the locale's own minus, or be in parentheses" {
  plain_pattern = each("-0;(0)", "0▲;(0)", "a) (0);-0")
  expect verdict(Description { ..triangle, plain_pattern }) == "plain_pattern looks_negative"
  expect verdict(Description { ..triangle, approximately: "▲" }) == "approximately looks_negative"
  expect verdict(with_rows([(3, "▲0K")], triangle)) == "short_forms 3 looks_negative"
  expect verdict(triangle) == "accepted"
}

test "a debt can't look like a whole amount" {
  whole_francs = Description { currency_pattern: "¤0'.–'" }
  accounting_pattern = each("¤0;¤0'.–'", "¤0'.';¤0'.'-", "¤0;¤0',-'", "¤0;¤0'.'")
  expect verdict(Description { ..whole_francs, accounting_pattern }) == "accounting_pattern no_sign"
  expect verdict(Description { currency_pattern: each("¤0'.–';-¤0'.–'", "¤0'.–';¤0'.–'-") })
    == "accepted"
}

test "a point only ends an abbreviation if it touches the letter" {
  expect verdict(Description { approximately: "ca ." }) == "approximately starts_fraction"
  expect verdict(Description { currency_pattern: "US¤'.'0" }) == "currency_pattern starts_fraction"
  expect verdict(Description { approximately: each("ca. ", "so ca.", "هـ\u{200d}.") }) == "accepted"
}

fn between_ends(range_separator: Text) -> Text { verdict(Description { range_separator }) }

test between_ends {
  " to -"              => "range_separator looks_negative"
  "–-"                 => "range_separator looks_negative"
  " -"                 => "range_separator looks_negative"
  "- "                 => "range_separator looks_negative"
  "\u{200e} -\u{200e}" => "range_separator looks_negative"
  "\u{2800}-"          => "range_separator looks_negative"
  " to ("              => "range_separator looks_negative"
  " to ."              => "range_separator starts_fraction"
  ". ."                => "range_separator starts_fraction"
  "\u{2009}–\u{2009}"  => "accepted"
  "\u{2060}–"          => "accepted"
  " -> "               => "accepted"
  " ... "              => "accepted"
  "부터 "              => "accepted"
}
