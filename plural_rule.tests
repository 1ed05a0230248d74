fn Relation.sketch(self) -> Text {
  modulus = @modulus.map(modulus => " % {modulus}") else ""
  ranges = @ranges.map(range => {
    if range.low == range.high { "{range.low}" } else { "{range.low}..{range.high}" }
  })

  "{@operand}{modulus} {if @is_negated { "!=" } else { "=" }} {ranges.join(",")}"
}

// Writes the rule back with each alternative in brackets, or says why it's refused.
fn read_as(text: Str) -> Text {
  rule = PluralRule.parse(text) catch fault { return "{fault}" }
  rule.alternatives.map(all => "[{all.map(relation => relation.sketch()).join(" and ")}]").join("")
}

test read_as {
  "n = 1"                             => "[n = 1]"
  "i % 100 != 0,12..14,20"            => "[i % 100 != 0,12..14,20]"
  "v = 0 and f = 1 or w = 2"          => "[v = 0 and f = 1][w = 2]"
  "t = 0 or e = 1 and c = 2"          => "[t = 0][e = 1 and c = 2]"
  "n%10=1..2,4or i!=3"                => "[n % 10 = 1..2,4][i != 3]"
  " n\t=\n1 .. 2 ,\u{a0}4 "           => "[n = 1..2,4]"
  "n = 3 @integer 3~10, … @decimal x" => "[n = 3]"
  "n % 999999999 = 000000007..7"      => "[n % 999999999 = 7]"
  ""                                  => "empty"
  " @integer 1"                       => "empty"
  "n % 0 = 1"                         => "zero_modulus"
  "n = 1 or n % 00 = 1"               => "zero_modulus"
  "n = 5..3"                          => "backward_range"
  "n = 1000000000"                    => "too_many_digits"
  "n = 1..0000000002"                 => "too_many_digits"
  "n % 99999999999999999999 = 1"      => "too_many_digits"
}

test "a rule that would have to be guessed at is refused" {
  text = each(
    "n",
    "n = ",
    "= 1",
    "n is 1",
    "x = 1",
    "N = 1",
    "nn = 1",
    "1 = n",
    "n = i",
    "n == 1",
    "n ! = 1",
    "n = 1 = 1",
    "n = 1 2",
    "n = 1,",
    "n = ,1",
    "n = 1,,2",
    "n = 1..",
    "n = 1...3",
    "n = 1..2..3",
    "n = 1.5",
    "n = -1",
    "n = ١",
    "n = 1~3",
    "n mod 10 = 1",
    "n % = 1",
    "n % 10 % 3 = 1",
    "n = 1 and",
    "or n = 1",
    "n = 1 or or n = 2",
    "n = 1 andv = 0",
    "n = 1 v = 0",
    "(n = 1)",
  )

  expect read_as(text) == "unreadable"
}

// Whatever is accepted has to be all there when it's written back.
test "no piece of a rule is dropped" {
  pieces: List<Text> = ["n", "1", "2", "%", "=", "!=", ",", "..", "and", "or"]
  var texts: List<Text> = ["n", "n = 1"], accepted = 0
  for _ in 0..4 {
    texts = texts.flat_map(text => pieces.map(piece => "{text} {piece}"))
    for text in texts {
      written = read_as(text)
      if not written.starts_with("[") { continue }
      accepted += 1
      expect written.replace("][", "or").trim_chars(brackets).replace(" ", "")
        == text.replace(" ", "").replace("1..1", "1").replace("2..2", "2")
    }
  }

  // By CLDR's grammar, 26 of those that start from "n" are rules, and 23 of the others.
  expect accepted == 49
}

const brackets = ascii_set("[]")

test "any text is read or refused, with no panic" (text: Text) {
  expect not read_as(text).is_empty() and not read_as("n = 1{text}").is_empty()
}
