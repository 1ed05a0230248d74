fn Affixes.sketch(self) -> Text { "{sketch_tokens(@prefix)}n{sketch_tokens(@suffix)}" }

fn sketch_tokens(tokens: [Token]) -> Text {
  tokens.map(token => if token is :literal(char) { "{char}" } else { "<{token}>" }).join("")
}

fn signs_of(text: Str) -> Text {
  pattern = Pattern.parse(text)
  [pattern.unsigned, pattern.negative, pattern.positive].map(one => one.sketch()).join(" | ")
}

test signs_of {
  "0"        => "n | <minus>n | <plus>n"
  "%0"       => "<percent>n | <minus><percent>n | <plus><percent>n"
  "¤ 0;¤ 0-" => "<currency> n | <currency> n<minus> | <currency> n<plus>"
  "¤0;(¤0)"  => "<currency>n | (<currency>n) | <plus><currency>n"
  "0 Mio."   => "n Mio. | <minus>n Mio. | <plus>n Mio."
}

test "a number with a plus has just one, and no minus" {
  positive = each("0", "+0", "0+", "¤0", "+¤0", "¤+0", "0 x")
  negative = each("", ";-0", ";0-", ";(0)", ";¤-0", ";0 CR")
  affixes = Pattern.parse(positive + negative).positive
  expect affixes.count(:plus) == 1 and affixes.count(:minus) == 0
}

fn unsigned_of(text: Str) -> Text { Pattern.parse(text).unsigned.sketch() }

test unsigned_of {
  "'#1;-'0"      => "#1;-n"
  "0 o''clock"   => "n o'clock"
  "0 'o''clock'" => "n o'clock"
  "'Rs.'0"       => "Rs.n"
}

test "the digits give the groups and the places" {
  expect Pattern.parse("#,##,##0.0##").layout == Layout {
    groups: GroupSizes { first: 3, later: 2 },
    min_integer_digits: 1,
    min_places: 1,
    max_places: 3,
  }

  expect Pattern.parse("#,###0").layout.groups == GroupSizes { first: 4, later: 4 }
  expect Pattern.parse("00").layout
    == Layout { groups: none, min_integer_digits: 2, min_places: 0, max_places: 0 }
}

test "a pattern that can't be followed is refused" {
  expect Pattern.parse("0 o'clock") fails :unclosed_quote
  expect Pattern.parse(each("0.05", "@@#", "*x0", "0‰")) fails :unsupported
  expect Pattern.parse(each("", "K", "'0'", "0;", ";0")) fails :no_digits
  expect Pattern.parse("0;-0;0") fails :extra_pattern
  expect Pattern.parse(
    each("0#", "0.#0", "#,,##0", "#,##0,", "0.0,0", "0.0.0", "0E0", "Rs.0")
  ) fails :malformed_digits
}

// In CLDR, it means that a whole number keeps its decimal separator.
test "a point with no places after it isn't dropped" {
  expect Pattern.parse(each("0.", "#,##0. ¤", "0.K")) fails :malformed_digits
}

// Writes a layout as a pattern's digits, with `width` of them before the point.
fn Layout.written(self, width: Int) -> Text {
  var text = "0".repeat(@min_integer_digits).pad_start(width, '#')
  if @groups is some(sizes) {
    text.insert(width - sizes.first, ",")
    if sizes.later != sizes.first { text.insert(width - sizes.first - sizes.later, ",") }
  }

  if @max_places == 0 { return text }
  text + "." + "0".repeat(@min_places).pad_end(@max_places, '#')
}

test "every short run of digits is refused, or can be written back from its layout" {
  var texts: List<Text> = [""]
  for _ in 0..7 {
    texts = texts.flat_map(text => "#0,.".char_list().map(char => "{text}{char}"))
    for text in texts {
      layout = (Pattern.parse(text) catch _ { continue }).layout
      (integer, _) = text.cut('.')
      written = layout.written(integer.size - integer.count(","))

      // As in CLDR, only the last two commas count, and the first of those can go without saying.
      expect written.replace(",", "") == text.replace(",", "")
      expect written.has(',') == text.has(',')
      expect text.ends_with(written[written.find_or_end(',')..])
    }
  }
}

test "no pattern panics" (picks: [u8]) {
  alphabet = "#0,.;'-¤x".char_list()
  text = Text.from_chars(picks.map(pick => alphabet[Int(pick) % alphabet.size]))
  _ = Pattern.parse(text) catch _ { return }
}
