data Ordinary is Json { id: u16, name: Text = "x", note: Text? = none, tags: List<Text> = [] }
data Closed { id: u16, name: Text = "x", note: Text? = none, tags: List<Text> = [] }

Closed is Json {
  fn put_to(self, edit out: json.Out, depth: Levels) {
    KnownFields.put_fields(self, edit out, depth)
  }

  fn get_from<I: Reader of json.In>(edit input: I, depth: Levels) -> Closed? {
    KnownFields.get_fields(edit input, depth)
  }
}

// Returns what's read, written again, or why it's refused.
fn outcome<T: Json + Owned>(text: Str, is_strict: Bool) -> Text {
  json.encode(if is_strict { json.decode_strict<T>(text) } else { json.decode<T>(text) }) catch e {
    e.public_message()
  }
}

const names: List<Text> = ["id", "name", "note", "tags", `n\u0061me`]
const values: List<Text> = ["3", "3.0", "-1", "null", `"é\""`, "[]", `["a"]`, "[1]", `{}`, ""]
const members: List<Text> = names.flat_map(name => values.map(value => "\"{name}\": {value}"))

test "known fields are read, refused and written as json's own code does it" {
  is_strict = each(false, true)
  pairs = members.flat_map(first => members.map(second => "{first}, {second}"))
  for text in (members + pairs).map(inside => "\{{inside}}") + values {
    expect outcome<Closed>(text, is_strict) == outcome<Ordinary>(text, is_strict)
  }
}

test "a strict reader still suggests the name that was meant" {
  text = `{"id": 3, "tagz": []}`
  expect outcome<Closed>(text, is_strict: true).ends_with("Did you mean tags?")
  expect outcome<Closed>(text, is_strict: false) == `"tagz": isn't a known field`
}
