// A finished text, with the labeled parts that it's made of.

pub type PartKind =
  | integer   // a run of digits before the decimal separator
  | group     // the separator between two such runs
  | decimal   // the decimal separator
  | fraction  // the digits after it
  | minus
  | plus
  | symbol   // a currency symbol or a percent sign
  | compact  // the word or letter of a short or long form, such as K or million
  | range_separator
  | approximately  // the mark for a range whose ends round to the same number
  | literal        // anything else, such as a space or an accountant's parenthesis

pub data Part { kind: PartKind, text: Text }

pub type Formatted { pub readonly text: Text, pub readonly parts: List<Part> }
  claim @text.bytes == @parts.flat_map(part => part.text.bytes)
  claim every part in @parts { part.text.size > 0 }

pub Formatted is Shown {
  fn text(self) -> Text { @text }
}

internal fn Formatted.new() -> Formatted { Formatted { text: "", parts: [] } }

// Appends a part, unless it's empty. Literal text that follows other literal text joins its part.
internal fn Formatted.add(edit self, kind: PartKind, take text: Text) {
  claim @text.bytes == old @text.bytes + old text.bytes
  claim @digit_text()
    == (old self).digit_text()
      + if kind is :integer | :decimal | :fraction { old text.bytes } else { [] }

  if text.is_empty() { return }
  @text.add(text)
  if kind is :literal and edit @parts.last() is some(last) and last.kind is :literal {
    last.text.add(text)
  } else {
    @parts.push(Part { kind, text })
  }
}

// The digits and the decimal separator, in order, without anything else.
internal spec fn Formatted.digit_text(self) -> [u8] {
  @parts.flat_map(part => if part.kind is :integer | :decimal | :fraction {
    part.text.bytes
  } else {
    []
  })
}
