import numberformat { Description, Formatted, Locale, Number, Options }
import unicode

pub fn formatted(
  value: Str,
  options: Options = Options {},
  description: Description = Description {},
) -> Formatted {
  Locale(description).format(Number.parse(value), options)
}

// Shows each part with its label, as in "integer[1] decimal[.] fraction[5]".
pub fn labeled(result: Formatted) -> Text {
  result.parts.map(part => "{part.kind}[{part.text}]").join(" ")
}

// Lists the characters of a category, such as "Lu", or of a script, such as "Hebrew".
pub fn chars_in(property: Str) -> List<Char> {
  bounds = unicode.property_ranges(property) else panic("that isn't a property")
  var chars = List<Char>()
  for range in bounds.chunks(2) {
    for code in range[0]..=range[1] { chars.push(Char.of(u32(code)) else panic("a surrogate")) }
  }

  chars
}
