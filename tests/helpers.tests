import numberformat { Description, Formatted, Locale, Number, Options, ShortForm }
import unicode

pub fn formatted(
  value: Str,
  options: Options = Options {},
  description: Description = Description {},
) -> Formatted {
  Locale(description).format(Number.parse(value), options)
}

pub fn formatted_range(
  start: Str,
  end: Str,
  options: Options = Options {},
  description: Description = Description {},
) -> Formatted {
  Locale(description).format_range(Number.parse(start), Number.parse(end), options)
}

// Shows each part with its label, as in "integer[1] decimal[.] fraction[5]".
pub fn labeled(result: Formatted) -> Text {
  result.parts.map(part => "{part.kind}[{part.text}]").join(" ")
}

// Returns the field that's refused, then the row's magnitude if a row is at fault, and then why.
pub fn verdict(description: Description) -> Text {
  _ = Locale(description) catch e {
    if e.problem is :bad_short_form(row) { return "{e.field} {row.magnitude} {row.fault}" }
    return "{e.field} {e.problem}"
  }

  "accepted"
}

pub fn is_accepted(description: Description) -> Bool { verdict(description) == "accepted" }

// Returns the message that a caller would show.
pub fn refusal(description: Description) -> Text {
  _ = Locale(description) catch e { return "{e}" }
  "accepted"
}

// Makes a table from each row's magnitude and pattern.
pub fn rows(patterns: [(u16, Str)]) -> List<ShortForm> {
  patterns.map(((magnitude, pattern)) => ShortForm { magnitude, pattern })
}

pub fn with_rows(patterns: [(u16, Str)], base: Description = Description {}) -> Description {
  Description { ..base, short_forms: rows(patterns) }
}

// Lists the characters of a category, such as "Lu", or of a script, such as "Hebrew".
pub fn chars_in(property: Str) -> List<Char> {
  bounds = unicode.property_ranges(property) else panic("that isn't a property")
  var chars = List<Char>()
  for range in bounds.chunks(2) {
    for code in range[0]..=range[1] { chars.push(Char.of(u32(code)) else panic("a surrogate")) }
  }

  chars
}
