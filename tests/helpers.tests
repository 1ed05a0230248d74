import numberformat { Description, Formatted, Locale, Number, Options }

pub fn formatted(
  value: Str,
  options: Options = Options {},
  description: Description = Description {},
) -> Formatted {
  Locale(description).format(Number.parse(value), options)
}

// Shows each part with its label, as in "integer[1] decimal[.] fraction[5]".
pub fn labeled(result: Formatted) -> Text {
  result.parts.map(part => "{part.kind}[{part.text}]").join(" ")
}
