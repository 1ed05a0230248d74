// Finds the plural category of the digits that are shown, so that words can agree with them.

part of locale

// Returns the category for a noun that follows the number, as `format` shows it with these options.
// A compact number counts in full, so 1.5 million is judged as 1500000.
pub fn Locale.plural_category(
  self,
  value: Number,
  options: Options = Options {},
) -> PluralCategory {
  claim result == @noun_category(@wanted_figure(value, options))

  figure = @figure_for(value, options)
  (integer, fraction) = figure.in_full()
  @plurals.category_of(Operands { integer, fraction, exponent: figure.power() })
}

// A compact number's own word goes by the digits beside it, so 1.5 million is judged as 1.5.
fn Locale.wording_for(self, figure: Figure) -> read Wording? {
  from figure

  claim result == @wanted_wording(figure)

  // Whatever the rules say, a number never loses its word, or gets one from another row.
  claim match figure.short_form {
    some(row) => result is some(wording) and (wording == row.usual or row.plurals.has(wording))
    none => result is none
  }

  row = try figure.short_form
  if row.plurals.is_empty() { return row.usual }
  digits = Operands { integer: figure.integer, fraction: figure.fraction, exponent: 0 }
  category = @plurals.category_of(digits)
  row.plurals.first_where(wording => wording.category == category) else row.usual
}
