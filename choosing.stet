// Chooses the pattern, the table, the precision and the sign that the options ask for.

part of locale

const no_short_forms = ShortForms.empty()
const magnitude_of_1000 = 3

fn Locale.pattern_for(self, style: Style) -> read Pattern {
  match style {
    :plain => @plain
    :percent => @percent
    :currency(_) => @currency
    :accounting(_) => @accounting
  }
}

fn Locale.figure_for(self, value: Number, options: Options) -> Figure {
  claim result == @wanted_figure(value, options)
  claim if result.short_form is some(row) { @wanted_forms(options).rows.has(row) }

  // Unless a precision is given, no amount shows a fraction of its currency's smallest unit.
  claim if options.precision is none and options.style.money() is some(currency) {
    result.fraction.size - (result.short_form?.power else 0) <= currency.places
  }

  // One under 1000 is rounded to its currency's places and shows them all, if the table has no word
  // for it before or after that.
  claim if options.precision is none and options.style.money() is some(currency) {
    is_in_full_if_small(result, value, currency.places, options.rounding, @wanted_forms(options))
  }

  layout = @pattern_for(options.style).layout
  forms = @forms_for(options)
  rules = Rules {
    precision: options.precision else default_precision(value, layout, forms, options),
    rounding: options.rounding,
    min_integer_digits: options.min_integer_digits else layout.min_integer_digits,
    scale: if options.style is :percent { 2 } else { 0 },
  }

  Figure(value, rules, forms)
}

fn Locale.forms_for(self, options: Options) -> read ShortForms {
  if not options.is_compact { return no_short_forms }
  if options.is_long and not @long_forms.rows.is_empty() { @long_forms } else { @short_forms }
}

fn default_precision(
  value: Number,
  layout: Layout,
  forms: ShortForms,
  options: Options,
) -> Precision {
  if options.is_compact { return compact_precision(value, forms, options) }
  if options.style.money() is some(currency) { return :places(currency.places, currency.places) }
  :places(layout.min_places, layout.max_places)
}

// An amount under 1000 keeps its currency's places, unless the table has a word for it once it's
// rounded to them.
fn compact_precision(value: Number, forms: ShortForms, options: Options) -> Precision {
  claim result == wanted_compact_precision(value, forms, options)

  if options.style.money() is some(currency) and value.magnitude() < magnitude_of_1000 {
    places = currency.places
    rounded = value.rounded(-places, options.rounding)
    if not forms.has_word_for(rounded.magnitude()) { return :places(places, places) }

    // Rounding carries it up to a word, so $999.995 is $1K and not $1.00K.
    if not forms.has_word_for(value.magnitude()) { return :places(0, places) }
  }

  :whole_or_significant(2)
}

fn sign_of(figure: Figure, display: SignDisplay) -> Sign {
  claim (result is :negative) == (figure.is_negative and display is not :hidden)

  match display {
    :hidden => :unsigned
    _ if figure.is_negative => :negative
    :negative => :unsigned
    :always => :positive
    :except_zero => if figure.is_zero() { :unsigned } else { :positive }
  }
}
