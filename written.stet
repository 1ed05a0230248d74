// The text that each number has to come out as. Only claims use these, and they're kept apart from
// the code in formatting.stet so that one slip can't change both.

part of locale

// The digits and the short form that the options ask for. `Figure.new` claims what they're worth.
spec fn Locale.wanted_figure(self, value: Number, options: Options) -> Figure {
  layout = @pattern_of(options.style).layout
  usual: Precision = match options.style {
    _ if options.is_compact => :whole_or_significant(2)
    :currency(currency) | :accounting(currency) => :places(currency.places, currency.places)
    :plain | :percent => :places(layout.min_places, layout.max_places)
  }

  rules = Rules {
    precision: options.precision else usual,
    rounding: options.rounding,
    min_integer_digits: options.min_integer_digits else layout.min_integer_digits,
    scale: if options.style is :percent { 2 } else { 0 },
  }

  Figure(value, rules, if options.is_compact { @short_forms } else { no_short_forms })
}

// Two ends that differ. Each has its own sign and short form, and only a longer symbol is shared.
spec fn Locale.range_text(self, first: Figure, second: Figure, options: Options) -> [u8] {
  unsigned = @pattern_of(options.style).unsigned
  prefix = @prefix_text(unsigned.prefix, options.style)
  suffix = @suffix_text(unsigned.suffix, options.style)
  if shows_sign(first, options)
      or shows_sign(second, options)
      or utf8_chars(prefix + suffix).size == 1 {
    return @number_text(first, options) + @separator_text(true) + @number_text(second, options)
  }

  has_word = (first.short_form?.power else 0) > 0 or (second.short_form?.power else 0) > 0
  prefix
    + @figure_text(first, options, [])
    + @separator_text(has_word)
    + @figure_text(second, options, [])
    + suffix
}

spec fn Locale.separator_text(self, is_spaced: Bool) -> [u8] {
  separator = @description.range_separator
  if is_spaced and unicode.trim(separator).size == separator.size {
    " ".bytes + separator.bytes + " ".bytes
  } else {
    separator.bytes
  }
}

// The pattern's text for the number's sign, around the short form's word, around the digits.
spec fn Locale.number_text(self, figure: Figure, options: Options) -> [u8] {
  pattern = @pattern_of(options.style)
  affixes = if shows_minus(figure, options) {
    pattern.negative
  } else if shows_plus(figure, options) {
    pattern.positive
  } else {
    pattern.unsigned
  }

  // A short form such as "elfu -0" moves a sign that's next to it inside.
  is_sign_inside = figure.short_form is some(row)
    and row.is_sign_inside
    and affixes.prefix.last() is some(:minus | :plus)
  outer = affixes.prefix.size - if is_sign_inside { 1 } else { 0 }
  @prefix_text(affixes.prefix[..outer], options.style)
    + @figure_text(figure, options, affixes.prefix[outer..])
    + @suffix_text(affixes.suffix, options.style)
}

spec fn shows_sign(figure: Figure, options: Options) -> Bool {
  shows_minus(figure, options) or shows_plus(figure, options)
}

spec fn shows_minus(figure: Figure, options: Options) -> Bool {
  figure.is_negative and options.sign is not :hidden
}

spec fn shows_plus(figure: Figure, options: Options) -> Bool {
  is_zero = figure.integer.all(digit => digit == 0) and figure.fraction.all(digit => digit == 0)
  not figure.is_negative
    and (options.sign is :always or (options.sign is :except_zero and not is_zero))
}

spec fn Locale.pattern_of(self, style: Style) -> Pattern {
  match style {
    :plain => @plain
    :percent => @percent
    :currency(_) => @currency
    :accounting(_) => @accounting
  }
}

spec fn Locale.separators_of(self, style: Style) -> Separators {
  if style is :currency(_) | :accounting(_) { @money_separators } else { @separators }
}

spec fn symbol_of(style: Style) -> Str {
  if style is :currency(currency) | :accounting(currency) { currency.symbol } else { "" }
}

spec fn Locale.prefix_text(self, tokens: [Token], style: Style) -> [u8] {
  has_gap = tokens.last() is some(:currency) and needs_gap_after(symbol_of(style))
  @tokens_text(tokens, style) + if has_gap { "\u{a0}".bytes } else { [] }
}

spec fn Locale.suffix_text(self, tokens: [Token], style: Style) -> [u8] {
  has_gap = tokens.first() is some(:currency) and needs_gap_before(symbol_of(style))
  (if has_gap { "\u{a0}".bytes } else { [] }) + @tokens_text(tokens, style)
}

spec fn Locale.tokens_text(self, tokens: [Token], style: Style) -> [u8] {
  tokens.flat_map(token => match token {
    :literal(char) => "{char}".bytes
    :minus => @description.minus.bytes
    :plus => @description.plus.bytes
    :percent => @description.percent.bytes
    :currency => symbol_of(style).bytes
  })
}

spec fn Locale.figure_text(self, figure: Figure, options: Options, inner_sign: [Token]) -> [u8] {
  signed = @tokens_text(inner_sign, options.style) + @grouped_text(figure, options)
  if figure.short_form is some(row) { row.prefix.bytes + signed + row.suffix.bytes } else { signed }
}

// The digits and their separators. `grouping.split` has claims of its own.
spec fn Locale.grouped_text(self, figure: Figure, options: Options) -> [u8] {
  separators = @separators_of(options.style)
  groups = grouping.split(
    max(figure.integer.size, 1),
    if options.is_grouped { @pattern_of(options.style).layout.groups } else { none },
    max(@description.min_grouping_digits, if options.is_compact { 2 } else { 1 }),
  )

  whole = @in_groups(figure.integer, groups, separators.group.bytes)
  if figure.fraction.size == 0 { return whole }
  whole + separators.decimal.bytes + @spelled(figure.fraction)
}

spec fn Locale.in_groups(self, digits: [Digit], sizes: [Size], separator: [u8]) -> [u8] {
  decreases sizes.size

  if sizes.size <= 1 { return @spelled(digits) }
  at = max(digits.size - sizes[sizes.size - 1], 0)
  @in_groups(digits[..at], sizes[..sizes.size - 1], separator) + separator + @spelled(digits[at..])
}
