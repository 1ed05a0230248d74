// The text that each number has to come out as. Only claims use these, and they're kept apart from
// the code in formatting.stet so that one slip can't change both.

part of locale

// The pattern's text for the number's sign, around the short form's word, around the digits.
spec fn Locale.number_text(self, figure: Figure, options: Options) -> [u8] {
  pattern = @pattern_of(options.style)
  affixes = if shows_minus(figure, options) {
    pattern.negative
  } else if shows_plus(figure, options) {
    pattern.positive
  } else {
    pattern.unsigned
  }

  // A short form such as "elfu -0" moves a sign that's next to it inside.
  is_sign_inside = figure.short_form is some(row)
    and row.is_sign_inside
    and affixes.prefix.last() is some(:minus | :plus)
  outer = affixes.prefix.size - if is_sign_inside { 1 } else { 0 }
  @prefix_text(affixes.prefix[..outer], options.style)
    + @figure_text(figure, options, affixes.prefix[outer..])
    + @suffix_text(affixes.suffix, options.style)
}

spec fn shows_minus(figure: Figure, options: Options) -> Bool {
  figure.is_negative and options.sign is not :hidden
}

spec fn shows_plus(figure: Figure, options: Options) -> Bool {
  is_zero = figure.integer.all(digit => digit == 0) and figure.fraction.all(digit => digit == 0)
  not figure.is_negative
    and (options.sign is :always or (options.sign is :except_zero and not is_zero))
}

spec fn Locale.pattern_of(self, style: Style) -> Pattern {
  match style {
    :plain => @plain
    :percent => @percent
    :currency(_) => @currency
    :accounting(_) => @accounting
  }
}

spec fn Locale.separators_of(self, style: Style) -> Separators {
  if style is :currency(_) | :accounting(_) { @money_separators } else { @separators }
}

spec fn symbol_of(style: Style) -> Str {
  if style is :currency(currency) | :accounting(currency) { currency.symbol } else { "" }
}

spec fn Locale.prefix_text(self, tokens: [Token], style: Style) -> [u8] {
  has_gap = tokens.last() is some(:currency) and needs_gap_after(symbol_of(style))
  @tokens_text(tokens, style) + if has_gap { "\u{a0}".bytes } else { [] }
}

spec fn Locale.suffix_text(self, tokens: [Token], style: Style) -> [u8] {
  has_gap = tokens.first() is some(:currency) and needs_gap_before(symbol_of(style))
  (if has_gap { "\u{a0}".bytes } else { [] }) + @tokens_text(tokens, style)
}

spec fn Locale.tokens_text(self, tokens: [Token], style: Style) -> [u8] {
  tokens.flat_map(token => match token {
    :literal(char) => "{char}".bytes
    :minus => @description.minus.bytes
    :plus => @description.plus.bytes
    :percent => @description.percent.bytes
    :currency => symbol_of(style).bytes
  })
}

spec fn Locale.figure_text(self, figure: Figure, options: Options, inner_sign: [Token]) -> [u8] {
  signed = @tokens_text(inner_sign, options.style) + @grouped_text(figure, options)
  if figure.short_form is some(row) { row.prefix.bytes + signed + row.suffix.bytes } else { signed }
}

// The digits and their separators. `grouping.split` has claims of its own.
spec fn Locale.grouped_text(self, figure: Figure, options: Options) -> [u8] {
  separators = @separators_of(options.style)
  groups = grouping.split(
    max(figure.integer.size, 1),
    if options.is_grouped { @pattern_of(options.style).layout.groups } else { none },
    max(@description.min_grouping_digits, if options.is_compact { 2 } else { 1 }),
  )

  whole = @in_groups(figure.integer, groups, separators.group.bytes)
  if figure.fraction.size == 0 { return whole }
  whole + separators.decimal.bytes + @spelled(figure.fraction)
}

spec fn Locale.in_groups(self, digits: [Digit], sizes: [Size], separator: [u8]) -> [u8] {
  decreases sizes.size

  if sizes.size <= 1 { return @spelled(digits) }
  at = max(digits.size - sizes[sizes.size - 1], 0)
  @in_groups(digits[..at], sizes[..sizes.size - 1], separator) + separator + @spelled(digits[at..])
}
