// Lemmas that follow a number's digits through each piece of its text.

part of locale

proof fn Locale.shows_both(self, a: [u8], a_digits: [Digit], b: [u8], b_digits: [Digit]) {
  require @shows(a, a_digits), @shows(b, b_digits)
  claim @shows(a + b, a_digits + b_digits)
}

proof fn Locale.mark_shows_none(self, mark: Str) {
  require has_no_digit(mark, @digits)
  claim @shows(mark.bytes, [])

  spec chars = mark.char_list()
  prove every at in 0..chars.size { not is_digit_code(utf8_chars(mark.bytes)[at], @digits) }
}

proof fn Locale.literal_shows_none(self, char: Char) {
  require not is_digit_code(Int(char), @digits)
  claim @shows("{char}".bytes, [])
}

proof fn Locale.digit_shows_itself(self, digit: Digit) {
  claim @shows("{@digits[digit]}".bytes, [digit])
}

proof fn Locale.spelled_shows(self, digits: [Digit]) {
  claim @shows(@spelled(digits), digits)

  if digits.last() is some(last) {
    rest = digits[..digits.size - 1]
    @spelled_shows(rest)
    @digit_shows_itself(last)
    @shows_both(@spelled(rest), rest, "{@digits[last]}".bytes, [last])
  }
}

proof fn Locale.groups_show(self, digits: [Digit], sizes: [Size], separator: [u8]) {
  require @shows(separator, [])
  claim @shows(@in_groups(digits, sizes, separator), digits)
  decreases sizes.size

  if sizes.size > 1 {
    at = max(digits.size - sizes[sizes.size - 1], 0)
    before = @in_groups(digits[..at], sizes[..sizes.size - 1], separator)
    @groups_show(digits[..at], sizes[..sizes.size - 1], separator)
    @spelled_shows(digits[at..])
    @shows_both(before, digits[..at], separator, [])
  }
}

proof fn Locale.spaces_show_none(self) {
  claim @shows(" ".bytes, []) and @shows("\u{a0}".bytes, [])

  @literal_shows_none('\u{a0}')
}

proof fn Locale.symbol_shows_none(self, style: Style) {
  require has_no_digit(symbol_of(style), @digits)
  claim @shows(@symbol_text(style), [])

  @mark_shows_none(symbol_of(style))
  @literal_shows_none('\u{2068}')
  @literal_shows_none('\u{2069}')
  @shows_three("\u{2068}".bytes, symbol_of(style).bytes, [], "\u{2069}".bytes)
}

proof fn Locale.tokens_show_none(self, tokens: [Token], style: Style) {
  require tokens_have_no_digit(tokens, @digits), has_no_digit(symbol_of(style), @digits)
  claim @shows(@tokens_text(tokens, style), [])

  if tokens.last() is some(last) {
    rest = tokens[..tokens.size - 1]
    @tokens_show_none(rest, style)
    match last {
      :literal(char) => @literal_shows_none(char)
      :minus => @mark_shows_none(@description.minus)
      :plus => @mark_shows_none(@description.plus)
      :percent => @mark_shows_none(@description.percent)
      :currency => @symbol_shows_none(style)
    }

    @shows_both(@tokens_text(rest, style), [], @tokens_text([last], style), [])
  }
}

proof fn Locale.affixes_show_none(self, prefix: [Token], suffix: [Token], style: Style) {
  require tokens_have_no_digit(prefix, @digits), tokens_have_no_digit(suffix, @digits)
  require has_no_digit(symbol_of(style), @digits)
  claim @shows(@prefix_text(prefix, style), []) and @shows(@suffix_text(suffix, style), [])

  // Each side is its tokens, and perhaps a no-break space.
  @tokens_show_none(prefix, style)
  @tokens_show_none(suffix, style)
  @spaces_show_none()
  @shows_both(@tokens_text(prefix, style), [], "\u{a0}".bytes, [])
}

proof fn Locale.shows_three(self, before: [u8], middle: [u8], digits: [Digit], after: [u8]) {
  require @shows(before, []), @shows(middle, digits), @shows(after, [])
  claim @shows(before + middle + after, digits)
}

proof fn Locale.shows_apart(
  self,
  a: [u8],
  a_digits: [Digit],
  between: [u8],
  b: [u8],
  b_digits: [Digit],
) {
  require @shows(a, a_digits), @shows(between, []), @shows(b, b_digits)
  claim @shows(a + between + b, a_digits + b_digits)
}

proof fn Locale.grouped_shows(self, figure: Figure, options: Options) {
  claim @shows(@grouped_text(figure, options), figure.integer + figure.fraction)

  separators = @separators_of(options.style)
  groups = @group_sizes(figure, options)

  // Neither separator has a digit.
  @mark_shows_none(separators.group)
  @mark_shows_none(separators.decimal)
  @groups_show(figure.integer, groups, separators.group.bytes)
  @spelled_shows(figure.fraction)
}

proof fn Locale.figure_shows(self, figure: Figure, options: Options, inner_sign: [Token]) {
  require @can_show(figure, options), tokens_have_no_digit(inner_sign, @digits)
  claim @shows(@figure_text(figure, options, inner_sign), figure.integer + figure.fraction)

  digits = figure.integer + figure.fraction
  sign = @tokens_text(inner_sign, options.style)
  @tokens_show_none(inner_sign, options.style)
  @grouped_shows(figure, options)
  @shows_both(sign, [], @grouped_text(figure, options), digits)
  if @wanted_wording(figure) is some(word) {
    @mark_shows_none(word.prefix)
    @mark_shows_none(word.suffix)  // The word may be on either side.
    @shows_three(
      word.prefix.bytes,
      sign + @grouped_text(figure, options),
      digits,
      word.suffix.bytes,
    )
  }
}

spec fn Locale.can_show(self, figure: Figure, options: Options) -> Bool {
  has_no_digit(symbol_of(options.style), @digits)
    and if figure.short_form is some(row) { row_has_no_digit(row, @digits) } else { true }
}

proof fn Locale.number_shows(self, figure: Figure, options: Options) {
  require @can_show(figure, options)
  claim @shows(@number_text(figure, options), figure.integer + figure.fraction)

  affixes = @affixes_of(figure, options)
  outer = @outer_size(figure, affixes)
  @affixes_show_none(affixes.prefix[..outer], affixes.suffix, options.style)
  @figure_shows(figure, options, affixes.prefix[outer..])
  @shows_three(
    @prefix_text(affixes.prefix[..outer], options.style),
    @figure_text(figure, options, affixes.prefix[outer..]),
    figure.integer + figure.fraction,
    @suffix_text(affixes.suffix, options.style),
  )
}

proof fn Locale.separator_shows_none(self, is_spaced: Bool) {
  claim @shows(@separator_text(is_spaced), [])

  @mark_shows_none(@description.range_separator)
}

proof fn Locale.range_shows(self, first: Figure, second: Figure, options: Options) {
  require @can_show(first, options), @can_show(second, options)

  spec from = first.integer + first.fraction
  spec to = second.integer + second.fraction
  claim @shows(@range_text(first, second, options), from + to)

  @separator_shows_none(true)
  @number_shows(first, options)
  @number_shows(second, options)  // Here each end is a whole number's text.
  @shows_apart(
    @number_text(first, options),
    from,
    @separator_text(true),
    @number_text(second, options),
    to,
  )

  unsigned = @pattern_of(options.style).unsigned
  has_word = (first.short_form?.power else 0) > 0 or (second.short_form?.power else 0) > 0
  @affixes_show_none(unsigned.prefix, unsigned.suffix, options.style)
  @figure_shows(first, options, [])
  @figure_shows(second, options, [])  // Here the ends share the pattern's text.
  @shows_apart(
    @figure_text(first, options, []),
    from,
    @separator_text(has_word),
    @figure_text(second, options, []),
    to,
  )
  @shows_three(
    @prefix_text(unsigned.prefix, options.style),
    @figure_text(first, options, [])
      + @separator_text(has_word)
      + @figure_text(second, options, []),
    from + to,
    @suffix_text(unsigned.suffix, options.style),
  )
}
