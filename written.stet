// The digits and the text that each number has to come out as. Only claims use these, and they're
// kept apart from the code that formats so that one slip can't change both.

part of locale

// The digits and the short form that the options ask for. `Figure.new` claims what they're worth,
// and `compact_precision` has claims of its own.
spec fn Locale.wanted_figure(self, value: Number, options: Options) -> Figure {
  layout = @pattern_of(options.style).layout
  precision: Precision = options.precision else match options.style {
    _ if options.is_compact => compact_precision(value, @wanted_forms(options), options)
    :currency(currency) | :accounting(currency) => :places(currency.places, currency.places)
    :plain | :percent => :places(layout.min_places, layout.max_places)
  }

  rules = Rules {
    precision,
    rounding: options.rounding,
    min_integer_digits: options.min_integer_digits else layout.min_integer_digits,
    scale: if options.style is :percent { 2 } else { 0 },
  }

  Figure(value, rules, @wanted_forms(options))
}

// Under 1000, an amount has its currency's places, so long as that doesn't cost it a word.
spec fn wanted_compact_precision(
  value: Number,
  forms: ShortForms,
  options: Options,
) -> PrecisionCase {
  :currency(currency) | :accounting(currency) = options.style else return :whole_or_significant(2)
  if value.digits.size + value.exponent > 3 { return :whole_or_significant(2) }
  places = currency.places
  if word_power(value.rounded(-places, options.rounding), forms) == 0 {
    return :places(places, places)
  }

  if word_power(value, forms) == 0 { :places(0, places) } else { :whole_or_significant(2) }
}

// Whether the figure is the value rounded to `places`, with all of them shown and no word. That's
// only asked of a value under 1000 whose table has no word for it, before or after that rounding.
spec fn is_in_full_if_small(
  figure: Figure,
  value: Number,
  places: Size,
  mode: Round,
  forms: ShortForms,
) -> Bool {
  if value.digits.size + value.exponent > 3 or word_power(value, forms) > 0 { return true }
  rounded = value.rounded(-places, mode)
  count = value_of(figure.integer + figure.fraction)
  if word_power(rounded, forms) == 0 {
    (figure.short_form?.power else 0) == 0
      and figure.fraction.size == places
      and rounded.units(-places) == if figure.is_negative { -count } else { count }
  }
}

// The power of ten that a number's word stands for, which is 0 if it has none.
spec fn word_power(number: Number, forms: ShortForms) -> Int {
  forms.row_for(number.magnitude())?.power else 0
}

spec fn Locale.wanted_forms(self, options: Options) -> ShortForms {
  if options.is_compact and options.is_long and @long_forms.rows.size > 0 { return @long_forms }
  if options.is_compact { @short_forms } else { no_short_forms }
}

// The row's wording for the category of the digits that are written, or else its usual one.
spec fn Locale.wanted_wording(self, figure: Figure) -> Wording? {
  row = try figure.short_form
  category = @plurals.wanted_category(figure.integer, figure.fraction, 0)
  at = row.plurals.find_where(wording => wording.category == category) else return row.usual
  row.plurals[at]
}

// The point moves right by the word's power of ten, past the places that are shown and then zeros.
spec fn Locale.noun_category(self, figure: Figure) -> PluralCategory {
  power = Int(figure.short_form?.power else 0)
  passed = min(power, figure.fraction.size)
  integer = figure.integer + figure.fraction[..passed] + List.filled(power - passed, Digit(0))
  @plurals.wanted_category(integer, figure.fraction[passed..], power)
}

// A range's end is as `format` has it, but 1000.00 becomes 1000 if that's the other end.
spec fn Locale.wanted_end(self, value: Number, other_end: Number, options: Options) -> Figure {
  own = @wanted_figure(value, options)
  other = @wanted_figure(other_end, options)
  is_whole = every digit in own.fraction { digit == 0 }
  if is_whole and other == Figure { ..own, fraction: [] } { other } else { own }
}

// Whether either end has a sign, or their digits count different powers of ten.
spec fn Locale.must_stand_alone(self, first: Figure, second: Figure, options: Options) -> Bool {
  unsigned = @pattern_of(options.style).unsigned
  is_signed(first, options)
    or is_signed(second, options)
    or tokens_have_plus(unsigned.prefix)
    or tokens_have_plus(unsigned.suffix)
    or (first.short_form?.power else 0) != (second.short_form?.power else 0)
}

spec fn tokens_have_plus(tokens: [Token]) -> Bool {
  any token in tokens {
    token is :plus
      or (token is :literal(char)
        and Int(char) is 0x2b | 0x207a | 0x208a | 0xfb29 | 0xfe62 | 0xff0b)
  }
}

// Two ends that differ. Each has its own sign and short form, and only a longer symbol is shared.
spec fn Locale.range_text(self, first: Figure, second: Figure, options: Options) -> [u8] {
  unsigned = @pattern_of(options.style).unsigned
  prefix = @prefix_text(unsigned.prefix, options.style)
  suffix = @suffix_text(unsigned.suffix, options.style)
  marks = if @is_isolated(options.style) { 2 } else { 0 }
  if @must_stand_alone(first, second, options) or utf8_chars(prefix + suffix).size - marks == 1 {
    return @number_text(first, options) + @separator_text(true) + @number_text(second, options)
  }

  has_word = (first.short_form?.power else 0) > 0 or (second.short_form?.power else 0) > 0
  prefix
    + @figure_text(first, options, [])
    + @separator_text(has_word)
    + @figure_text(second, options, [])
    + suffix
}

spec fn Locale.separator_text(self, is_spaced: Bool) -> [u8] {
  separator = @description.range_separator
  if is_spaced and unicode.trim(separator).size == separator.size {
    " ".bytes + separator.bytes + " ".bytes
  } else {
    separator.bytes
  }
}

// The pattern's text for the number's sign, around the short form's word, around the digits.
spec fn Locale.number_text(self, figure: Figure, options: Options) -> [u8] {
  affixes = @affixes_of(figure, options)
  outer = @outer_size(figure, affixes)
  @prefix_text(affixes.prefix[..outer], options.style)
    + @figure_text(figure, options, affixes.prefix[outer..])
    + @suffix_text(affixes.suffix, options.style)
}

spec fn Locale.affixes_of(self, figure: Figure, options: Options) -> Affixes {
  pattern = @pattern_of(options.style)
  if has_minus(figure, options) { return pattern.negative }
  if has_plus(figure, options) { pattern.positive } else { pattern.unsigned }
}

// How much of the prefix comes before the word. "elfu -0" moves a sign that's next to it inside.
spec fn Locale.outer_size(self, figure: Figure, affixes: Affixes) -> Int {
  is_sign_inside = @wanted_wording(figure) is some(wording)
    and wording.is_sign_inside
    and affixes.prefix.last() is some(:minus | :plus)
  affixes.prefix.size - if is_sign_inside { 1 } else { 0 }
}

spec fn is_signed(figure: Figure, options: Options) -> Bool {
  has_minus(figure, options) or has_plus(figure, options)
}

spec fn has_minus(figure: Figure, options: Options) -> Bool {
  figure.is_negative and options.sign is not :hidden
}

spec fn has_plus(figure: Figure, options: Options) -> Bool {
  is_zero = figure.integer.all(digit => digit == 0) and figure.fraction.all(digit => digit == 0)
  not figure.is_negative
    and (options.sign is :always or (options.sign is :except_zero and not is_zero))
}

spec fn Locale.pattern_of(self, style: Style) -> Pattern {
  match style {
    :plain => @plain
    :percent => @percent
    :currency(_) => @currency
    :accounting(_) => @accounting
  }
}

spec fn Locale.separators_of(self, style: Style) -> Separators {
  if style is :currency(_) | :accounting(_) { @money_separators } else { @separators }
}

spec fn symbol_of(style: Style) -> Str {
  if style is :currency(currency) | :accounting(currency) { currency.symbol } else { "" }
}

spec fn Locale.symbol_text(self, style: Style) -> [u8] {
  symbol = symbol_of(style).bytes
  if @is_isolated(style) { "\u{2068}".bytes + symbol + "\u{2069}".bytes } else { symbol }
}

// Whether the symbol is right-to-left, and the pattern doesn't arrange the direction itself.
spec fn Locale.is_isolated(self, style: Style) -> Bool {
  pattern = @pattern_of(style)
  has_right_to_left(symbol_of(style))
    and tokens_have_no_direction(pattern.unsigned.prefix)
    and tokens_have_no_direction(pattern.unsigned.suffix)
    and tokens_have_no_direction(pattern.negative.prefix)
    and tokens_have_no_direction(pattern.negative.suffix)
}

spec fn has_right_to_left(text: Str) -> Bool {
  any char in text.char_list() {
    Int(char) is 0x200f | 0x590..=0x8ff | 0xfb1d..=0xfdff | 0xfe70..=0xfefc | 0x1_0800..=0x1_0fff
      | 0x1_e800..=0x1_efff
  }
}

spec fn tokens_have_no_direction(tokens: [Token]) -> Bool {
  every token in tokens {
    if token is :literal(char) {
      Int(char) is not 0x61c | 0x200e | 0x200f | 0x202a..=0x202e | 0x2066..=0x2069
    }
  }
}

spec fn Locale.prefix_text(self, tokens: [Token], style: Style) -> [u8] {
  has_gap = tokens.last() is some(:currency) and needs_gap_after(symbol_of(style))
  @tokens_text(tokens, style) + if has_gap { "\u{a0}".bytes } else { [] }
}

spec fn Locale.suffix_text(self, tokens: [Token], style: Style) -> [u8] {
  has_gap = tokens.first() is some(:currency) and needs_gap_before(symbol_of(style))
  (if has_gap { "\u{a0}".bytes } else { [] }) + @tokens_text(tokens, style)
}

spec fn Locale.tokens_text(self, tokens: [Token], style: Style) -> [u8] {
  tokens.flat_map(token => match token {
    :literal(char) => "{char}".bytes
    :minus => @description.minus.bytes
    :plus => @description.plus.bytes
    :percent => @description.percent.bytes
    :currency => @symbol_text(style)
  })
}

spec fn Locale.figure_text(self, figure: Figure, options: Options, inner_sign: [Token]) -> [u8] {
  signed = @tokens_text(inner_sign, options.style) + @grouped_text(figure, options)
  wording = @wanted_wording(figure) else return signed
  wording.prefix.bytes + signed + wording.suffix.bytes
}

// `grouping.split` has claims of its own.
spec fn Locale.group_sizes(self, figure: Figure, options: Options) -> [Size] {
  grouping.split(
    max(figure.integer.size, 1),
    if options.is_grouped { @pattern_of(options.style).layout.groups } else { none },
    max(@description.min_grouping_digits, if options.is_compact { 2 } else { 1 }),
  )
}

// The digits and their separators.
spec fn Locale.grouped_text(self, figure: Figure, options: Options) -> [u8] {
  separators = @separators_of(options.style)
  whole = @in_groups(figure.integer, @group_sizes(figure, options), separators.group.bytes)
  if figure.fraction.size == 0 { return whole }
  whole + separators.decimal.bytes + @spelled(figure.fraction)
}

spec fn Locale.in_groups(self, digits: [Digit], sizes: [Size], separator: [u8]) -> [u8] {
  decreases sizes.size

  if sizes.size <= 1 { return @spelled(digits) }
  at = max(digits.size - sizes[sizes.size - 1], 0)
  @in_groups(digits[..at], sizes[..sizes.size - 1], separator) + separator + @spelled(digits[at..])
}

spec fn Locale.spelled(self, digits: [Digit]) -> [u8] {
  digits.flat_map(digit => "{@digits[digit]}".bytes)
}

// A figure in this locale's digits, with no groups, sign or symbol.
spec fn Locale.digit_text(self, figure: Figure, style: Style) -> [u8] {
  if figure.fraction.size == 0 { return @spelled(figure.integer) }
  separators = if style is :currency(_) | :accounting(_) { @money_separators } else { @separators }
  @spelled(figure.integer) + separators.decimal.bytes + @spelled(figure.fraction)
}
