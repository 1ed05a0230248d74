// Writes numbers with a locale's digits, separators and signs.

part of locale

const no_break_space = "\u{a0}"
const first_strong_isolate = "\u{2068}"
const pop_isolate = "\u{2069}"

pub fn Locale.format(self, value: Number, options: Options = Options {}) -> Formatted {
  spec figure = @wanted_figure(value, options)

  // The sign, the symbol and the short form's word that were chosen are written, and nothing else.
  claim result.text.bytes == @number_text(figure, options)

  // No digit is lost, added or moved across the decimal separator.
  claim result.digit_text() == @digit_text(figure, options.style)

  // Nor does a reader find any others in the text, unless the caller's currency symbol has one.
  claim if has_no_digit(symbol_of(options.style), @digits) {
    @shows(result.text.bytes, figure.integer + figure.fraction)
  } by {
    @number_shows(figure, options)
  }

  var out = Formatted()
  @write_number(edit out, @figure_for(value, options), options)
  out
}

fn Locale.write_number(self, edit out: Formatted, figure: Figure, options: Options) {
  claim out.text.bytes == old out.text.bytes + @number_text(figure, options)
  claim out.digit_text() == (old out).digit_text() + @digit_text(figure, options.style)

  affixes = @pattern_for(options.style).affixes(sign_of(figure, options.sign))
  is_sign_inside = affixes.prefix.last() is some(:minus | :plus)
    and (@wording_for(figure)?.is_sign_inside else false)
  outer = affixes.prefix.size - if is_sign_inside { 1 } else { 0 }
  @write_prefix(edit out, affixes.prefix[..outer], options.style)
  @write_figure(edit out, figure, options, inner_sign: affixes.prefix[outer..])
  @write_suffix(edit out, affixes.suffix, options.style)
}

fn Locale.write_prefix(self, edit out: Formatted, tokens: [Token], style: Style) {
  claim out.text.bytes == old out.text.bytes + @prefix_text(tokens, style)
  claim out.digit_text() == (old out).digit_text()

  @write_tokens(edit out, tokens, style)
  if tokens.last() is some(:currency) and needs_gap_after(currency_symbol(style)) {
    out.add(:literal, no_break_space)
  }
}

fn Locale.write_suffix(self, edit out: Formatted, tokens: [Token], style: Style) {
  claim out.text.bytes == old out.text.bytes + @suffix_text(tokens, style)
  claim out.digit_text() == (old out).digit_text()

  if tokens.first() is some(:currency) and needs_gap_before(currency_symbol(style)) {
    out.add(:literal, no_break_space)
  }

  @write_tokens(edit out, tokens, style)
}

fn needs_gap_after(symbol: Str) -> Bool { needs_gap(symbol.chars.last()) }

fn needs_gap_before(symbol: Str) -> Bool { needs_gap(symbol.chars.first()) }

fn currency_symbol(style: Style) -> Str {
  claim result == symbol_of(style)

  style.money()?.symbol else panic("Locale.new only allows ¤ in the patterns for money")
}

fn Locale.write_tokens(self, edit out: Formatted, tokens: [Token], style: Style) {
  claim out.text.bytes == old out.text.bytes + @tokens_text(tokens, style)
  claim out.digit_text() == (old out).digit_text()

  for token in tokens {
    match token {
      :literal(char) => out.add(:literal, "{char}")
      :minus => out.add(:minus, @description.minus)
      :plus => out.add(:plus, @description.plus)
      :percent => out.add(:symbol, @description.percent)
      :currency => @write_symbol(edit out, style)
    }
  }
}

fn Locale.write_symbol(self, edit out: Formatted, style: Style) {
  claim out.text.bytes == old out.text.bytes + @symbol_text(style)
  claim out.digit_text() == (old out).digit_text()

  has_marks = @isolates_symbol(style)
  if has_marks { out.add(:literal, first_strong_isolate) }
  out.add(:symbol, currency_symbol(style))
  if has_marks { out.add(:literal, pop_isolate) }
}

// On a screen, a right-to-left symbol would reverse the groups, signs and range ends that follow
// it. A pattern with a direction mark arranges the direction itself.
fn Locale.isolates_symbol(self, style: Style) -> Bool {
  claim result == @is_isolated(style)

  currency = style.money() else return false
  currency.symbol.chars.any(is_right_to_left) and not @pattern_for(style).has_direction_mark()
}

fn Locale.write_figure(
  self,
  edit out: Formatted,
  figure: Figure,
  options: Options,
  inner_sign: [Token] = [],
) {
  claim out.text.bytes == old out.text.bytes + @figure_text(figure, options, inner_sign)
  claim out.digit_text() == (old out).digit_text() + @digit_text(figure, options.style)

  wording = @wording_for(figure)
  write_word(edit out, :compact, wording?.prefix else "")
  @write_tokens(edit out, inner_sign, options.style)
  @write_digits(edit out, figure, options)
  write_word(edit out, :compact, wording?.suffix else "")
}

// Labels a word or a mark, and leaves the spaces around it as literal text.
fn write_word(edit out: Formatted, kind: PartKind, text: Str) {
  require kind is not :integer | :decimal | :fraction
  claim out.text.bytes == old out.text.bytes + text.bytes
  claim out.digit_text() == (old out).digit_text()

  (before, rest) = unicode.split_prefix_where(text, is_space)
  (word, after) = unicode.split_suffix_where(rest, is_space)
  prove before.bytes + rest.bytes == text.bytes
  prove word.bytes + after.bytes == rest.bytes
  out.add(:literal, before)
  out.add(kind, word)
  out.add(:literal, after)
}

fn Locale.write_digits(self, edit out: Formatted, figure: Figure, options: Options) {
  claim out.text.bytes == old out.text.bytes + @grouped_text(figure, options)
  claim out.digit_text() == (old out).digit_text() + @digit_text(figure, options.style)

  separators = if options.style.money() is none { @separators } else { @money_separators }
  sizes = if options.is_grouped { @pattern_for(options.style).layout.groups } else { none }

  // As in ICU, four digits of a compact number stay together, as in 1234万.
  minimum = max(@description.min_grouping_digits, if options.is_compact { 2 } else { 1 })
  var start = 0
  groups = grouping.split(figure.integer.size, sizes, minimum)
  for at, size in groups {
    invariant start == groups[..at].sum() and start <= figure.integer.size
    invariant out.digit_text() == (old out).digit_text() + @spelled(figure.integer[..start])
    invariant out.text.bytes
      == old out.text.bytes
        + @in_groups(figure.integer[..start], groups[..at], separators.group.bytes)

    if start > 0 { out.add(:group, separators.group) }
    out.add(:integer, @spell(figure.integer[start..start + size]))
    start += size
  }

  if figure.fraction.is_empty() { return }
  out.add(:decimal, separators.decimal)
  out.add(:fraction, @spell(figure.fraction))
}

fn Locale.spell(self, digits: [Digit]) -> Text {
  claim result.bytes == @spelled(digits)

  var text = ""
  for digit in digits { text.push_char(@digits[digit]) }
  text
}
