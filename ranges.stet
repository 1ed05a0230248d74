// Writes ranges, such as 3–5 or $1.2K – $3M.

part of locale

// Each end is rounded by itself, and they're written in the order that they're given. If the ends
// differ but round to the same number, that's written once, as in ~5.
pub fn Locale.format_range(
  self,
  start: Number,
  end: Number,
  options: Options = Options {},
) -> Formatted {
  spec from = @range_ends(start, end, options).0
  spec to = @range_ends(start, end, options).1

  // Both ends are written, unless they're the same in full. `range_ends` claims what they are.
  claim if from != to { result.text.bytes == @range_text(from, to, options) }
  claim if from == to {
    result.text.bytes
      == (if start == end { [] } else { @description.approximately.bytes })
        + @number_text(from, options)
  }

  // No digit of either end is lost, added or moved.
  claim result.digit_text()
    == @digit_text(from, options.style)
      + if from == to { [] } else { @digit_text(to, options.style) }

  claim if has_no_digit(symbol_of(options.style), @digits) {
    @shows(
      result.text.bytes,
      from.integer + from.fraction + if from == to { [] } else { to.integer + to.fraction },
    )
  } by {
    @range_shows(from, to, options)
    @number_shows(from, options)
    @mark_shows_none(@description.approximately)
    @shows_both(
      @description.approximately.bytes,
      [],
      @number_text(from, options),
      from.integer + from.fraction,
    )
  }

  (first, second) = @range_ends(start, end, options)

  var out = Formatted()
  if first == second {
    if start != end {
      write_word(edit out, :approximately, @description.approximately)
    }

    @write_number(edit out, first, options)
    return out
  }

  affixes = @pattern_for(options.style).unsigned
  if @sharing_would_mislead(first, second, options) or @is_one_character(affixes, options.style) {
    @write_number(edit out, first, options)
    @write_range_separator(edit out, is_spaced: true)
    @write_number(edit out, second, options)
  } else {
    // The ends have the same power here, so both have a word or neither does.
    @write_prefix(edit out, affixes.prefix, options.style)
    @write_figure(edit out, first, options)
    @write_range_separator(edit out, is_spaced: first.is_shortened())
    @write_figure(edit out, second, options)
    @write_suffix(edit out, affixes.suffix, options.style)
  }

  out
}

// Where there's no word for 1000, an amount may round up to 1000.00 while the other end is 1000.
// Those are one number, and both get the shorter figure.
fn Locale.range_ends(self, start: Number, end: Number, options: Options) -> (Figure, Figure) {
  // Each end is rounded as `format` rounds it.
  claim result.0 == @wanted_end(start, end, options)
  claim result.1 == @wanted_end(end, start, options)

  var first = @figure_for(start, options), second = @figure_for(end, options)
  if first.only_adds_zeros_to(second) { first.fraction.clear() }
  if second.only_adds_zeros_to(first) { second.fraction.clear() }
  (first, second)
}

// A sign or a short form is never shared, since -3–5 or 1–2K could be read in two ways. And if
// the ends shared a symbol, as in 25 – 120 M €, they'd seem to share the word beside it too.
fn Locale.sharing_would_mislead(self, first: Figure, second: Figure, options: Options) -> Bool {
  claim result == @must_stand_alone(first, second, options)

  sign_of(first, options.sign) is not :unsigned
    or sign_of(second, options.sign) is not :unsigned
    or @pattern_for(options.style).unsigned.writes_plus()
    or first.power() != second.power()
}

// As in ICU, one character is repeated and more are shared, so it's $3 – $5 but 3–5 €.
fn Locale.is_one_character(self, affixes: Affixes, style: Style) -> Bool {
  spec text = @prefix_text(affixes.prefix, style) + @suffix_text(affixes.suffix, style)
  claim result == (utf8_chars(text).size == if @is_isolated(style) { 3 } else { 1 })

  var written = Formatted()
  @write_prefix(edit written, affixes.prefix, style)
  @write_suffix(edit written, affixes.suffix, style)

  // The marks around a right-to-left symbol don't count.
  marks = if @isolates_symbol(style) { 2 } else { 0 }
  written.text.char_count() - marks == 1
}

fn Locale.write_range_separator(self, edit out: Formatted, is_spaced: Bool) {
  claim out.text.bytes == old out.text.bytes + @separator_text(is_spaced)
  claim out.digit_text() == (old out).digit_text()

  separator = @description.range_separator
  has_spaces = unicode.trim(separator).size < separator.size
  write_word(
    edit out,
    :range_separator,
    if is_spaced and not has_spaces { " {separator} " } else { separator },
  )
}
