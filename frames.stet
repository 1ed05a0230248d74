// Checks that what a locale writes around the digits can't give a number another sign or size.

part of locale

// What a reader sees before and after the digits, as `look_of` gives it. A pattern, a word and a
// mark each make one. `written_before` is `before` as it was given, with its spaces.
data Frame { before: Text, after: Text, written_before: Text }

fn Frame.new(take before: Text, after: Str = "") -> Frame {
  Frame { before: look_of(before), after: look_of(after), written_before: before }
}

fn word_frame(wording: Wording) -> Frame { Frame(wording.prefix, wording.suffix) }

// `opening` is written first, as the mark for approximately is.
fn Locale.frame_of(self, affixes: Affixes, opening: Str = "") -> Frame {
  before = @sketch(affixes.prefix)
  Frame(if opening.is_empty() { before } else { opening + before }, @sketch(affixes.suffix))
}

// A currency's symbol is left blank, since it may be empty, and moving it doesn't make an amount
// look like a debt.
fn Locale.sketch(self, tokens: [Token]) -> Text {
  var text = ""
  for token in tokens {
    match token {
      :literal(char) => text.push_char(char)
      :minus => text.add(@description.minus)
      :plus => text.add(@description.plus)
      :percent => text.add(@description.percent)
      :currency => text.push(' ')
    }
  }

  text
}

// Whether it has a dash where a minus could be, or opens an accountant's parenthesis.
fn Frame.looks_negative(self) -> Bool { @has_as_sign("-") or leaves_parenthesis_open(@before) }

// Whether `mark` is somewhere that a sign could be.
fn Frame.has_as_sign(self, mark: Str) -> Bool {
  // "5.–" and "5,-" are ways to write a whole amount.
  after = if @after == ".-" or @after == ",-" { "" } else { @after[..] }
  not mark.is_empty()
    and [@before[..], after].any(side => side.starts_with(mark) or side.ends_with(mark))
}

fn leaves_parenthesis_open(text: Str) -> Bool {
  var depth = 0
  for char in text.chars {
    if char == '(' { depth += 1 }
    if char == ')' and depth > 0 { depth -= 1 }
  }

  depth > 0
}

// Whether 5 would look like .5.
fn Frame.starts_fraction(self, decimal: Str) -> Bool {
  @before.ends_with(decimal) and not ends_with_abbreviation(@written_before, decimal)
}

// A point that touches a letter, as in "ca.5", belongs to the word.
fn ends_with_abbreviation(text: Str, point: Str) -> Bool {
  (shown, _) = unicode.split_suffix_where(text, char => not is_visible(char))
  (_, last_word) = unicode.split_suffix_where(shown, char => not is_gap(char))
  look_of(last_word).strip_suffix(point) is some(rest)
    and rest.chars.last() is some(char)
    and unicode.category(char).label[0] is 'L' | 'M'
}

fn Frame.chars(self) -> List<Char> { @before.char_list() + @after.char_list() }

// The looks of the locale's marks that change what a number means.
data Cues { minus: Text, decimals: List<Text>, approximately: Frame }

// Returns what's wrong with writing this around a number that isn't negative.
fn Cues.harm_of(self, frame: Frame) -> Harm? {
  if @looks_like_debt(frame) { return :looks_negative }
  if @starts_fraction(frame) { return :starts_fraction }
  none
}

fn Cues.looks_like_debt(self, frame: Frame) -> Bool {
  frame.looks_negative() or frame.has_as_sign(@minus)
}

fn Cues.starts_fraction(self, frame: Frame) -> Bool {
  @decimals.any(decimal => frame.starts_fraction(decimal))
}

fn Locale.check_frames(self) fails InvalidLocale {
  // They're usually the same, and each one may cost a search for a frame's last word.
  var decimals: List<Text> = [look_of(@separators.decimal), look_of(@money_separators.decimal)]
  decimals.dedup()
  cues = Cues {
    minus: look_of(@description.minus),
    decimals,
    approximately: Frame(@description.approximately),
  }

  if cues.harm_of(cues.approximately) is some(harm) { refuse("approximately", harm.in_field) }
  if cues.looks_like_debt(Frame(@description.plus)) { refuse("plus", :looks_negative) }

  separator = @description.range_separator
  if not joins_evenly(separator) and cues.harm_of(Frame(separator)) is some(harm) {
    refuse("range_separator", harm.in_field)
  }

  check_word_frames("short_forms", @short_forms, cues)
  check_word_frames("long_forms", @long_forms, cues)
  @check_pattern_frames("plain_pattern", @plain, cues)
  @check_pattern_frames("percent_pattern", @percent, cues)
  @check_pattern_frames("currency_pattern", @currency, cues)
  @check_pattern_frames("accounting_pattern", @accounting, cues)
}

fn check_word_frames(field: Str, forms: ShortForms, cues: Cues) fails InvalidLocale {
  for row in forms.rows {
    for wording in row.wordings() {
      word = word_frame(wording)
      if cues.harm_of(word) is some(harm) { refuse_row(field, row.magnitude, harm.in_row) }
      if word.before == cues.approximately.before { refuse("approximately", :same_as(field)) }
    }
  }
}

// Whether it's a dash, an arrow or an ellipsis that's as near to one end of a range as to the
// other. A reader could take any other dash or point for part of a number, as in "3 -5".
fn joins_evenly(separator: Str) -> Bool {
  (before, rest) = unicode.split_prefix_where(separator, char => not is_visible(char))
  (mark, after) = unicode.split_suffix_where(rest, char => not is_visible(char))
  look_of(mark) is "-" | "->" | ".." | "..."
    and not mark.chars.any(is_gap)
    and before.chars.any(is_gap) == after.chars.any(is_gap)
}

fn Locale.check_pattern_frames(self, field: Str, pattern: Pattern, cues: Cues) fails InvalidLocale {
  signs = @sign_frames(pattern)

  // The credit in "-0;-0" also looks negative, but this is the better reason.
  if signs.are_alike() { refuse(field, :no_sign) }
  for credit in signs.credits {
    if cues.harm_of(credit) is some(harm) { refuse(field, harm.in_field) }
  }

  if cues.starts_fraction(signs.debt) { refuse(field, :starts_fraction) }
  if not @can_tell_debts(pattern, signs, cues.approximately) { refuse(field, :no_sign) }
}
