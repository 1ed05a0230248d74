// Checks that what a locale writes around the digits can't give a number another sign or size.

part of locale

// What a reader sees before and after the digits, as `look_of` gives it. `last_word` is the end of
// `before` that had no gap in it.
data Frame { before: Text, last_word: Text, after: Text }

fn Frame.new(before: Str, after: Str = "") -> Frame {
  (shown, _) = unicode.split_suffix_where(before, char => not is_visible(char))
  (_, last_word) = unicode.split_suffix_where(shown, char => not is_gap(char))
  Frame { before: look_of(before), last_word: look_of(last_word), after: look_of(after) }
}

fn Frame.looks_like(self, other: Frame) -> Bool {
  @before == other.before and @after == other.after
}

// Whether it has a dash where a minus could be, or opens an accountant's parenthesis.
fn Frame.looks_negative(self) -> Bool { @has_as_sign("-") or leaves_parenthesis_open(@before) }

// Whether `mark` is somewhere that a sign could be.
fn Frame.has_as_sign(self, mark: Str) -> Bool {
  // "5.–" and "5,-" are ways to write a whole amount.
  after = if @after == ".-" or @after == ",-" { "" } else { @after[..] }
  not mark.is_empty()
    and [@before[..], after].any(side => side.starts_with(mark) or side.ends_with(mark))
}

fn leaves_parenthesis_open(text: Str) -> Bool {
  var depth = 0
  for char in text.chars {
    if char == '(' { depth += 1 }
    if char == ')' and depth > 0 { depth -= 1 }
  }

  depth > 0
}

// Whether 5 would look like .5. After a letter, as in "ca.5", a point ends an abbreviation.
fn Frame.starts_fraction(self, decimal: Str) -> Bool {
  ends_abbreviation = @last_word.strip_suffix(decimal) is some(rest)
    and rest.chars.last() is some(char)
    and unicode.category(char).label[0] is 'L' | 'M'
  @before.ends_with(decimal) and not ends_abbreviation
}

fn Frame.chars(self) -> List<Char> { @before.char_list() + @after.char_list() }

// The looks of the locale's marks that give a number another sign or size.
data Cues { minus: Text, decimals: List<Text> }

// Returns what's wrong with writing this around a number that isn't negative.
fn Cues.problem_with(self, frame: Frame) -> Problem? {
  if @looks_like_debt(frame) { return :looks_negative }
  if @starts_fraction(frame) { return :starts_fraction }
  none
}

fn Cues.looks_like_debt(self, frame: Frame) -> Bool {
  frame.looks_negative() or frame.has_as_sign(@minus)
}

fn Cues.starts_fraction(self, frame: Frame) -> Bool {
  @decimals.any(decimal => frame.starts_fraction(decimal))
}

fn Locale.check_frames(self) fails InvalidLocale {
  cues = Cues {
    minus: look_of(@description.minus),
    decimals: [look_of(@separators.decimal), look_of(@money_separators.decimal)],
  }

  approximately = Frame(@description.approximately)
  if cues.problem_with(approximately) is some(problem) { refuse("approximately", problem) }
  if cues.looks_like_debt(Frame(@description.plus)) { refuse("plus", :looks_negative) }

  separator = @description.range_separator
  if not joins_evenly(separator) and cues.problem_with(Frame(separator)) is some(problem) {
    refuse("range_separator", problem)
  }

  check_words("short_forms", @short_forms, cues, approximately)
  check_words("long_forms", @long_forms, cues, approximately)
  @check_signs("plain_pattern", @plain, cues, approximately)
  @check_signs("percent_pattern", @percent, cues, approximately)
  @check_signs("currency_pattern", @currency, cues, approximately)
  @check_signs("accounting_pattern", @accounting, cues, approximately)
}

fn check_words(field: Str, forms: ShortForms, cues: Cues, approximately: Frame)
    fails InvalidLocale {
  for row in forms.rows {
    for wording in row.wordings() {
      word = Frame(wording.prefix, wording.suffix)
      if cues.looks_like_debt(word) { refuse_row(field, row.magnitude, :looks_negative) }
      if cues.starts_fraction(word) { refuse_row(field, row.magnitude, :starts_fraction) }
      if word.before == approximately.before { refuse("approximately", :same_as(field)) }
    }
  }
}

// Whether it's a dash, an arrow or an ellipsis that's as near to one end of a range as to the
// other. A reader could take any other dash or point for part of a number, as in "3 -5".
fn joins_evenly(separator: Str) -> Bool {
  (before, rest) = unicode.split_prefix_where(separator, char => not is_visible(char))
  (mark, after) = unicode.split_suffix_where(rest, char => not is_visible(char))
  look_of(mark) is "-" | "->" | ".." | "..."
    and not mark.chars.any(is_gap)
    and before.chars.any(is_gap) == after.chars.any(is_gap)
}

fn Locale.check_signs(self, field: Str, pattern: Pattern, cues: Cues, approximately: Frame)
    fails InvalidLocale {
  negative = @frame_of(pattern.negative)
  credits = [@frame_of(pattern.unsigned), @frame_of(pattern.positive)]
  if credits.any(credit => credit.looks_like(negative)) { refuse(field, :no_sign) }
  for credit in credits {
    if cues.problem_with(credit) is some(problem) { refuse(field, problem) }
  }

  if cues.starts_fraction(negative) { refuse(field, :starts_fraction) }
  if negative.looks_negative() { return }

  // Any other way to mark a debt, such as "5 CR" or "▲5", needs a character that a credit could
  // only get from a word.
  in_credits = Set.of(credits.flat_map(credit => credit.chars()) + approximately.chars())
  marks = negative.chars().filter(char => not is_neutral(char) and not in_credits.has(char))
  if marks.is_empty() or @words_could_hide_sign(pattern, marks) { refuse(field, :no_sign) }
}

// Any credit might have these, from a plus or the end of "5.–", so they don't tell a debt from one.
fn is_neutral(char: Char) -> Bool { char is '+' | '.' | ',' | '-' }

fn Locale.frame_of(self, affixes: Affixes) -> Frame {
  Frame(@sketch(affixes.prefix), @sketch(affixes.suffix))
}

// A currency's symbol is left blank, since it may be empty, and moving it doesn't make an amount
// look like a debt.
fn Locale.sketch(self, tokens: [Token]) -> Text {
  var text = ""
  for token in tokens {
    match token {
      :literal(char) => text.push_char(char)
      :minus => text.add(@description.minus)
      :plus => text.add(@description.plus)
      :percent => text.add(@description.percent)
      :currency => text.push(' ')
    }
  }

  text
}
