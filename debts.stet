// Decides whether a reader can tell a pattern's debts from its credits.

part of locale

// A credit may be written with or without a plus.
data SignFrames { debt: Frame, credits: [Frame; 2] }

fn Locale.sign_frames(self, pattern: Pattern) -> SignFrames {
  SignFrames {
    debt: @frame_of(pattern.negative),
    credits: [@frame_of(pattern.unsigned), @frame_of(pattern.positive)],
  }
}

fn SignFrames.are_alike(self) -> Bool {
  @credits.any(credit => credit.before == @debt.before and credit.after == @debt.after)
}

fn Locale.can_tell_debts(self, pattern: Pattern, signs: SignFrames, approximately: Frame) -> Bool {
  // A dash or a parenthesis is enough, since frames.stet lets no credit have one.
  if signs.debt.looks_negative() { return true }

  // Any other way to mark a debt, such as "5 CR" or "▲5", needs characters of its own.
  in_credits = Set.of(signs.credits.flat_map(credit => credit.chars()) + approximately.chars())
  mark = signs.debt.chars().filter(char => not is_neutral(char) and not in_credits.has(char))
  if mark.is_empty() { return false }

  // A credit could still get those from a word. The empty wording is for a number that has none.
  wordings = [Wording {}] + (@short_forms.rows + @long_forms.rows).flat_map(row => row.wordings())
  not @has_debt_like_credit(pattern, wordings)
    and not @could_separator_hide_mark(pattern, wordings, mark)
}

// Any credit might have these, from a plus or the end of "5.–", so they don't tell a debt from one.
fn is_neutral(char: Char) -> Bool { char is '+' | '.' | ',' | '-' }

// Tries each debt against each credit, with any two wordings. For example, -5 would look like 5000
// with the pattern "0;0K".
fn Locale.has_debt_like_credit(self, pattern: Pattern, wordings: [Wording]) -> Bool {
  words = wordings.map(wording => (word_frame(wording).outline(), wording.is_sign_inside))

  // A number that's alone may open with the mark for approximately.
  alone: [Str; 2] = ["", @description.approximately]
  debts = Set.of(@outlines(pattern.negative, words, alone))

  // Where a range shares the pattern's text, each end has only one side of it.
  credits = [
    @outlines(pattern.unsigned, words, alone),
    @outlines(pattern.positive, words, alone),
    @outlines(Affixes { ..pattern.unsigned, suffix: [] }, words),
    @outlines(Affixes { ..pattern.unsigned, prefix: [] }, words),
  ]

  credits.any(outlines => outlines.any(credit => debts.has(credit)))
}

// Returns a number's outline with each opening and each word. A word's Bool says whether the sign
// goes inside it.
fn Locale.outlines(
  self,
  affixes: Affixes,
  words: [(Outline, Bool)],
  openings: [Str] = [""],
) -> List<Outline> {
  (rest, last_sign) = affixes.split_sign()
  sign = @frame_of(last_sign).outline()
  var outlines = List<Outline>()
  for opening in openings {
    outer = @frame_of(rest, opening).outline()
    for (word, is_sign_inside) in words {
      outlines.push(
        outer.around(if is_sign_inside { word.around(sign) } else { sign.around(word) })
      )
    }
  }

  outlines
}

// Stands for a Frame without its neutral characters. To nest the frames themselves would copy a
// long pattern for each row.
data Outline { before: Fingerprint, after: Fingerprint }

fn Frame.outline(self) -> Outline {
  Outline { before: fingerprint_of(@before), after: fingerprint_of(@after) }
}

fn Outline.around(self, inner: Outline) -> Outline {
  Outline { before: @before.then(inner.before), after: inner.after.then(@after) }
}

// Accents are kept apart, since one that begins a text joins the letter that ends another.
fn fingerprint_of(look: Str) -> Fingerprint {
  Fingerprint(unicode.nfd(look).chars.filter(char => not is_neutral(char)))
}

// With the separator x, the word 0x and the pattern "0;x0", 3000 to 5 is "3x x 5" and 3 to -5 is
// "3 x x5". A reader who takes the wrong x for the separator finds the wrong sign.
fn Locale.could_separator_hide_mark(
  self,
  pattern: Pattern,
  wordings: [Wording],
  mark: [Char],
) -> Bool {
  // The separator is written once in either reading, so it can move a mark but can't supply one.
  // That takes a word. If the mark has a character that no word has, a reader can find the debts by
  // it. Such a mark is safe, though `could_misplace` might refuse it.
  var frames = wordings.map(word_frame)
  in_words = Set.of(frames.flat_map(frame => frame.chars()))
  if not mark.all(char => in_words.has(char)) { return false }

  for affixes in [pattern.negative, pattern.unsigned, pattern.positive] {
    (rest, last_sign) = affixes.split_sign()
    frames.append([@frame_of(rest), @frame_of(last_sign)])
  }

  could_misplace(look_of(@description.range_separator), frames)
}

// Whether the separator could be found again both in the end before it and in the end after it.
// This errs toward finding it, since it may be spread over several frames.
fn could_misplace(separator: Str, frames: [Frame]) -> Bool {
  letters = Set.of(separator.char_list())
  blends_into_first = frames.any(frame => {
    frame.after.contains(separator)
      or (frame.after.chars.last() is some(char) and letters.has(char))
  })

  blends_into_first and frames.any(frame => {
    frame.before.contains(separator)
      or (frame.before.chars.first() is some(char) and letters.has(char))
  })
}
