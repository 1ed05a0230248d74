// Checks that the tables' words can't make a debt look like a credit, as -5 would look like 5000
// with the pattern "0;0K".

part of locale

// The text that an `Affixes` writes. `sign` is the one that ends its prefix, if any does, since a
// word may come between that and the rest.
data Shell { outer: Text, sign: Text, after: Text }

fn Locale.shell_of(self, affixes: Affixes) -> Shell {
  outer = affixes.prefix.size - if affixes.prefix.last() is some(:minus | :plus) { 1 } else { 0 }
  Shell {
    outer: @sketch(affixes.prefix[..outer]),
    sign: @sketch(affixes.prefix[outer..]),
    after: @sketch(affixes.suffix),
  }
}

// `marks` has the characters that only the pattern's negative half writes.
fn Locale.words_could_hide_sign(self, pattern: Pattern, marks: [Char]) -> Bool {
  wordings = [Wording {}] + (@short_forms.rows + @long_forms.rows).flat_map(row => row.wordings())
  @has_debt_like_credit(pattern, wordings)
    or (are_all_in_words(marks, wordings) and @could_misplace_separator(pattern, wordings))
}

// Tries each debt against each credit, with any two words or none.
fn Locale.has_debt_like_credit(self, pattern: Pattern, wordings: [Wording]) -> Bool {
  words = wordings.map(wording => Word(wording))
  debts = Set.of(@shells_alone(pattern.negative).flat_map(shell => shell.around(words)))

  // Where a range shares the pattern's text, each end has only one side of it.
  credits = @shells_alone(pattern.unsigned) + @shells_alone(pattern.positive) + [
    @shell_of(Affixes { ..pattern.unsigned, suffix: [] }),
    @shell_of(Affixes { ..pattern.unsigned, prefix: [] }),
  ]

  credits.any(shell => shell.around(words).any(credit => debts.has(credit)))
}

// A number that's alone may have the mark for approximately.
fn Locale.shells_alone(self, affixes: Affixes) -> List<Shell> {
  shell = @shell_of(affixes)
  [shell, Shell { ..shell, outer: @description.approximately + shell.outer }]
}

// A Wording's fingerprints. To join the texts themselves would copy a long pattern for each row.
data Word { before: Fingerprint, after: Fingerprint, is_sign_inside: Bool }

fn Word.new(wording: Wording) -> Word {
  Word {
    before: fingerprint_of(wording.prefix),
    after: fingerprint_of(wording.suffix),
    is_sign_inside: wording.is_sign_inside,
  }
}

// Returns what comes before and after the digits, with each of the words.
fn Shell.around(self, words: [Word]) -> List<(Fingerprint, Fingerprint)> {
  outer = fingerprint_of(@outer)
  sign = fingerprint_of(@sign)
  after = fingerprint_of(@after)
  words.map(word => {
    inner = if word.is_sign_inside { word.before.then(sign) } else { sign.then(word.before) }
    (outer.then(inner), word.after.then(after))
  })
}

// Accents are kept apart, since one that begins a text joins the letter that ends another.
fn fingerprint_of(text: Str) -> Fingerprint {
  Fingerprint(unicode.nfd(look_of(text)).chars.filter(char => not is_neutral(char)))
}

fn are_all_in_words(chars: [Char], wordings: [Wording]) -> Bool {
  in_words = Set.of(wordings.flat_map(wording => Frame(wording.prefix, wording.suffix).chars()))
  chars.all(char => in_words.has(char))
}

// With the separator x, the word 0x and the pattern "0;x0", "3x x 5" and "3 x x5" look the same.
// For that, the separator has to be found again both in what precedes it and in what follows it.
// This errs toward finding it, since it may be spread over several texts.
fn Locale.could_misplace_separator(self, pattern: Pattern, wordings: [Wording]) -> Bool {
  separator = look_of(@description.range_separator)
  letters = Set.of(separator.char_list())
  shells = [pattern.negative, pattern.unsigned, pattern.positive].map(half => @shell_of(half))
  preceding = wordings.map(wording => wording.suffix) + shells.map(shell => shell.after)
  following =
    wordings.map(wording => wording.prefix) + shells.flat_map(shell => [shell.outer, shell.sign])

  preceding.map(look_of).any(look => {
    look.contains(separator) or (look.chars.last() is some(char) and letters.has(char))
  })
    and following.map(look_of).any(look => {
      look.contains(separator) or (look.chars.first() is some(char) and letters.has(char))
    })
}
