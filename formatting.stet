// Writes numbers with a locale's digits, separators and signs.

part of locale

pub fn Locale.format(self, value: Number, options: Options = Options {}) -> Formatted {
  pattern = @plain
  figure = Figure(value, rules_for(pattern.layout, options))
  affixes = pattern.affixes(sign_of(figure, options.sign))

  var out = Formatted()
  @write_affix(edit out, affixes.prefix)
  @write_figure(edit out, figure, pattern.layout, options)
  @write_affix(edit out, affixes.suffix)
  out
}

fn rules_for(layout: Layout, options: Options) -> Rules {
  Rules {
    precision: options.precision else :places(layout.min_places, layout.max_places),
    rounding: options.rounding,
    min_integer_digits: options.min_integer_digits else layout.min_integer_digits,
  }
}

fn sign_of(figure: Figure, display: SignDisplay) -> Sign {
  claim (result is :negative) == (figure.is_negative and display is not :hidden)

  match display {
    :hidden => :unsigned
    _ if figure.is_negative => :negative
    :negative => :unsigned
    :always => :positive
    :except_zero => if figure.is_zero() { :unsigned } else { :positive }
  }
}

fn Locale.write_affix(self, edit out: Formatted, tokens: [Token]) {
  for token in tokens {
    match token {
      :literal(char) => out.add(:literal, "{char}")
      :minus => out.add(:minus, @description.minus)
      :plus => out.add(:plus, @description.plus)
      :percent | :currency => panic("Locale.new refuses a symbol in a plain pattern")
    }
  }
}

fn Locale.write_figure(
  self,
  edit out: Formatted,
  figure: Figure,
  layout: Layout,
  options: Options,
) {
  sizes = if options.is_grouped { layout.groups } else { none }
  var start = 0
  for size in grouping.split(figure.integer.size, sizes, @description.min_grouping_digits) {
    if start > 0 { out.add(:group, @description.group) }
    out.add(:integer, @spell(figure.integer[start..start + size]))
    start += size
  }

  if figure.fraction.is_empty() { return }
  out.add(:decimal, @description.decimal)
  out.add(:fraction, @spell(figure.fraction))
}

fn Locale.spell(self, digits: [Digit]) -> Text {
  var text = ""
  for digit in digits { text.push_char(@digits[digit]) }
  text
}
