// Reads CLDR number patterns, such as "#,##0.00 ¤;(#,##0.00 ¤)".

import ./appearance { is_direction_mark, looks_like_plus }

pub type Token = literal(Char) | minus | plus | percent | currency

// What's written before and after the digits.
pub data Affixes { prefix: List<Token>, suffix: List<Token> }

pub type GroupSize = Size where it >= 1

// `first` is the group next to the decimal separator, so 12,34,567 has 3 and then 2.
pub data GroupSizes { first: GroupSize, later: GroupSize }

pub data Layout {
  groups: GroupSizes?,
  min_integer_digits: Size,
  min_places: Size,
  max_places: Size,
} where min_places <= max_places

pub data Pattern { layout: Layout, unsigned: Affixes, negative: Affixes, positive: Affixes }

pub type Sign = unsigned | negative | positive

pub table InvalidPattern | message: Str {
  unclosed_quote         | "has a quote that isn't closed"
  unsupported            | "has one of 1 to 9, @, * and ‰ outside quotes, which isn't supported"
  no_digits              | "has no 0 or #"
  malformed_digits       | "must have one run of digits, shaped like #,##0.0#"
  extra_pattern          | "has too many parts between semicolons"
}

type Item = token(Token) | placeholder(Char) | semicolon

// One side of a pattern's semicolon.
data Half { affixes: Affixes, layout: Layout }

pub fn Pattern.parse(text: Str) -> Pattern fails InvalidPattern {
  halves = scan(text).split_where(item => item is :semicolon).map(items => parse_half(items))
  if halves.size > 2 { fail :extra_pattern }
  first = halves.first() else fail :no_digits

  // As CLDR specifies, the second half only gives the affixes, and a plus goes where its minus is.
  negative = halves.get(1)?.affixes else first.affixes.after(:minus)
  positive = if first.affixes.count(:plus) > 0 {
    first.affixes
  } else if negative.count(:minus) > 0 {
    negative.with_plus_for_minus()
  } else {
    first.affixes.after(:plus)
  }

  Pattern { layout: first.layout, unsigned: first.affixes, negative, positive }
}

pub fn Pattern.affixes(self, sign: Sign) -> read Affixes {
  match sign {
    :unsigned => @unsigned
    :negative => @negative
    :positive => @positive
  }
}

// Whether a negative number is just the unsigned one with a minus in front.
pub fn Pattern.has_minus_first(self) -> Bool { @negative == @unsigned.after(:minus) }

// Whether it's just the unsigned one with a minus between the prefix and the digits.
pub fn Pattern.has_minus_before_digits(self) -> Bool {
  @negative == Affixes { ..@unsigned, prefix: @unsigned.prefix + [Token.minus] }
}

// Whether either half has one in its own text. The locale's signs don't count.
pub fn Pattern.has_direction_mark(self) -> Bool {
  @unsigned.has_direction_mark() or @negative.has_direction_mark()
}

fn Affixes.has_direction_mark(self) -> Bool {
  @prefix.any(sets_direction) or @suffix.any(sets_direction)
}

fn sets_direction(token: Token) -> Bool { token is :literal(char) and is_direction_mark(char) }

pub fn Affixes.writes_plus(self) -> Bool { @prefix.any(is_plus) or @suffix.any(is_plus) }

// A reader can't tell that a plus was in quotes.
fn is_plus(token: Token) -> Bool {
  token is :plus or (token is :literal(char) and looks_like_plus(char))
}

pub fn Affixes.count(self, wanted: Token) -> Int {
  @prefix.count(token => token == wanted) + @suffix.count(token => token == wanted)
}

// Returns it without the sign that ends its prefix, if one does, and then that sign by itself. A
// word may come between the two, as in "elfu -5".
pub fn Affixes.split_sign(self) -> (Affixes, Affixes) {
  at = @prefix.size - if @prefix.last() is some(:minus | :plus) { 1 } else { 0 }
  (
    Affixes { prefix: @prefix[..at], suffix: @suffix },
    Affixes { prefix: @prefix[at..], suffix: [] },
  )
}

fn Affixes.after(self, sign: Token) -> Affixes {
  Affixes { prefix: [sign] + @prefix, suffix: @suffix }
}

fn Affixes.with_plus_for_minus(self) -> Affixes {
  Affixes { prefix: @prefix.map(plus_for_minus), suffix: @suffix.map(plus_for_minus) }
}

fn plus_for_minus(token: Token) -> Token {
  if token is :minus { :plus } else { token }
}

// Text in single quotes is literal, and two quotes in a row stand for one.
fn scan(text: Str) -> List<Item> fails InvalidPattern {
  var items = List<Item>(), is_quoted = false, follows_quote = false
  for char in text.chars {
    if char == '\'' {
      if follows_quote { items.push(:token(:literal(char))) }
      is_quoted = not is_quoted
      follows_quote = not follows_quote
    } else {
      items.push(if is_quoted { :token(:literal(char)) } else { unquoted_item(char) })
      follows_quote = false
    }
  }

  if is_quoted { fail :unclosed_quote }
  items
}

fn unquoted_item(char: Char) -> Item fails InvalidPattern {
  match char {
    '#' | '0' | ',' | '.' => :placeholder(char)
    ';' => :semicolon
    '-' => :token(:minus)
    '+' => :token(:plus)
    '%' => :token(:percent)
    '¤' => :token(:currency)
    // In CLDR these change the digits, so to print them as they are would show a wrong number.
    '1'..='9' | '@' | '*' | '‰' => fail :unsupported
    else => :token(:literal(char))
  }
}

fn parse_half(items: [Item]) -> Half fails InvalidPattern {
  digit_at = items.find_where(item => item is :placeholder('#' | '0')) else fail :no_digits
  var start = digit_at, end = digit_at, digits = ""
  while start > 0 and items[start - 1] is :placeholder(_) { start -= 1 }
  while end < items.size and items[end] is :placeholder(_) { end += 1 }
  for item in items[start..end] {
    if item is :placeholder(char) { digits.push_char(char) }
  }

  affixes = Affixes { prefix: parse_affix(items[..start]), suffix: parse_affix(items[end..]) }
  Half { affixes, layout: parse_layout(digits) else fail :malformed_digits }
}

fn parse_affix(items: [Item]) -> List<Token> fails InvalidPattern {
  items.map(item => match item {
    :token(token) => token
    // Away from the digits these have only one meaning, as in "0 Mio.".
    :placeholder('.') => :literal('.')
    :placeholder(',') => :literal(',')
    else => fail InvalidPattern.malformed_digits
  })
}

fn parse_layout(digits: Str) -> Layout? {
  (integer, after_point) = digits.cut('.')

  // In CLDR, "0." writes 5 as "5.", which isn't supported.
  if after_point == "" { return none }
  fraction = after_point else ""
  runs = integer.split(',').list()
  if runs.any(run => run.is_empty()) or runs.join("").contains("0#") { return none }
  if fraction.has(',') or fraction.has('.') or fraction.contains("#0") { return none }

  Layout {
    groups: match runs {
      [_, first] => GroupSizes { first: first.size, later: first.size }
      [_, .., later, first] => GroupSizes { first: first.size, later: later.size }
      else => none
    },
    min_integer_digits: integer.bytes.count(byte => byte == '0'),
    min_places: fraction.bytes.count(byte => byte == '0'),
    max_places: fraction.size,
  }
}
