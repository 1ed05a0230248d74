// Reads CLDR's plural rules, such as "v = 0 and i % 10 = 2..4 and i % 100 != 12..14".

// These are CLDR's letters, which NOTES.md explains.
pub type Operand = n | i | v | f | w | t | e | c

const max_digits = 9
pub const max_value = 999_999_999

pub type Value = Int where 0 <= it <= max_value
pub type Modulus = Int where 1 <= it <= max_value

// It includes both ends. A single number is a range whose ends are the same.
pub data ValueRange { low: Value, high: Value } where low <= high

// One comparison, such as "i % 100 != 12..14,20".
pub data Relation {
  operand: Operand,
  modulus: Modulus?,
  is_negated: Bool,
  ranges: List<ValueRange>,
}

// It holds if all the relations of any one alternative do.
pub data PluralRule { alternatives: List<List<Relation>> }

pub table PluralRuleFault | message: Str {
  empty                   | "can't be empty"
  unreadable              | "must be shaped like v = 0 and i % 10 != 2..4,9 or n = 1"
  zero_modulus            | "can't have % 0"
  backward_range          | "can't have a range that runs backward"
  too_many_digits         | "can't have a number of more than nine digits"
}

type Token =
  | operand(Operand)
  | value(Value)
  | modulo
  | equals
  | differs
  | comma
  | through
  | conjunction
  | disjunction

// CLDR lists samples after an @, and they're ignored.
pub fn PluralRule.parse(text: Str) -> PluralRule fails PluralRuleFault {
  (condition, _) = text.cut('@')
  tokens = scan(condition)
  if tokens.is_empty() { fail :empty }

  alternatives = tokens.split_where(token => token is :disjunction).map(alternative => {
    alternative.split_where(token => token is :conjunction).map(part => parse_relation(part))
  })

  PluralRule { alternatives }
}

type CharKind = space | letter | digit | sign

fn kind_of(char: Char) -> CharKind {
  match char {
    'a'..='z' => :letter
    '0'..='9' => :digit
    else => if char.is_space() { :space } else { :sign }
  }
}

// No two signs can be neighbors, so each run of one kind of character is a token.
fn scan(text: Str) -> List<Token> fails PluralRuleFault {
  var tokens = List<Token>()
  for run in text.char_list().chunks_by(kind_of) {
    if not run[0].is_space() { tokens.push(token_for(Text.from_chars(run))) }
  }

  tokens
}

fn token_for(word: Str) -> Token fails PluralRuleFault {
  if word.bytes.all(byte => byte.is_digit()) {
    if word.size > max_digits { fail :too_many_digits }
    return :value(word.parse_digits(10) else panic("it's one to nine digits"))
  }

  match word {
    "%" => :modulo
    "=" => :equals
    "!=" => :differs
    "," => :comma
    ".." => :through
    "and" => :conjunction
    "or" => :disjunction
    else => :operand(Operand.from_name(word) else fail :unreadable)
  }
}

fn parse_relation(tokens: [Token]) -> Relation fails PluralRuleFault {
  at = tokens.find_where(token => token is :equals | :differs) else fail :unreadable
  (operand, modulus): (Operand, Modulus?) = match tokens[..at] {
    [:operand(operand)] => (operand, none)
    [:operand(operand), :modulo, :value(by)] => (operand, Modulus.of(by) else fail :zero_modulus)
    else => fail :unreadable
  }

  ranges = tokens[at + 1..].split_where(token => token is :comma).map(part => parse_range(part))
  Relation { operand, modulus, is_negated: tokens[at] is :differs, ranges }
}

fn parse_range(tokens: [Token]) -> ValueRange fails PluralRuleFault {
  match tokens {
    [:value(value)] => ValueRange { low: value, high: value }
    [:value(low), :through, :value(high)] if low <= high => ValueRange { low, high }
    [:value(_), :through, :value(_)] => fail :backward_range
    else => fail :unreadable
  }
}
