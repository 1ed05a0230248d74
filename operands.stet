// Judges a number's digits by a plural rule. There may be any number of them.

import ./number { Digit, value_of }
import ./plural_rule { Modulus, Operand, PluralRule, Relation, max_value }

// The digits on each side of the point, and what `e` and `c` are.
pub data Operands { integer: [Digit], fraction: [Digit], exponent: Size }

pub fn Operands.meet(self, rule: PluralRule) -> Bool {
  claim result == holds(rule, @integer, @fraction, @exponent)

  rule.alternatives.any(relations => relations.all(relation => @meet_relation(relation)))
}

fn Operands.meet_relation(self, relation: Relation) -> Bool {
  claim result == relation_holds(relation, @integer, @fraction, @exponent)

  is_listed = @value(relation.operand, relation.modulus) is some(value)
    and relation.ranges.any(range => range.low <= value <= range.high)
  is_listed != relation.is_negated
}

// Returns none for a value that no range could hold, since it's too large or isn't whole.
fn Operands.value(self, operand: Operand, modulus: Modulus?) -> Int? {
  match operand {
    :n => if @trimmed_fraction().is_empty() { digits_modulo(@integer, modulus) } else { none }
    :i => digits_modulo(@integer, modulus)
    :v => count_modulo(@fraction.size, modulus)
    :f => digits_modulo(@fraction, modulus)
    :w => count_modulo(@trimmed_fraction().size, modulus)
    :t => digits_modulo(@trimmed_fraction(), modulus)
    :e | :c => count_modulo(@exponent, modulus)
  }
}

fn Operands.trimmed_fraction(self) -> [Digit] {
  claim result == without_trailing_zeros(@fraction)

  last = @fraction.find_last_where(digit => digit != 0) else return []
  @fraction[..last + 1]
}

fn count_modulo(count: Size, modulus: Modulus?) -> Int {
  if modulus is some(divisor) { count % divisor } else { count }
}

fn digits_modulo(digits: [Digit], modulus: Modulus?) -> Int? {
  spec exact = reduced(value_of(digits), modulus)
  claim if result is some(value) { value == exact } else { exact > max_value }

  var value = 0
  for digit in digits {
    value = count_modulo(value * 10 + digit, modulus)
    if value > max_value { return none }
  }

  value
}

// What a rule means, in exact arithmetic. It's kept apart from the code above so that one slip
// can't change both.
pub spec fn holds(rule: PluralRule, integer: [Digit], fraction: [Digit], exponent: Int) -> Bool {
  any relations in rule.alternatives {
    every relation in relations { relation_holds(relation, integer, fraction, exponent) }
  }
}

spec fn relation_holds(
  relation: Relation,
  integer: [Digit],
  fraction: [Digit],
  exponent: Int,
) -> Bool {
  whole_part = match relation.operand {
    :n | :i => value_of(integer)
    :v => fraction.size
    :f => value_of(fraction)
    :w => without_trailing_zeros(fraction).size
    :t => value_of(without_trailing_zeros(fraction))
    :e | :c => exponent
  }

  // Only `n` can have a fraction, and its remainder has the same one.
  is_whole = relation.operand is not :n or value_of(fraction) == 0
  value = reduced(whole_part, relation.modulus)
  is_equal = is_whole and any range in relation.ranges { range.low <= value <= range.high }
  if relation.is_negated { not is_equal } else { is_equal }
}

spec fn reduced(value: Int, modulus: Modulus?) -> Int {
  divisor = modulus else return value
  value % divisor
}

spec fn without_trailing_zeros(digits: [Digit]) -> [Digit] {
  claim (result.size == 0) == (value_of(digits) == 0)

  if digits.last() == 0 { without_trailing_zeros(digits[..digits.size - 1]) } else { digits }
}
