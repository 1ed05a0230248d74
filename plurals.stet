// A locale's plural rules, which sort numbers by the form of a word that goes with them.

import format { Levels, Reader }
import json { Json }
import ./known_fields { KnownFields }
import ./number { Digit }
import ./operands { Operands, holds }
import ./plural_rule { PluralRule, PluralRuleFault }

pub type PluralCategory = zero | one | two | few | many | other

// Each is written as in CLDR. The first that holds, in this order, gives a number its category, and
// if none does, that's `other`.
pub data PluralRules {
  zero: Text? = none,
  one: Text? = none,
  two: Text? = none,
  few: Text? = none,
  many: Text? = none,
}

pub PluralRules is Json {
  fn put_to(self, edit out: json.Out, depth: Levels) {
    KnownFields.put_fields(self, edit out, depth)
  }

  fn get_from<I: Reader of json.In>(edit input: I, depth: Levels) -> PluralRules? {
    KnownFields.get_fields(edit input, depth)
  }
}

// The rules once they've been read.
pub type Plurals {
  zero: PluralRule?,
  one: PluralRule?,
  two: PluralRule?,
  few: PluralRule?,
  many: PluralRule?,
}

pub data InvalidPluralRule { category: PluralCategory, fault: PluralRuleFault }

pub InvalidPluralRule is Shown {
  fn text(self) -> Text { "rule for {@category} {@fault.message}" }
}

pub fn Plurals.new(rules: PluralRules) -> Plurals fails InvalidPluralRule {
  Plurals {
    zero: read_rule(:zero, rules.zero),
    one: read_rule(:one, rules.one),
    two: read_rule(:two, rules.two),
    few: read_rule(:few, rules.few),
    many: read_rule(:many, rules.many),
  }
}

fn read_rule(category: PluralCategory, text: Text?) -> PluralRule? fails InvalidPluralRule {
  given = try text
  PluralRule.parse(given) catch fault { fail InvalidPluralRule { category, fault } }
}

pub fn Plurals.category_of(self, digits: Operands) -> PluralCategory {
  claim result == @wanted_category(digits.integer, digits.fraction, digits.exponent)

  for category in PluralCategory.all {
    if @rule_for(category) is some(rule) and digits.meet(rule) { return category }
  }

  :other
}

pub fn Plurals.has_rule(self, category: PluralCategory) -> Bool { @rule_for(category) is not none }

fn Plurals.rule_for(self, category: PluralCategory) -> read PluralRule? {
  match category {
    :zero => @zero
    :one => @one
    :two => @two
    :few => @few
    :many => @many
    :other => none
  }
}

pub spec fn Plurals.wanted_category(
  self,
  integer: [Digit],
  fraction: [Digit],
  exponent: Int,
) -> PluralCategory {
  if @zero is some(rule) and holds(rule, integer, fraction, exponent) { return :zero }
  if @one is some(rule) and holds(rule, integer, fraction, exponent) { return :one }
  if @two is some(rule) and holds(rule, integer, fraction, exponent) { return :two }
  if @few is some(rule) and holds(rule, integer, fraction, exponent) { return :few }
  if @many is some(rule) and holds(rule, integer, fraction, exponent) { return :many }
  :other
}
