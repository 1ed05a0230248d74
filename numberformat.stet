// Formats exact decimals as plain, percent, currency or compact numbers, from a locale's tables.

pub module

import ./currency
import ./formatted
import ./locale
import ./number
import ./options
import ./pattern
import ./plural_rule
import ./plurals
import ./precision
import ./short_forms

// The value to format.
pub type Number = number.Number
pub type Digit = number.Digit
pub type InvalidNumber = number.InvalidNumber

// The locale, which has the methods that format.
pub type Locale = locale.Locale
pub type Description = locale.Description
pub type ShortForm = short_forms.ShortForm
pub type PluralRules = plurals.PluralRules
pub type InvalidLocale = locale.InvalidLocale
pub type Problem = locale.Problem
pub type InvalidPattern = pattern.InvalidPattern
pub type InvalidShortForm = short_forms.InvalidShortForm
pub type ShortFormFault = short_forms.ShortFormFault
pub type InvalidPluralRule = plurals.InvalidPluralRule
pub type PluralRuleFault = plural_rule.PluralRuleFault

// The caller's choices.
pub type Options = options.Options
pub type Style = options.Style
pub type Currency = currency.Currency
pub type InvalidCurrency = currency.InvalidCurrency
pub type Precision = precision.Precision
pub type PrecisionCase = precision.PrecisionCase
pub type SignDisplay = options.SignDisplay

// The result.
pub type Formatted = formatted.Formatted
pub type Part = formatted.Part
pub type PartKind = formatted.PartKind
pub type PluralCategory = plurals.PluralCategory
