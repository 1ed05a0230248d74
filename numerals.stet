// Formats exact decimals as plain, percent, currency or compact numbers, from a locale's tables.

pub module

import ./formatted
import ./number

pub type Digit = number.Digit

pub type Number = number.Number
pub type InvalidNumber = number.InvalidNumber

pub type Formatted = formatted.Formatted
pub type Part = formatted.Part
pub type PartKind = formatted.PartKind
