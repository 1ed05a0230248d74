// Formats exact decimals as plain, percent, currency or compact numbers, from a locale's tables.

pub module

import ./number

pub type Digit = number.Digit

pub type Number = number.Number
pub type InvalidNumber = number.InvalidNumber
