// A caller can keep a currency in its own records, but can't get an unchecked symbol that way.

import bytes { Bytes }
import json { Json }
import numberformat { Currency, Options, Precision, SignDisplay, Style }

data Account { currency: Currency }

Account is Json, Bytes

// The same fields, with no check.
data Unchecked { symbol: Text, places: Size = 2 }
data UncheckedAccount { currency: Unchecked }

UncheckedAccount is Json, Bytes

test "a saved currency reads back" {
  places = each(0, 2)
  saved = UncheckedAccount { currency: Unchecked { symbol: "¥", places } }
  account = Account { currency: Currency("¥", places) }
  expect json.decode<Account>(json.encode(saved)) == account
  expect bytes.try_decode<Account>(bytes.encode(saved)) == account
  expect json.encode(account) == json.encode(saved)
  expect bytes.encode(account) == bytes.encode(saved)
}

test "a currency in JSON has 2 places unless it says" {
  expect json.decode<Currency>(`{"symbol":"$"}`).places == 2
}

test "a saved symbol is checked as it's read" {
  saved = UncheckedAccount { currency: Unchecked { symbol: each("$-", "($", "$\n", "1") } }
  expect json.decode<Account>(json.encode(saved)) fails json.Error { path: "currency", .. }
  expect bytes.try_decode<Account>(bytes.encode(saved)) is none
}

data Report { options: Options }

Report is Json, Bytes

// Options as they were before there were long forms.
data OlderOptions {
  style: Style = :percent,
  is_compact: Bool = true,
  precision: Precision? = none,
  rounding: Round = :up,
  sign: SignDisplay = :always,
  is_grouped: Bool = false,
  min_integer_digits: Size? = 3,
}

data OlderReport { options: OlderOptions }

OlderReport is Json, Bytes

test "options that were saved before there were long forms read back as short" {
  saved = OlderReport { options: OlderOptions {} }
  options = Options {
    style: :percent,
    is_compact: true,
    is_long: false,
    rounding: :up,
    sign: :always,
    is_grouped: false,
    min_integer_digits: 3,
  }

  expect json.decode<Report>(json.encode(saved)) == Report { options }
  expect bytes.try_decode<Report>(bytes.encode(saved)) == Report { options }
}
