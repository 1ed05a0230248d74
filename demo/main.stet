// Prints a number in several locales and styles, and then shows its labeled parts. The number is
// the first argument, if there is one.

import locales
import numberformat { Currency, Description, Locale, Number, Options }
import unicode

data Country { name: Text, description: Description, currency: Currency }

const countries: List<Country> = [
  Country { name: "US", description: locales.en_us, currency: Currency("$") },
  Country { name: "India", description: locales.en_in, currency: Currency("₹") },
  Country { name: "Germany", description: locales.de_de, currency: Currency("€") },
  Country { name: "Netherlands", description: locales.nl_nl, currency: Currency("€") },
  Country { name: "Japan", description: locales.ja_jp, currency: Currency("¥", places: 0) },
]

fn main() {
  args = Env.args()
  Console.print(
    report(Number.parse(if args.is_empty() { "-1234567.895" } else { args[0].utf8_lossy() }))
  )
}

fn report(value: Number) -> Text {
  var rows: List<List<Text>> = [["", "plain", "accounting", "compact", "range to 0"]]
  for country in countries {
    locale = Locale(country.description)
    compact = Options { is_compact: true }
    rows.push([
      country.name,
      locale.format(value).text,
      locale.format(value, Options { style: :accounting(country.currency) }).text,
      locale.format(value, compact).text,
      locale.format_range(value, Number.of_int(0), compact).text,
    ])
  }

  price = Options { style: :currency(Currency("$")), is_compact: true }
  parts = Locale(locales.en_us).format(value, price).parts.map(part => "{part.kind}[{part.text}]")
  unicode.format_table(rows, [:left, :right, :right, :right, :right]) + "\n" + parts.join(" ")
}
