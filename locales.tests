// The expected texts were printed by ICU 72, from its own copy of these tables.

import ./numberformat { Currency, Locale, Number, Options }

// XTS is the currency code that's reserved for tests.
const currency = Currency("XTS")

fn samples(description: Description) -> List<Text> {
  locale = Locale(description)
  [
    locale.format(Number.parse("-1234567.8915")).text,
    locale.format(Number.parse("1234"), Options { sign: :always }).text,
    locale.format(Number.parse("-0.256"), Options { style: :percent }).text,
    locale.format(Number.parse("123456.5"), Options { style: :currency(currency) }).text,
    locale.format(Number.parse("-5"), Options { style: :currency(currency) }).text,
    locale.format(Number.parse("-5"), Options { style: :accounting(currency) }).text,
    locale.format_range(Number.parse("3"), Number.parse("5")).text,
    locale.format_range(Number.parse("4.9999"), Number.parse("5.0001")).text,
  ]
}

// Formats 1.234 times each power of ten from 3 to 16.
fn short_samples(description: Description) -> List<Text> {
  locale = Locale(description)
  List.filled_by(
    14,
    at => locale.format(Number.parse("1.234e{at + 3}"), Options { is_compact: true }).text,
  )
}

test "en_us agrees with ICU" {
  expect samples(en_us) == [
    "-1,234,567.892",
    "+1,234",
    "-26%",
    "XTS\u{a0}123,456.50",
    "-XTS\u{a0}5.00",
    "(XTS\u{a0}5.00)",
    "3–5",
    "~5",
  ]
  expect short_samples(en_us) == [
    "1.2K", "12K", "123K", "1.2M", "12M", "123M", "1.2B", "12B", "123B", "1.2T", "12T", "123T",
    "1234T", "12,340T",
  ]
}

test "en_in agrees with ICU" {
  expect samples(en_in) == [
    "-12,34,567.892",
    "+1,234",
    "-26%",
    "XTS\u{a0}1,23,456.50",
    "-XTS\u{a0}5.00",
    "(XTS\u{a0}5.00)",
    "3–5",
    "~5",
  ]
  expect short_samples(en_in) == [
    "1.2T", "12T", "1.2L", "12L", "1.2Cr", "12Cr", "123Cr", "1.2TCr", "12TCr", "1.2LCr", "12LCr",
    "123LCr", "1234LCr", "12,340LCr",
  ]
}

test "de_de agrees with ICU" {
  expect samples(de_de) == [
    "-1.234.567,892",
    "+1.234",
    "-26\u{a0}%",
    "123.456,50\u{a0}XTS",
    "-5,00\u{a0}XTS",
    "-5,00\u{a0}XTS",
    "3–5",
    "≈5",
  ]
  expect short_samples(de_de) == [
    "1234",
    "12.340",
    "123.400",
    "1,2\u{a0}Mio.",
    "12\u{a0}Mio.",
    "123\u{a0}Mio.",
    "1,2\u{a0}Mrd.",
    "12\u{a0}Mrd.",
    "123\u{a0}Mrd.",
    "1,2\u{a0}Bio.",
    "12\u{a0}Bio.",
    "123\u{a0}Bio.",
    "1234\u{a0}Bio.",
    "12.340\u{a0}Bio.",
  ]
}

test "de_ch agrees with ICU" {
  expect samples(de_ch) == [
    "-1’234’567.892",
    "+1’234",
    "-26%",
    "XTS\u{a0}123’456.50",
    "XTS-5.00",
    "-5.00\u{a0}XTS",
    "3–5",
    "≈5",
  ]
  expect short_samples(de_ch) == [
    "1234",
    "12’340",
    "123’400",
    "1.2\u{a0}Mio.",
    "12\u{a0}Mio.",
    "123\u{a0}Mio.",
    "1.2\u{a0}Mrd.",
    "12\u{a0}Mrd.",
    "123\u{a0}Mrd.",
    "1.2\u{a0}Bio.",
    "12\u{a0}Bio.",
    "123\u{a0}Bio.",
    "1234\u{a0}Bio.",
    "12’340\u{a0}Bio.",
  ]
}

test "es_es agrees with ICU" {
  expect samples(es_es) == [
    "-1.234.567,892",
    "+1234",
    "-26\u{a0}%",
    "123.456,50\u{a0}XTS",
    "-5,00\u{a0}XTS",
    "-5,00\u{a0}XTS",
    "3-5",
    "~5",
  ]
  expect short_samples(es_es) == [
    "1,2\u{a0}mil",
    "12\u{a0}mil",
    "123\u{a0}mil",
    "1,2\u{a0}M",
    "12\u{a0}M",
    "123\u{a0}M",
    "1234\u{a0}M",
    "12\u{a0}mil\u{a0}M",
    "123\u{a0}mil\u{a0}M",
    "1,2\u{a0}B",
    "12\u{a0}B",
    "123\u{a0}B",
    "1234\u{a0}B",
    "12.340\u{a0}B",
  ]
}

test "fr_fr agrees with ICU" {
  expect samples(fr_fr) == [
    "-1\u{202f}234\u{202f}567,892",
    "+1\u{202f}234",
    "-26\u{a0}%",
    "123\u{202f}456,50\u{a0}XTS",
    "-5,00\u{a0}XTS",
    "(5,00\u{a0}XTS)",
    "3–5",
    "≃5",
  ]
  expect short_samples(fr_fr) == [
    "1,2\u{a0}k",
    "12\u{a0}k",
    "123\u{a0}k",
    "1,2\u{a0}M",
    "12\u{a0}M",
    "123\u{a0}M",
    "1,2\u{a0}Md",
    "12\u{a0}Md",
    "123\u{a0}Md",
    "1,2\u{a0}Bn",
    "12\u{a0}Bn",
    "123\u{a0}Bn",
    "1234\u{a0}Bn",
    "12\u{202f}340\u{a0}Bn",
  ]
}

test "nl_nl agrees with ICU" {
  expect samples(nl_nl) == [
    "-1.234.567,892",
    "+1.234",
    "-26%",
    "XTS\u{a0}123.456,50",
    "XTS\u{a0}-5,00",
    "(XTS\u{a0}5,00)",
    "3-5",
    "~5",
  ]
  expect short_samples(nl_nl) == [
    "1,2K",
    "12K",
    "123K",
    "1,2\u{a0}mln.",
    "12\u{a0}mln.",
    "123\u{a0}mln.",
    "1,2\u{a0}mld.",
    "12\u{a0}mld.",
    "123\u{a0}mld.",
    "1,2\u{a0}bln.",
    "12\u{a0}bln.",
    "123\u{a0}bln.",
    "1234\u{a0}bln.",
    "12.340\u{a0}bln.",
  ]
}

test "tr_tr agrees with ICU" {
  expect samples(tr_tr) == [
    "-1.234.567,892",
    "+1.234",
    "-%26",
    "XTS\u{a0}123.456,50",
    "-XTS\u{a0}5,00",
    "(XTS\u{a0}5,00)",
    "3–5",
    "~5",
  ]
  expect short_samples(tr_tr) == [
    "1,2\u{a0}B",
    "12\u{a0}B",
    "123\u{a0}B",
    "1,2\u{a0}Mn",
    "12\u{a0}Mn",
    "123\u{a0}Mn",
    "1,2\u{a0}Mr",
    "12\u{a0}Mr",
    "123\u{a0}Mr",
    "1,2\u{a0}Tn",
    "12\u{a0}Tn",
    "123\u{a0}Tn",
    "1234\u{a0}Tn",
    "12.340\u{a0}Tn",
  ]
}

test "ja_jp agrees with ICU" {
  expect samples(ja_jp) == [
    "-1,234,567.892",
    "+1,234",
    "-26%",
    "XTS\u{a0}123,456.50",
    "-XTS\u{a0}5.00",
    "(XTS\u{a0}5.00)",
    "3～5",
    "約5",
  ]
  expect short_samples(ja_jp) == [
    "1234", "1.2万", "12万", "123万", "1234万", "1.2億", "12億", "123億", "1234億", "1.2兆", "12兆",
    "123兆", "1234兆", "1.2京",
  ]
}

test "fa_ir agrees with ICU" {
  expect samples(fa_ir) == [
    "\u{200e}−۱٬۲۳۴٬۵۶۷٫۸۹۲",
    "\u{200e}+۱٬۲۳۴",
    "\u{200e}−۲۶٪",
    "\u{200e}XTS\u{a0}۱۲۳٬۴۵۶٫۵۰",
    "\u{200e}−\u{200e}XTS\u{a0}۵٫۰۰",
    "\u{200e}(XTS\u{a0}۵٫۰۰)",
    "۳–۵",
    "~۵",
  ]
  expect short_samples(fa_ir) == [
    "۱٫۲\u{a0}هزار",
    "۱۲\u{a0}هزار",
    "۱۲۳\u{a0}هزار",
    "۱٫۲\u{a0}میلیون",
    "۱۲\u{a0}میلیون",
    "۱۲۳\u{a0}میلیون",
    "۱٫۲\u{a0}میلیارد",
    "۱۲\u{a0}میلیارد",
    "۱۲۳\u{a0}میلیارد",
    "۱٫۲\u{a0}تریلیون",
    "۱۲\u{a0}تریلیون",
    "۱۲۳\u{a0}تریلیون",
    "۱۲۳۴\u{a0}تریلیون",
    "۱۲٬۳۴۰\u{a0}تریلیون",
  ]
}

fn long_samples(description: Description) -> List<Text> {
  locale = Locale(description)
  ["2e3", "1e6", "1.5e6", "12e6", "1e9", "2e9", "1e12", "2e12"].map(value => {
    locale.format(Number.parse(value), Options { is_compact: true, is_long: true }).text
  })
}

test "the long forms agree with ICU" {
  expect long_samples(en_us) == [
    "2 thousand", "1 million", "1.5 million", "12 million", "1 billion", "2 billion", "1 trillion",
    "2 trillion",
  ]
  expect long_samples(en_in) == [
    "2 thousand", "1 million", "1.5 million", "12 million", "1 billion", "2 billion", "1 trillion",
    "2 trillion",
  ]
  expect long_samples(de_de) == [
    "2 Tausend", "1 Million", "1,5 Millionen", "12 Millionen", "1 Milliarde", "2 Milliarden",
    "1 Billion", "2 Billionen",
  ]
  expect long_samples(de_ch) == [
    "2 Tausend", "1 Million", "1.5 Millionen", "12 Millionen", "1 Milliarde", "2 Milliarden",
    "1 Billion", "2 Billionen",
  ]
  expect long_samples(es_es) == [
    "2 mil", "1 millón", "1,5 millones", "12 millones", "1 mil millones", "2 mil millones",
    "1 billón", "2 billones",
  ]
  expect long_samples(fr_fr) == [
    "2 mille", "1 million", "1,5 million", "12 millions", "1 milliard", "2 milliards", "1 billion",
    "2 billions",
  ]
  expect long_samples(nl_nl) == [
    "2 duizend", "1 miljoen", "1,5 miljoen", "12 miljoen", "1 miljard", "2 miljard", "1 biljoen",
    "2 biljoen",
  ]
  expect long_samples(tr_tr) == [
    "2 bin", "1 milyon", "1,5 milyon", "12 milyon", "1 milyar", "2 milyar", "1 trilyon",
    "2 trilyon",
  ]
  expect long_samples(ja_jp) == ["2000", "100万", "150万", "1200万", "10億", "20億", "1兆", "2兆"]
  expect long_samples(fa_ir) == [
    "۲ هزار", "۱ میلیون", "۱٫۵ میلیون", "۱۲ میلیون", "۱ میلیارد", "۲ میلیارد", "۱ هزارمیلیارد",
    "۲ هزارمیلیارد",
  ]
}

// The categories of 0, 0.5, 1, 1.0, 1.5, 2, 1,000,000 and a compact 1.5 million.
fn categories(description: Description) -> Text {
  locale = Locale(description)
  numbers = [
    ("0", Options {}),
    ("0.5", Options {}),
    ("1", Options {}),
    ("1", Options { precision: :places(1, 1) }),
    ("1.5", Options {}),
    ("2", Options {}),
    ("1e6", Options {}),
    ("1.5e6", Options { is_compact: true, is_long: true }),
  ]

  numbers
    .map(((value, options)) => locale.plural_category(Number.parse(value), options).name)
    .join(" ")
}

test categories {
  en_us => "other other one other other other other other"
  en_in => "other other one other other other other other"
  de_de => "other other one other other other other other"
  de_ch => "other other one other other other other other"
  es_es => "other other one one other other many many"
  fr_fr => "one one one one one other many many"
  nl_nl => "other other one other other other other other"
  tr_tr => "other other one one other other other other"
  ja_jp => "other other other other other other other other"
  fa_ir => "one one one one other other other other"
}
