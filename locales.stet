// Descriptions of a few locales, to use or to start from. The values are from Unicode's CLDR 42.
// U+00A0 and U+202F are spaces at which a line isn't broken.

pub module

import ./numberformat { Description, PluralRules, ShortForm }

// English, in the United States.
pub const en_us: Description = Description {
  accounting_pattern: "¤#,##0.00;(¤#,##0.00)",
  short_forms: [
    ShortForm { magnitude: 3, pattern: "0K" },
    ShortForm { magnitude: 6, pattern: "0M" },
    ShortForm { magnitude: 9, pattern: "0B" },
    ShortForm { magnitude: 12, pattern: "0T" },
  ],
  long_forms: [
    ShortForm { magnitude: 3, pattern: "0 thousand" },
    ShortForm { magnitude: 6, pattern: "0 million" },
    ShortForm { magnitude: 9, pattern: "0 billion" },
    ShortForm { magnitude: 12, pattern: "0 trillion" },
  ],
  plural_rules: PluralRules { one: "i = 1 and v = 0" },
}

// English in India, which groups by twos after the first three digits. Its long forms count
// in millions, as CLDR's do, though its short ones count in lakhs and crores.
pub const en_in: Description = Description {
  plain_pattern: "#,##,##0.###",
  percent_pattern: "#,##,##0%",
  currency_pattern: "¤#,##,##0.00",
  accounting_pattern: "¤#,##0.00;(¤#,##0.00)",
  short_forms: [
    ShortForm { magnitude: 3, pattern: "0T" },
    ShortForm { magnitude: 5, pattern: "0L" },
    ShortForm { magnitude: 7, pattern: "0Cr" },
    ShortForm { magnitude: 10, pattern: "0TCr" },
    ShortForm { magnitude: 12, pattern: "0LCr" },
  ],
  long_forms: en_us.long_forms,
  plural_rules: en_us.plural_rules,
}

// German, in Germany. It writes thousands in full.
pub const de_de: Description = Description {
  decimal: ",",
  group: ".",
  approximately: "≈",
  percent_pattern: "#,##0\u{a0}%",
  currency_pattern: "#,##0.00\u{a0}¤",
  short_forms: [
    ShortForm { magnitude: 6, pattern: "0\u{a0}Mio'.'" },
    ShortForm { magnitude: 9, pattern: "0\u{a0}Mrd'.'" },
    ShortForm { magnitude: 12, pattern: "0\u{a0}Bio'.'" },
  ],
  long_forms: [
    ShortForm { magnitude: 3, pattern: "0 Tausend" },
    ShortForm { magnitude: 6, pattern: "0 Millionen", one: "0 Million" },
    ShortForm { magnitude: 9, pattern: "0 Milliarden", one: "0 Milliarde" },
    ShortForm { magnitude: 12, pattern: "0 Billionen", one: "0 Billion" },
  ],
  plural_rules: PluralRules { one: "i = 1 and v = 0" },
}

// German, in Switzerland.
pub const de_ch: Description = Description {
  group: "’",
  approximately: "≈",
  currency_pattern: "¤\u{a0}#,##0.00;¤-#,##0.00",
  accounting_pattern: "#,##0.00\u{a0}¤",
  short_forms: [
    ShortForm { magnitude: 6, pattern: "0\u{a0}Mio'.'" },
    ShortForm { magnitude: 9, pattern: "0\u{a0}Mrd'.'" },
    ShortForm { magnitude: 12, pattern: "0\u{a0}Bio'.'" },
  ],
  long_forms: de_de.long_forms,
  plural_rules: de_de.plural_rules,
}

// Spanish, in Spain. It writes 10^9 as 1000 M, and starts "mil M" at 10^10.
pub const es_es: Description = Description {
  decimal: ",",
  group: ".",
  range_separator: "-",
  percent_pattern: "#,##0\u{a0}%",
  currency_pattern: "#,##0.00\u{a0}¤",
  min_grouping_digits: 2,
  short_forms: [
    ShortForm { magnitude: 3, pattern: "0\u{a0}mil" },
    ShortForm { magnitude: 6, pattern: "0\u{a0}M" },
    ShortForm { magnitude: 10, pattern: "00\u{a0}mil\u{a0}M" },
    ShortForm { magnitude: 12, pattern: "0\u{a0}B" },
  ],
  long_forms: [
    ShortForm { magnitude: 3, pattern: "0 mil" },
    ShortForm { magnitude: 6, pattern: "0 millones", one: "0 millón" },
    ShortForm { magnitude: 9, pattern: "0 mil millones" },
    ShortForm { magnitude: 12, pattern: "0 billones", one: "0 billón" },
  ],
  plural_rules: PluralRules {
    one: "n = 1",
    many: "e = 0 and i != 0 and i % 1000000 = 0 and v = 0 or e != 0..5",
  },
}

// French, in France. CLDR also has "mille" with no digits and "0 millier", which are left out.
pub const fr_fr: Description = Description {
  decimal: ",",
  group: "\u{202f}",
  approximately: "≃",
  percent_pattern: "#,##0\u{a0}%",
  currency_pattern: "#,##0.00\u{a0}¤",
  accounting_pattern: "#,##0.00\u{a0}¤;(#,##0.00\u{a0}¤)",
  short_forms: [
    ShortForm { magnitude: 3, pattern: "0\u{a0}k" },
    ShortForm { magnitude: 6, pattern: "0\u{a0}M" },
    ShortForm { magnitude: 9, pattern: "0\u{a0}Md" },
    ShortForm { magnitude: 12, pattern: "0\u{a0}Bn" },
  ],
  long_forms: [
    ShortForm { magnitude: 3, pattern: "0 mille" },
    ShortForm { magnitude: 6, pattern: "0 millions", one: "0 million" },
    ShortForm { magnitude: 9, pattern: "0 milliards", one: "0 milliard" },
    ShortForm { magnitude: 12, pattern: "0 billions", one: "0 billion" },
  ],
  plural_rules: PluralRules {
    one: "i = 0,1",
    many: "e = 0 and i != 0 and i % 1000000 = 0 and v = 0 or e != 0..5",
  },
}

// Dutch, in the Netherlands.
pub const nl_nl: Description = Description {
  decimal: ",",
  group: ".",
  range_separator: "-",
  currency_pattern: "¤\u{a0}#,##0.00;¤\u{a0}-#,##0.00",
  accounting_pattern: "¤\u{a0}#,##0.00;(¤\u{a0}#,##0.00)",
  short_forms: [
    ShortForm { magnitude: 3, pattern: "0K" },
    ShortForm { magnitude: 6, pattern: "0\u{a0}mln'.'" },
    ShortForm { magnitude: 9, pattern: "0\u{a0}mld'.'" },
    ShortForm { magnitude: 12, pattern: "0\u{a0}bln'.'" },
  ],
  long_forms: [
    ShortForm { magnitude: 3, pattern: "0 duizend" },
    ShortForm { magnitude: 6, pattern: "0 miljoen" },
    ShortForm { magnitude: 9, pattern: "0 miljard" },
    ShortForm { magnitude: 12, pattern: "0 biljoen" },
  ],
  plural_rules: PluralRules { one: "i = 1 and v = 0" },
}

// Turkish, in Türkiye.
pub const tr_tr: Description = Description {
  decimal: ",",
  group: ".",
  percent_pattern: "%#,##0",
  accounting_pattern: "¤#,##0.00;(¤#,##0.00)",
  short_forms: [
    ShortForm { magnitude: 3, pattern: "0\u{a0}B" },
    ShortForm { magnitude: 6, pattern: "0\u{a0}Mn" },
    ShortForm { magnitude: 9, pattern: "0\u{a0}Mr" },
    ShortForm { magnitude: 12, pattern: "0\u{a0}Tn" },
  ],
  long_forms: [
    ShortForm { magnitude: 3, pattern: "0 bin" },
    ShortForm { magnitude: 6, pattern: "0 milyon" },
    ShortForm { magnitude: 9, pattern: "0 milyar" },
    ShortForm { magnitude: 12, pattern: "0 trilyon" },
  ],
  plural_rules: PluralRules { one: "n = 1" },
}

// Japanese, whose short forms go by ten thousands. CLDR's long forms are the same ones, and it has
// no plural rules.
pub const ja_jp: Description = Description {
  range_separator: "～",
  approximately: "約",
  accounting_pattern: "¤#,##0.00;(¤#,##0.00)",
  short_forms: [
    ShortForm { magnitude: 4, pattern: "0万" },
    ShortForm { magnitude: 8, pattern: "0億" },
    ShortForm { magnitude: 12, pattern: "0兆" },
    ShortForm { magnitude: 16, pattern: "0京" },
  ],
}

// Persian in Iran, which has its own digits. U+200E is the left-to-right mark.
pub const fa_ir: Description = Description {
  digits: "۰۱۲۳۴۵۶۷۸۹",
  decimal: "٫",
  group: "٬",
  minus: "\u{200e}−",
  plus: "\u{200e}+",
  percent: "٪",
  currency_pattern: "\u{200e}¤#,##0.00",
  accounting_pattern: "\u{200e}¤\u{a0}#,##0.00;\u{200e}(¤\u{a0}#,##0.00)",
  short_forms: [
    ShortForm { magnitude: 3, pattern: "0\u{a0}هزار" },
    ShortForm { magnitude: 6, pattern: "0\u{a0}میلیون" },
    ShortForm { magnitude: 9, pattern: "0\u{a0}میلیارد" },
    ShortForm { magnitude: 12, pattern: "0\u{a0}تریلیون" },
  ],
  long_forms: [
    ShortForm { magnitude: 3, pattern: "0 هزار" },
    ShortForm { magnitude: 6, pattern: "0 میلیون" },
    ShortForm { magnitude: 9, pattern: "0 میلیارد" },
    ShortForm { magnitude: 12, pattern: "0 هزارمیلیارد" },
  ],
  plural_rules: PluralRules { one: "i = 0 or n = 1" },
}
