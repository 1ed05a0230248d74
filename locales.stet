// Descriptions of a few locales, to use or to start from. The values are from Unicode's CLDR 42.
// U+00A0 and U+202F are spaces at which a line isn't broken.

pub module

import ./numberformat { Description, ShortForm }

// English, in the United States.
pub const en_us: Description = Description {
  accounting_pattern: "¤#,##0.00;(¤#,##0.00)",
  short_forms: [
    ShortForm { magnitude: 3, pattern: "0K" },
    ShortForm { magnitude: 6, pattern: "0M" },
    ShortForm { magnitude: 9, pattern: "0B" },
    ShortForm { magnitude: 12, pattern: "0T" },
  ],
}

// English in India, which groups by twos after the first three digits.
pub const en_in: Description = Description {
  plain_pattern: "#,##,##0.###",
  percent_pattern: "#,##,##0%",
  currency_pattern: "¤#,##,##0.00",
  accounting_pattern: "¤#,##0.00;(¤#,##0.00)",
  short_forms: [
    ShortForm { magnitude: 3, pattern: "0T" },
    ShortForm { magnitude: 5, pattern: "0L" },
    ShortForm { magnitude: 7, pattern: "0Cr" },
    ShortForm { magnitude: 10, pattern: "0TCr" },
    ShortForm { magnitude: 12, pattern: "0LCr" },
  ],
}

// German, in Germany. It writes thousands in full.
pub const de_de: Description = Description {
  decimal: ",",
  group: ".",
  approximately: "≈",
  percent_pattern: "#,##0\u{a0}%",
  currency_pattern: "#,##0.00\u{a0}¤",
  short_forms: [
    ShortForm { magnitude: 6, pattern: "0\u{a0}Mio'.'" },
    ShortForm { magnitude: 9, pattern: "0\u{a0}Mrd'.'" },
    ShortForm { magnitude: 12, pattern: "0\u{a0}Bio'.'" },
  ],
}

// German, in Switzerland.
pub const de_ch: Description = Description {
  group: "’",
  approximately: "≈",
  currency_pattern: "¤\u{a0}#,##0.00;¤-#,##0.00",
  accounting_pattern: "#,##0.00\u{a0}¤",
  short_forms: [
    ShortForm { magnitude: 6, pattern: "0\u{a0}Mio'.'" },
    ShortForm { magnitude: 9, pattern: "0\u{a0}Mrd'.'" },
    ShortForm { magnitude: 12, pattern: "0\u{a0}Bio'.'" },
  ],
}

// Spanish, in Spain. It writes 10^9 as 1000 M, and starts "mil M" at 10^10.
pub const es_es: Description = Description {
  decimal: ",",
  group: ".",
  range_separator: "-",
  percent_pattern: "#,##0\u{a0}%",
  currency_pattern: "#,##0.00\u{a0}¤",
  min_grouping_digits: 2,
  short_forms: [
    ShortForm { magnitude: 3, pattern: "0\u{a0}mil" },
    ShortForm { magnitude: 6, pattern: "0\u{a0}M" },
    ShortForm { magnitude: 10, pattern: "00\u{a0}mil\u{a0}M" },
    ShortForm { magnitude: 12, pattern: "0\u{a0}B" },
  ],
}

// French, in France.
pub const fr_fr: Description = Description {
  decimal: ",",
  group: "\u{202f}",
  approximately: "≃",
  percent_pattern: "#,##0\u{a0}%",
  currency_pattern: "#,##0.00\u{a0}¤",
  accounting_pattern: "#,##0.00\u{a0}¤;(#,##0.00\u{a0}¤)",
  short_forms: [
    ShortForm { magnitude: 3, pattern: "0\u{a0}k" },
    ShortForm { magnitude: 6, pattern: "0\u{a0}M" },
    ShortForm { magnitude: 9, pattern: "0\u{a0}Md" },
    ShortForm { magnitude: 12, pattern: "0\u{a0}Bn" },
  ],
}

// Dutch, in the Netherlands.
pub const nl_nl: Description = Description {
  decimal: ",",
  group: ".",
  range_separator: "-",
  currency_pattern: "¤\u{a0}#,##0.00;¤\u{a0}-#,##0.00",
  accounting_pattern: "¤\u{a0}#,##0.00;(¤\u{a0}#,##0.00)",
  short_forms: [
    ShortForm { magnitude: 3, pattern: "0K" },
    ShortForm { magnitude: 6, pattern: "0\u{a0}mln'.'" },
    ShortForm { magnitude: 9, pattern: "0\u{a0}mld'.'" },
    ShortForm { magnitude: 12, pattern: "0\u{a0}bln'.'" },
  ],
}

// Turkish, in Türkiye.
pub const tr_tr: Description = Description {
  decimal: ",",
  group: ".",
  percent_pattern: "%#,##0",
  accounting_pattern: "¤#,##0.00;(¤#,##0.00)",
  short_forms: [
    ShortForm { magnitude: 3, pattern: "0\u{a0}B" },
    ShortForm { magnitude: 6, pattern: "0\u{a0}Mn" },
    ShortForm { magnitude: 9, pattern: "0\u{a0}Mr" },
    ShortForm { magnitude: 12, pattern: "0\u{a0}Tn" },
  ],
}

// Japanese, whose short forms go by ten thousands.
pub const ja_jp: Description = Description {
  range_separator: "～",
  approximately: "約",
  accounting_pattern: "¤#,##0.00;(¤#,##0.00)",
  short_forms: [
    ShortForm { magnitude: 4, pattern: "0万" },
    ShortForm { magnitude: 8, pattern: "0億" },
    ShortForm { magnitude: 12, pattern: "0兆" },
    ShortForm { magnitude: 16, pattern: "0京" },
  ],
}

// Persian in Iran, which has its own digits. U+200E is the left-to-right mark.
pub const fa_ir: Description = Description {
  digits: "۰۱۲۳۴۵۶۷۸۹",
  decimal: "٫",
  group: "٬",
  minus: "\u{200e}−",
  plus: "\u{200e}+",
  percent: "٪",
  currency_pattern: "\u{200e}¤#,##0.00",
  accounting_pattern: "\u{200e}¤\u{a0}#,##0.00;\u{200e}(¤\u{a0}#,##0.00)",
  short_forms: [
    ShortForm { magnitude: 3, pattern: "0\u{a0}هزار" },
    ShortForm { magnitude: 6, pattern: "0\u{a0}میلیون" },
    ShortForm { magnitude: 9, pattern: "0\u{a0}میلیارد" },
    ShortForm { magnitude: 12, pattern: "0\u{a0}تریلیون" },
  ],
}
