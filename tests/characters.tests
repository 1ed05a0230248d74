// Tries Unicode's characters in the places of a description where a reader has to recognize them.

import numberformat { Description, Locale, ShortForm }
import unicode

fn chars_in(category: Str) -> List<Char> {
  bounds = unicode.category_ranges(category) else panic("that isn't a category")
  var chars = List<Char>()
  for range in bounds.chunks(2) {
    for code in range[0]..=range[1] { chars.push(Char.of(u32(code)) else panic("a surrogate")) }
  }

  chars
}

fn is_accepted(description: Description) -> Bool {
  _ = Locale(description) catch _ { return false }
  true
}

test "no control, format character or space can carry a meaning alone" {
  for char in ["Cc", "Cf", "Z"].flat_map(chars_in) {
    mark = "{char}"
    descriptions = [
      Description { digits: "{mark}123456789" },
      Description { decimal: mark },
      Description { currency_decimal: mark },
      Description { minus: mark },
      Description { percent: mark },
      Description { range_separator: mark },
      Description { approximately: mark },
      Description { plain_pattern: "0;0{mark}" },
      Description { short_forms: [thousands("0K"), millions("0K{mark}")] },
    ]

    expect descriptions.filter(is_accepted) == []
  }
}

fn thousands(pattern: Str) -> ShortForm { ShortForm { magnitude: 3, pattern } }

fn millions(pattern: Str) -> ShortForm { ShortForm { magnitude: 6, pattern } }
