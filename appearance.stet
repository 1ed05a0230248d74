// What a reader makes of a character or a text, whatever it's labeled as.

import unicode

// Returns what there is to see in a text, so that two texts which look alike come out equal. Spaces
// and invisible characters are dropped, every dash becomes "-", and variants such as fullwidth
// forms become plain ones.
pub fn look_of(text: Str) -> Text {
  plain: Text = if text.is_ascii() { text } else { unicode.nfkc(text) }
  var look = ""
  for char in plain.chars {
    if is_visible(char) {
      look.push_char(if is_dash(char) { '-' } else { char })
    }
  }

  look
}

// U+2800 is the Braille pattern with no dots.
pub fn is_visible(char: Char) -> Bool {
  not char.is_space()
    and not unicode.is_default_ignorable(char)
    and unicode.category(char) is not :control | :format
    and char != '\u{2800}'
}

// Whether it keeps its neighbors apart, as a space does and a direction mark doesn't.
pub fn is_gap(char: Char) -> Bool {
  char.is_space() or (not is_visible(char) and unicode.char_width(char) > 0)
}

// Whether it's a space that's labeled apart from the word beside it. A tab isn't one.
pub fn is_space(char: Char) -> Bool { unicode.category(char) is :space_separator }

// Whether this character of a currency's symbol has to be kept apart from the digits. It's CLDR's
// rule, which gives $5 but CHF 5, and keeps "Rs." from looking like the start of a fraction.
pub fn needs_gap(edge: Char?) -> Bool {
  edge is some(char) and unicode.category(char).label[0] is not 'S' | 'Z'
}

// Whether it could be taken for a minus. Unicode counts wavy lines as dashes, but readers don't.
fn is_dash(char: Char) -> Bool {
  char is '−' | '˗' | '➖'
    or (unicode.category(char) is :dash_punctuation and char is not '〜' | '〰')
}

// These two find signs for different jobs. A currency's symbol is checked once, so it can go by its
// whole look. Only its ends can touch the digits or lead the amount, so "a-b" has no sign.
pub fn has_sign_at_end(look: Str) -> Bool {
  look.starts_with("-") or look.starts_with("+") or look.ends_with("-") or look.ends_with("+")
}

// A plus anywhere in a pattern keeps a range's ends from sharing its text. That's asked for each
// range, so this lists the characters whose look is "+", and doesn't build a look to find out.
pub fn looks_like_plus(char: Char) -> Bool { char is '+' | '⁺' | '₊' | '\u{fb29}' | '﹢' | '＋' }

// A reader takes any script's digits as part of a number, and not only the locale's own.
pub fn reads_as_digit(char: Char, locale_digits: [Char]) -> Bool {
  locale_digits.has(char) or unicode.is_digit(char)
}

// Returns what a character looks like, if it could serve as a digit. Among digits, a reader would
// take punctuation, an accent or an operator for a separator or a sign, and ⑩ for two digits.
pub fn look_as_digit(char: Char) -> Char? {
  [look] = look_of("{char}").char_list() else return none
  if unicode.category(look).label[0] is 'P' | 'M' { return none }
  if unicode.category(look) is :math_symbol | :currency_symbol | :modifier_symbol { return none }
  look
}

// Each has the everyday and financial ways to write its position's value.
const chinese_digits: List<Text> = [
  "〇零", "一壹壱弌", "二贰貳貮弐弍两兩", "三叁叄參参弎", "四肆", "五伍", "六陆陸", "七柒", "八捌",
  "九玖",
]

const chinese_above_nine = "十拾廿卅百佰千仟万萬亿億兆"

// A numeral can only stand for its own value, and for none if that isn't known. Any other character
// has no value to contradict.
pub fn can_stand_for(char: Char, value: Int) -> Bool {
  look = look_as_digit(char) else return false
  known = unicode.digit_value(look) else chinese_digits.find_where(ways => ways.chars.has(look))
  if known is some(own) { return own == value }

  // The numeral Ⅴ looks like a letter, so the category is that of the character itself.
  unicode.category(char).label[0] != 'N' and not chinese_above_nine.chars.has(look)
}

// A description lays out the whole number, so it may space it with a tab and arrange its direction.
// It just can't have U+202E, which writes 1234 as 4321.
pub fn disturbs_digits_in_description(char: Char) -> Bool {
  char == '\u{202e}' or (char != '\t' and is_control_or_line_break(char))
}

// A currency's symbol is held to more, since it's put into any locale's layout and mustn't reach
// past its own place there. A tab would move the digits, and an embedding, an override or an
// isolate could reorder them, or pair up with the marks around a right-to-left symbol. Marks such
// as U+200F open and close nothing, and real symbols have them, so they're allowed.
pub fn disturbs_digits_in_symbol(char: Char) -> Bool {
  is_control_or_line_break(char) or char is '\u{202a}'..='\u{202e}' | '\u{2066}'..='\u{2069}'
}

// One of these can erase digits or break their line.
fn is_control_or_line_break(char: Char) -> Bool {
  unicode.category(char) is :control | :line_separator | :paragraph_separator
}

// Between two runs of digits, one of these can make them swap places on the screen.
pub fn is_direction_mark(char: Char) -> Bool {
  char is '\u{61c}' | '\u{200e}' | '\u{200f}' | '\u{202a}'..='\u{202e}' | '\u{2066}'..='\u{2069}'
}

// Whether it's the right-to-left mark, or in a block that Unicode keeps for right-to-left scripts.
pub fn is_right_to_left(char: Char) -> Bool {
  char is '\u{200f}' | '\u{590}'..='\u{8ff}' | '\u{fb1d}'..='\u{fdff}' | '\u{fe70}'..='\u{fefc}'
    | '\u{10800}'..='\u{10fff}' | '\u{1e800}'..='\u{1efff}'
}
