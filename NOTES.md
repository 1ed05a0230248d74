# Notes

## Open questions
- Do 十, 百, 千, 万 and the like count as Chinese digits? They're letters to Unicode, and other letters may be any digit. But "十一二三四五六七八九" would write 0 as ten, against rule 4, so they're refused.
- Should a debt be compared with the credits of other styles? Each style is judged alone, so the currency pattern `¤0 dr;¤0 cr` is accepted beside the accounting pattern `¤0;¤0 dr`, though "$5 dr" is then a credit in one and a debt in the other.

## Rules that must always hold
1. The number that I see is my exact value, rounded once, in the way that I asked for.
2. I never see 1000K where my locale has 1M, or 1000 thousand where it has 1 million. The row is the one for the rounded value, in either table.
3. The labeled parts join to exactly the string.
4. A locale changes how my number looks, and never which number it is. No digit is lost, added or moved.
5. A debt never looks like a credit, unless I asked to hide the sign.
6. A locale description or a number that can't be read is refused with a reason, and never guessed at.
7. My currency's symbol never changes the order in which digits, signs and a range's ends are displayed, apart from the limits on right-to-left text that README.md gives.
8. A symbol that README.md's list rules out is refused with a reason, and never written.
9. A word, and the category that I'm given for a noun, always agree with the digits that I see, however they were rounded.
10. Unless I give a precision, a compact amount never shows a fraction of its currency's smallest unit.

## Other rules
- A value that rounds to zero has no minus, so -0.001 dollars is $0.00, and never ($0.00).
- Ties go to the even digit by default.
- A number's exponent has a limit, which the caller can raise. A description's size, the places and the padding have none.
- A value's trailing zeros aren't kept: 1.50 is 1.5, and the precision decides how many places are shown.
- There's always a digit before the decimal separator.
- The table decides where a short form starts. Spanish has 1000 M, since its next row starts at 10^10, and English goes on to 1000T, since T is its last.
- What these notes say of a short form goes for a long one too, and for each of a row's wordings.
- A number's plural category is the first of `zero`, `one`, `two`, `few` and `many` whose rule holds, and otherwise `other`. A description has no rules unless it gives them.
- A rule judges the digits that are shown, without their sign. A range in a rule holds only whole numbers, so `n = 3..10` holds for 3.0 and not for 3.5, and `!=` holds exactly when `=` doesn't.
- A word goes by the digits beside it, with `e` and `c` as 0, and each end of a range has its own. A row's `pattern` serves each category that it has no other pattern for.
- For a noun, a compact number counts in full, and `e` and `c` are the power of ten that its word stands for. Places that are left after the point has moved still count, so 1.2340K is judged as 1234.0.
- A compact number that asks for long forms uses that table alone, even where only the short one has a row. It uses the short forms if there are no long ones.
- A plural rule is refused if it's empty or can't be read, or has `% 0`, a backward range or a number of more than nine digits, counting any zeros in front. Spaces between its words, numbers and signs are optional, except between two words.
- A row is refused if it has a pattern for a category that has no rule, if its patterns differ in their count of zeros, or if only some of them have a word.
- French thousands are always "0 mille", where CLDR has "mille" and "0 millier" too.
- Four digits of a compact number aren't grouped, so it's 1000T but 10,000T. That goes for an amount that keeps its currency's places too.
- A compact amount is the short form inside the currency pattern.
- With no precision, a compact amount under 1000, of either sign, has the digits that it would have if it weren't compact, and no word. Each end of a range goes by its own amount. The exception is an amount whose table has a word for it once it's rounded to its currency's places, which gets that word and isn't padded with zeros after the point.
- Whether an amount is under 1000 is judged before it's rounded. So in de_de's short forms, 999.995 is 1000,00 €, though 1000 is 1000 €.
- A currency's symbol gets a no-break space where a letter or a punctuation mark would touch the number, as in CHF 5.00.
- A symbol is right-to-left if it has U+200F, or any character in U+0590–08FF, U+FB1D–FDFF, U+FE70–FEFC, U+10800–10FFF or U+1E800–1EFFF. The marks around it decide nothing else: the no-break space, and whether a range shares its symbol, go by the symbol without them.
- The direction marks are U+061C, U+200E, U+200F, U+202A–202E and U+2066–2069. One in either half of the pattern in use leaves the symbol unmarked for every sign. One in the locale's minus or plus doesn't count.
- A plus sign goes where the pattern's minus does, or first if it has none. A positive pattern that already has a plus gets no other.
- A range's ends are rounded separately, and written in the order given, even if the first is larger.
- If a range's ends round to the same number, it's written once. The locale's `approximately` mark comes before it, unless the ends were exactly equal. If only one of them has its currency's places, they're left off, as in ≈1000 €. Ends that differ only in a hidden sign are both written, as in 5–5.
- Each end of a range keeps its own sign and short form. Each is written as it would be alone if either has a sign, if the pattern writes a plus, if only one has a word, or if their words stand for different powers of ten. A plus in quotes counts, and so do variants such as ＋. Otherwise the symbol and its spaces are written once, unless they're a single character: 3–5 € but $3 – $5. The separator gets spaces if either end has its own sign, symbol or short form, unless it already has one on either side.
- Texts in a description are compared by how they look. Spaces, control and format characters, and other invisible ones don't count, all straight dashes are alike, and so are variants such as fullwidth forms.
- A symbol's ends and its parentheses are judged by look too, so fullwidth parentheses count and wavy dashes don't. ➖ counts as a minus, but ➕ isn't a plus, and is accepted. Its controls, of which a tab is one, and its categories go by the characters as they were given.
- A locale needs ten digits that look different. Each is a letter, a numeral or a picture, and not punctuation, an accent or an operator. A numeral has to stand for its own value, and is refused if that isn't known. A variant of a Chinese digit, such as the radical ⼆, counts as that digit, and so do the Japanese forms such as 弐, and 两.
- A description is refused if a mark is empty, a mark other than a sign or a group separator is invisible, two of its decimal, group and range separators or its plus and minus look the same, or a pattern lacks its symbol or has the wrong one.
- A description is also refused if it could change the digits that a reader sees. That's when a mark, a pattern's text or a short form has a digit of any script, a right-to-left override, a line break or a control character other than a tab, or when a decimal or group separator has a direction mark.
- Numerals such as ² and ½ may stand beside the number, for the sake of "5 m²". So the patterns `0²` and `0½` are accepted too.
- Nothing that's written around a positive number may look like a minus. That's a dash or the locale's own minus at either end of the text before or after the digits (but "5.–" and "5,-" are allowed), or a parenthesis that opens before them and isn't closed there.
- A negative pattern needs such a dash or parenthesis, or else a mark of its own. That's a character that isn't a plus, a point, a comma or a dash, and isn't in that style's positive patterns or the mark for approximately. Moving the currency's symbol isn't enough.
- With only such a mark, no debt may look like a credit in the same style, with any wording of either table or none on each. That counts an approximate number, and a range's end that has only one side of the pattern's text. Pluses, points, commas, dashes and the currency's symbol don't tell them apart.
- If all of that mark's characters are in the tables' words, a range's separator can't blend in on both sides. It does if a word or the pattern has text after the digits that contains it or ends with one of its characters, and also text before the digits that contains it or starts with one.
- A decimal separator can't come just before the digits, unless it touches a letter, as in "ca.5". The mark for approximately can't look like a short form that comes before the digits.
- A range's separator is held to the rules for text before a positive number. A single dash, "->" or an ellipsis is allowed too, if it has a space on both sides or on neither.
- A table of short forms may be in any order. It's refused if a magnitude is repeated, a wording is invisible, or wordings that look the same stand for two powers of ten, even in different categories or tables. A row with no wording, such as "0", writes numbers in full.
- A misleading table is refused even if it's CLDR's. In CLDR 42, the short forms of bn and hi_Latn each have two rows that differ only by a space and stand for different powers. Correct or drop the later row to use them. Among its long forms, Italian's "mille" needs a 0, and the hyphens in yrl's need quotes.
- A description, a row or a set of plural rules in JSON is refused if it has an unknown field, whichever reader is used, and even inside a caller's own record. The rest of that record is read as the caller chose.
