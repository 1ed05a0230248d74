# Notes

## Rules that must always hold
1. The number that I see is my exact value, rounded once, in the way that I asked for.
2. I never see 1000K where my locale has 1M, or 1000 thousand where it has 1 million. The row is the one for the rounded value, in either table.
3. The labeled parts join to exactly the string.
4. A locale changes how my number looks, and never which number it is, apart from the misreadings that README.md lists under "Limits". No digit is ever lost, added or moved.
5. A debt never looks like a credit in the same style, unless it rounds to zero or I asked to hide the sign.
6. A locale description or a number that can't be read is refused with a reason, and never guessed at.
7. My currency's symbol never changes the order in which digits, signs and a range's ends are displayed, apart from the limits on right-to-left text that README.md gives.
8. A symbol that README.md's list rules out is refused with a reason, and never written.
9. A word, and the category that I'm given for a noun, always agree with the digits that I see, however they were rounded.
10. Unless I give a precision, a compact amount never shows a fraction of its currency's smallest unit.

## Other rules
These add to SPEC.md and README.md. What they say of a short form goes for a long one too, and for each of a row's wordings.

### Digits and signs
- A value's trailing zeros aren't kept, so 1.50 is 1.5, and the precision decides how many places are shown. There's always a digit before the decimal separator.
- A number that's given a plus is written with the positive pattern if that has a plus already. Otherwise it's written with the negative pattern, words and all, and a plus in place of the minus. If that has no minus, the plus goes in front of the positive pattern.
- A number whose sign is hidden, or that rounds to zero, is written as a credit. So -0.001 dollars is $0.00, and never ($0.00).

### Compact numbers
- A compact amount is the short form inside the currency pattern. Four digits of a compact number aren't grouped, even in an amount that keeps its currency's places. So English, whose last row is T, has 1000T but 10,000T.
- A number that asks for long forms uses that table alone, even where only the short one has a row.
- Whether an amount is under 1000 is judged before it's rounded, and each end of a range goes by its own amount. So in de_de's short forms, 999.995 is 1000,00 €, though 1000 is 1000 €.
- If the table has a word for such an amount once it's rounded to its currency's places, it isn't padded to those places, so $999.995 is $1K. If the table had a word for it before that too, as a row for hundreds would, it gets the usual precision for a compact number, which may round it into a row with no word.

### Ranges
- The ends are rounded separately, and written in the order given, even if the first is larger.
- If they round to the same number, it's written once, after the locale's `approximately` mark unless they were exactly equal. If only one of them has its currency's places, those are left off, as in ≈1000 €. Ends that differ only in a hidden sign are both written, as in 5–5.
- Each end is written as it would be alone if either has a sign, if the pattern writes a plus, if only one has a word, or if their words stand for different powers of ten. A plus in quotes counts, and so do variants such as ＋. Otherwise each keeps its word, and the symbol and its spaces are written once, unless they're a single character: 3–5 € but $3 – $5.
- The separator gets spaces if either end has its own sign, symbol or short form, unless it already has one on either side.

### Currency symbols
- A symbol that's right beside the number in the pattern gets a no-break space, unless the character at that end of it is a space or one of Unicode's symbols. So it's CHF 5.00 but $5.00. Anything between them in the pattern takes that space away, even if it's invisible.
- A Currency's symbol can't be changed once it's made.
- A symbol's parentheses are judged by look, as its ends are, so fullwidth ones count. ➖ counts as a minus, and wavy dashes don't. Its controls, of which a tab is one, and its categories go by the characters as they were given.
- A symbol is right-to-left if it has U+200F, or any character in U+0590–08FF, U+FB1D–FDFF, U+FE70–FEFC, U+10800–10FFF or U+1E800–1EFFF. The marks around it are `literal` text, joined with any beside them, and the `symbol` part is exactly what was given. They don't affect the no-break space, or whether a range shares the symbol.
- The direction marks are U+061C, U+200E, U+200F, U+202A–202E and U+2066–2069. One in either half of the pattern in use leaves the symbol unmarked for every sign. One in the locale's minus or plus doesn't count.

### Plural rules
- A rule has `%`, `=`, `!=`, lists with commas, ranges, `and`, and `or`, which binds loosest. Everything from `@` on is ignored, and spaces are optional, except between two words. It's refused if it's empty, or has `% 0` or a backward range. Zeros in front count toward a number's nine digits.
- A rule judges the digits that are shown, without their sign. For 12.50, the value `n` is 12.5 and its whole part `i` is 12. The count of places `v` is 2 and those digits `f` are 50, or without trailing zeros, `w` is 1 and `t` is 5.
- A range in a rule holds only whole numbers, so `n = 3..10` holds for 3.0 and not for 3.5, and `!=` holds exactly when `=` doesn't.
- `e` and `c` are 0, except for a noun after a compact number, where they're the power of ten that its word stands for. The places that are left once such a number is taken in full still count, so 1.2340K is judged as 1234.0.

### A description's digits, marks and tables
- Texts are compared by how they look. Spaces, control and format characters, and other invisible ones don't count, all straight dashes are alike, and so are variants such as fullwidth forms.
- The ten digits have to look different. Each is a letter, a numeral or a picture, and not punctuation, an accent or an operator. The radical ⼆, the Japanese 弐 and 两 all count as the Chinese digit two, and the other digits' variants count likewise.
- No mark may be empty, and only a sign or a group separator may be invisible. The decimal, group and range separators have to look different, and so do the plus and the minus. A pattern needs its own style's symbol, and no other.
- No mark, pattern's text or short form may have a digit of any script, a right-to-left override, a line break or a control character other than a tab. A decimal or group separator can't have a direction mark either.
- A decimal separator can't come just before the digits, unless it touches a letter, as in "ca.5". The mark for approximately can't look like a short form that comes before the digits.
- A row's `pattern` serves each category that has no wording of its own, and only a category with a rule can have one. A row's wordings need the same count of zeros, and all need a word if one has.
- A table's rows may be in any order, and one with no word, such as "0", writes numbers in full. A table is refused if a magnitude is repeated, a wording is invisible, or wordings that look the same stand for two powers of ten, even in different categories or tables.
- A misleading table is refused even if it's CLDR's. In CLDR 42, the short forms of bn and hi_Latn each have two rows that differ only by a space and stand for different powers, so correct or drop the later row. Nepali's long and short "करोड" stand for different powers too. Among the long forms, Italian's "mille" needs a 0, and the hyphens in yrl's need quotes.
- A JSON reader that skips unknown fields still skips those in a caller's own record around a description.

### A description's credits and debts
- Nothing that's written around a positive number may look like a minus. That's a dash or the locale's own minus at either end of the text before or after the digits (but "5.–" and "5,-" are allowed), or a parenthesis that opens before them and isn't closed there.
- A range's separator is held to the rules for text before a positive number. A single dash, "->" or an ellipsis is allowed too, if it has a space on both sides or on neither.
- A negative pattern needs such a dash or parenthesis, or else a mark of its own. That's a character that isn't a plus, a point, a comma or a dash, and isn't in that style's positive patterns or the mark for approximately. Moving the currency's symbol isn't enough.
- With only such a mark, no debt may look like a credit in the same style, with any wording of either table or none on each. That counts an approximate number, and a range's end that has only one side of the pattern's text. Pluses, points, commas, dashes and the currency's symbol don't tell them apart.
- If all of that mark's characters are in the tables' words, a range's separator can't blend in on both sides. It does if a word or the pattern has text after the digits that contains it or ends with one of its characters, and also text before the digits that contains it or starts with one.
