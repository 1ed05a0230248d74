# Reviews

## 2027-01-06, of commit 2bbdd4b
I found two bugs. Both need a description of your own, and I found none with the ten included locales.

### What I tried
All of it went through a caller that isn't committed.
- 100,000 numbers and their nouns' categories in the included locales, against ICU 72, with every rounding mode. Compact percents and amounts were left to the model below. Apart from ICU's own data for particular currencies, only the documented French "mille" differed.
- ICU's 805 locales, as 231 different descriptions in JSON, with 600 numbers for each one that was accepted. That showed no bug. The refusals were those in NOTES.md, and also Nepali, rightly, since its long and short "करोड" stand for different powers. NOTES.md doesn't list that one.
- 240,000 numbers and ranges near ties and carries, with 600 random tables, against a model in Python's decimals. All agreed, and the parts always joined to the text. The model took the default precision from the code, so it shares bug 2.
- Odd numbers, patterns, plural rules, digits, marks, symbols and JSON, the extreme floats, and the least Int and Decimal.
- Numbers of ten million digits, and marks and symbols with 400,000 accents. Each took under a second.
- Right-to-left results, laid out by ICU in paragraphs of both directions.

### Bugs
1. **Numerals that are out of order are accepted, and then numbers are written as other numbers.**
   - Input: `Locale(Description { digits: "一二三四五六七八九〇" })`, which is the Chinese digits with zero last, as on a keyboard. Then format 5.
   - Right answer: it's refused, as "1234567890" and "①②③④⑤⑥⑦⑧⑨⓪" are. NOTES.md says that a digit "that reads as a number, as ² does, has to stand for that number", and its rule 4 says that a locale never changes which number it is.
   - What it did: it accepted the description, and wrote 5 as 六 (six) and 10 as 二一 (21). It also writes 5 as a six with "〇一二三四六五七八九", "壹贰叁肆伍陆柒捌玖零", "❶❷❸❹❺❻❼❽❾⓿", "➀➁➂➃➄➅➆➇➈➉", "፩፪፫፬፭፮፯፰፱፲" and "〡〢〣〤〥〦〧〨〩〇".
2. **A compact amount under 1000 can get neither its places nor a word.** This takes an unusual table, with a word below 1000 and then a row that writes numbers in full.
   - Input: the short forms `0h` for magnitude 2, `0` for 3 and `0M` for 6. Format 996.25 as a compact amount in "$", with no precision.
   - Right answer: $996.25, by the ticket. The only exception in README.md and NOTES.md is an amount that "gets that word".
   - What it did: $1000. So does 999.99, though 999.995 is $1000.00. With `0t` for 1 and `0` for 2, 99.6 is $100, though 100 is $100.00.

### For the owner to decide
README.md or NOTES.md allows each of these, but each could hurt a user. I saw them all.
- **A range whose first end has no word reads as if it shared the second's.** In en_us, 500 to 900,000 is "500 – 900K", and 2 to 5,000,000 in long forms is "2 – 5 million". Most readers would take those to start at 500K and 2 million.
- **fa_ir's ranges are scrambled in a left-to-right paragraph.** 3 to 5 in "ریال" is displayed with 5 on the left, though plain 3 to 5 has it on the right. Compact -3000 to 5,000,000 is displayed, from the left, as −3, million, 5, –, thousand. In a right-to-left paragraph, de_ch's -1’234 is displayed as 234’1-.
- **A saved Currency can end the program.** `{"symbol":"$","places":36028797018963968}` is read without complaint, and formatting 5 with that many places runs out of memory. A plural rule of 10,000 comparisons took 7 s on 100,000 digits.
- **An accepted symbol can change how an amount reads.** "000" followed by the blank letter U+3164, with no places, writes 5 as "5 000" in fr_fr, and "M" there gives the same text as five million. "─" gives ─5.00. With "▲" as both the locale's minus and the symbol, a credit is ▲5.00. With the pattern `0 ¤;0 ¤-` and "Fr.", a debt is "5 Fr.-", which looks like a whole amount.
- **So can an accepted description.** The pattern `0½` writes 5 as 5½, and `0十` with Chinese digits writes it as 五十 (50). The minus "➕" writes a debt as ➕1,234.5. The group separator U+201A with a decimal comma gives 1‚234,5. `0M` for thousands writes 5000 as 5M.
- **The two open questions in NOTES.md still stand.** With a row for hundreds, $149.99 is $1.5h, where the ticket asks for no word. In de_de, 999.995 has two places and 1000 has none.
