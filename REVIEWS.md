# Reviews

## 2027-01-06, of commit 2bbdd4b
I found two bugs. Both need a description of your own, and I found none with the ten included locales.

### What I tried
All of it went through a caller that isn't committed.
- 100,000 numbers and their nouns' categories in the included locales, against ICU 72, with every rounding mode. Compact percents and amounts were left to the model below. Apart from ICU's own data for particular currencies, only the documented French "mille" differed.
- ICU's 805 locales, as 231 different descriptions in JSON, with 600 numbers for each one that was accepted. That showed no bug. The refusals were those in NOTES.md, and also Nepali, rightly, since its long and short "करोड" stand for different powers. NOTES.md doesn't list that one.
- 240,000 numbers and ranges near ties and carries, with 600 random tables, against a model in Python's decimals. All agreed, and the parts always joined to the text. The model took the default precision from the code, so it shares bug 2.
- Odd numbers, patterns, plural rules, digits, marks, symbols and JSON, the extreme floats, and the least Int and Decimal.
- Numbers of ten million digits, and marks and symbols with 400,000 accents. Each took under a second.
- Right-to-left results, laid out by ICU in paragraphs of both directions.

### Bugs
1. **Numerals that are out of order are accepted, and then numbers are written as other numbers.**
   - Input: `Locale(Description { digits: "一二三四五六七八九〇" })`, which is the Chinese digits with zero last, as on a keyboard. Then format 5.
   - Right answer: it's refused, as "1234567890" and "①②③④⑤⑥⑦⑧⑨⓪" are. NOTES.md says that a digit "that reads as a number, as ² does, has to stand for that number", and its rule 4 says that a locale never changes which number it is.
   - What it did: it accepted the description, and wrote 5 as 六 (six) and 10 as 二一 (21). It also writes 5 as a six with "〇一二三四六五七八九", "壹贰叁肆伍陆柒捌玖零", "❶❷❸❹❺❻❼❽❾⓿", "➀➁➂➃➄➅➆➇➈➉", "፩፪፫፬፭፮፯፰፱፲" and "〡〢〣〤〥〦〧〨〩〇".
2. **A compact amount under 1000 can get neither its places nor a word.** This takes an unusual table, with a word below 1000 and then a row that writes numbers in full.
   - Input: the short forms `0h` for magnitude 2, `0` for 3 and `0M` for 6. Format 996.25 as a compact amount in "$", with no precision.
   - Right answer: $996.25, by the ticket. The only exception in README.md and NOTES.md is an amount that "gets that word".
   - What it did: $1000. So does 999.99, though 999.995 is $1000.00. With `0t` for 1 and `0` for 2, 99.6 is $100, though 100 is $100.00.

### For the owner to decide
README.md or NOTES.md allows each of these, but each could hurt a user. I saw them all.
- **A range whose first end has no word reads as if it shared the second's.** In en_us, 500 to 900,000 is "500 – 900K", and 2 to 5,000,000 in long forms is "2 – 5 million". Most readers would take those to start at 500K and 2 million.
- **fa_ir's ranges are scrambled in a left-to-right paragraph.** 3 to 5 in "ریال" is displayed with 5 on the left, though plain 3 to 5 has it on the right. Compact -3000 to 5,000,000 is displayed, from the left, as −3, million, 5, –, thousand. In a right-to-left paragraph, de_ch's -1’234 is displayed as 234’1-.
- **A saved Currency can end the program.** `{"symbol":"$","places":36028797018963968}` is read without complaint, and formatting 5 with that many places runs out of memory. A plural rule of 10,000 comparisons took 7 s on 100,000 digits.
- **An accepted symbol can change how an amount reads.** "000" followed by the blank letter U+3164, with no places, writes 5 as "5 000" in fr_fr, and "M" there gives the same text as five million. "─" gives ─5.00. With "▲" as both the locale's minus and the symbol, a credit is ▲5.00. With the pattern `0 ¤;0 ¤-` and "Fr.", a debt is "5 Fr.-", which looks like a whole amount.
- **So can an accepted description.** The pattern `0½` writes 5 as 5½, and `0十` with Chinese digits writes it as 五十 (50). The minus "➕" writes a debt as ➕1,234.5. The group separator U+201A with a decimal comma gives 1‚234,5. `0M` for thousands writes 5000 as 5M.
- **The two open questions in NOTES.md still stand.** With a row for hundreds, $149.99 is $1.5h, where the ticket asks for no word. In de_de, 999.995 has two places and 1000 has none.

## 2027-01-06, of commit 43081f8
This second review looked where the first didn't, and found four more bugs. Only the first shows with the included locales. The code hasn't changed, so the two above are still open.

### What I tried
All of it went through programs that aren't committed.
- Adding the package to a new program, README.md's three examples, the demo, a Locale as a constant, and `stet release`. All worked.
- A web page that imports it, with extreme numbers in four locales. It gave the same answers as a native program, in the simulated browser. There was no Chromium to try.
- 200,000 numbers and ranges, before the last ticket (277000d) and now. None of the 180,757 that it doesn't name has changed its text, parts or category.
- 60,000 numbers and ranges in every style and sign display, against ICU 72. About 25,000 differ, and I read one for each locale, style, table and kind of call, but not all. Those came from NOTES.md's rules on zeros, ranges, compact numbers and "mille", or from ICU's own patterns and faults.
- ICU's 784 currency symbols. Only U+200B is refused, as README.md says it would be.
- F32s, Decimals with 0 and 18 places, exponents around the highest `max_exponent`, and Options and Descriptions inside a caller's own JSON.
- Patterns with their own plus, with words for credits and debts, or with invisible text beside the symbol.
- Up to ten million places or zeros of padding, and a table of 60,000 rows. The time grew in proportion, and was under 3 s.

### Bugs
1. **An F32 isn't taken as the digits that it prints as, so amounts can be a cent out.**
   - Input: `x: F32 = 19.99`, and then `Number.of_float(x)`, which compiles with no conversion or warning. Format it in en_us, in "$", rounded `:down`.
   - Right answer: $19.99. README.md says "A float counts as the digits that it prints as", and `"{x}"` is 19.99. It doesn't say that this is only for an F64.
   - What it did: $19.98. Rounded `:up`, 0.1 is $0.11. With the default rounding, 2.675 is $2.67 and not $2.68, and with no options at all, 123456.7 is 123,456.703.
2. **A description in JSON can have an unknown field and be accepted, with English values in its place.**
   - Input: `data Settings { locale: Description }`, read by `json.decode<Settings>` from `{"locale":{"decimal_separator":",","group_separator":"."}}`. Make the Locale, and format 1234.
   - Right answer: it's refused. NOTES.md says "A description in JSON is refused if it has an unknown field", with no exception, and its rule 6 says that a description is never guessed at.
   - What it did: it wrote 1,234, which that locale's readers take for a little over one. So does `json.decode<Description>`. `Description.from_json` and `json.decode_strict` do refuse it, but nothing tells a caller that the usual call won't.
3. **If the pattern has its own plus, a range's second end loses it.**
   - Input: `Description { ..locales.es_es, percent_pattern: "+#,##0%;-#,##0%" }`, and the percent range 0.03 to 0.05, with no other options.
   - Right answer: +3% - +5%, as it is with `sign: :always`. NOTES.md says "Each end of a range keeps its own sign", and README.md lists that as proved. Alone, 0.05 is +5%.
   - What it did: +3-5%, which can be read as +3 and -5. `+¤0.00;-¤0.00` gives +$3.00–5.00, though `+0;-0` gives +3 – +5.
4. **An invisible character between the symbol and the digits takes away the no-break space.** This takes an unusual pattern.
   - Input: the currency pattern `"¤\u{200e}#,##0.00"`, and 5 in "API3", which README.md gives as an accepted symbol, or in "Rs.".
   - Right answer: API3 5.00 and Rs. 5.00, as they are without the mark. NOTES.md promises the space "where a letter or a punctuation mark would touch the number", and its rule 4 says that a locale never changes which number it is.
   - What it did: they're displayed as API35.00 and Rs.5.00. U+2060 does the same, and so does an invisible plus in `¤#,##0.00;¤-#,##0.00` with `sign: :always`. With `"#,##0.00\u{200f}¤"`, nothing visible comes between 5.00 and "1INCH".

### For the owner to decide
NOTES.md allows each of these, but each could hurt a user. I saw them all.
- **With `sign: :always`, a credit gets the debt's words.** The pattern `¤#,##0.00 CR;-¤#,##0.00 DR` writes 5 as $5.00 CR, but with that option as +$5.00 DR. `0;▼-0` gives ▼+5.
- **A loss can be shown with a plus.** In en_us with `sign: :always`, -0.004 is +0%, or +$0.00. With the pattern `+0;-0` and `sign: :hidden`, -5 is +5.
- **A range can be misread even when both ends have a word.** In es_es's long forms, 2000 to 5,000,000,000 is "2 mil - 5 mil millones", which reads as starting at two billion. A shared symbol makes the first review's case worse, too: in fr_fr, €25 to €120 million is "25,00 – 120 M €", where ICU gives each end its own €.
