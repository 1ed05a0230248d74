# Notes

## Open questions about the spec
- **Does a value that rounds to zero keep its minus sign?** Here it doesn't, so -0.001 dollars is $0.00, and never ($0.00). ICU and JavaScript keep the sign by default.
- **Which way do ties go by default?** To the even digit, as in ICU. JavaScript rounds them away from zero, which is `:half_up` here.

## Rules that must always hold
1. The number that I see is my exact value, rounded once, in the way that I asked for.
2. I never see 1000K where my locale has 1M. The short form is the one for the rounded value.
3. The labeled parts join to exactly the string.
4. A locale changes how my number looks, and never which number it is. No digit is lost, added or moved.
5. A debt never looks like a credit, unless I asked to hide the sign.
6. A locale description or a number that can't be read is refused with a reason, and never guessed at.
