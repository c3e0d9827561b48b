# Notes

## Rules that must always hold
1. Once my meter is really read, my use since the last real reading totals exactly what the dials show,
   and my charges and adjustments total exactly what my shares of it cost. That's so whatever was
   estimated between, and even if the meter was replaced or every month was empty.
2. A lower number counts as a rollover only if the use that it implies fits the maximums that I had
   declared for the months that it covers.
3. A doubtful number is never billed, and never becomes the reading that later ones start from.
4. My new meter is never compared with my old one. So while my replacement is doubted, no replacement
   with another old end or new start is billed.
5. Typing my latest replacement again bills just what the plain reading would.
6. Every household gets one figure a month, and every one without a real reading is on the list to
   visit again, in walking order.
7. A number means the same in Devanagari digits, Western digits or a mix.
8. No typed line is dropped in silence, or put in a ward whose heading it wasn't under. If the latest
   round has readings but no heading for my ward, the treasurer is warned.
9. A line of only punctuation never changes anyone's use or bill.
10. What I owe is all that I've been charged less all that I've paid, to the paisa, with each receipt
    counted once.
11. A new tariff never changes what an earlier month costs.
12. I'm never charged on an estimate for a month in which my house is marked empty.

These go by what the rounds say. README.md's limits list the slips that can't be told from what was meant.

## Other rules

### Lines and headings
- A round's line ends at CR LF, or at any white space other than a space or a tab.
- Any script's letter or numeral, even `②`, keeps a line from being blank.
- A line with only words such as "house" or "meter" is named as left out, but doesn't end its ward.
- Any other line that's neither a heading nor a house's line may be a mistyped heading, so it ends its
  ward: the lines below it are left out, and named, until the next heading. That includes a line that
  begins with a number, if the next word may be "ward" mistyped, or if it's garbled and has such a word.
- A report of a new meter that has such a word, or a `locked` with a heading straight after it, counts
  for its house and then ends its ward. A `no` never hides that heading, as in `7 empty, locked ward no. 2`.
  No other house's line ends its ward, and a lost heading is never guessed.
- A line marks a house empty only if it has just the house's number and one `empty` or `खाली`, apart
  from a note and words such as "house" or "meter". So `7 meter empty` does, and `7 empty confirmed` is
  garbled.
- A reading with a decimal point is garbled.
- A file that names two months is refused.

### New meters
- "New" reports a new meter, except in `new max 150`, and so do three numbers after the house's. On a
  `locked` line they count only if it mentions the meter, or has both "new" and a number.
- A line that would report a new meter with spaces in place of its marks is a garbled report, even if a
  mark comes before the house's number, as in `*7 replaced*`. Symbols, emoji and `ः` are marks too.
  A mark inside a word, as in `re*placed`, is a misspelling.
- A replacement's two dials share one maximum.
- A replacement with a number that's too long for its dial is well-formed, and doubted. One whose
  `digits` no dial has is garbled, unless it's a repeat.
- No other garbled line is a repeat. So after `7 replaced 60 0 18`, `7 60 0 30` or `7 replaced 60 0 30.5`
  reports a new meter, and holds back later readings until it's corrected.
- A repeat becomes a plain reading before a house's lines are compared, so it doesn't settle a later
  report of a new meter.

### Use and bills
- An estimate is the monthly average between the last two real readings, rounded down and capped at
  the maximum. With only the opening reading to go by, it's zero.
- A house's first bill is for the month after it opened. Until then it has no row, so its advance is in
  none of the closing line's totals, and a month with nobody to bill needs no tariff.
- A dial has 1 to 9 digits, and a maximum has at most 9. A receipt or an `above` may be up to 2^56, like
  a house's number. A payment may be zero.
- A sum is too large if a figure to be printed is beyond about 92 million billion rupees (2^63 paisa).
  `bills-csv` has no closing line, so only its rows have to fit.

### The list and the messages
- When the list says to confirm a doubted number, it gives the use since the last real reading that
  this would accept.
- If the same replacement is doubted in several rounds, the list names the first of them.
- "The house was empty." replaces only the reasons for a locked door and for no reading. The `empty`
  lines are quoted among the house's others, in line order, and a hint takes 0 as that month's usual use.
- A house's second, different maximum in a round is named as left out.
- Lines left out of an earlier round are only counted, and don't change the exit code.
- Wards with no heading are named in walking order, after the lines that were left out.
- Of several bad lines in a tariff or payments file, the first is named.
- Messages and figures are printed in English and Western digits.
