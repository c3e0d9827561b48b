# Notes

## Rules that must always hold
1. Once my meter is really read, my use since the last real reading totals exactly what the dials
   show, whatever was estimated between, and even if the meter was replaced.
2. A lower number counts as a rollover only if the use that it implies fits the maximums that I had
   declared for the months that it covers.
3. A doubtful number is never billed, and never becomes the reading that later ones start from.
4. My new meter is never compared with my old one.
5. Every household gets one figure a month, and every one without a real reading is on the list to
   visit again, in walking order.
6. A number means the same in Devanagari digits, Western digits or a mix.
7. No typed line is dropped in silence, or put in a ward whose heading it wasn't under.
8. If the latest round has readings but no heading for my ward, the treasurer is warned.
9. Typing my latest replacement again bills just what the plain reading would.
10. Once my meter is really read, my charges and adjustments since the last real reading total exactly
    what my shares cost, whatever was estimated between, and even if every month was empty.
11. What I owe is all that I've been charged less all that I've paid, to the paisa, with each receipt
    counted once.
12. A new tariff never changes what an earlier month costs.
13. I'm never charged on an estimate for a month in which my house is marked empty.
14. A house that's never marked empty gets the same use, bills and visits as if there were no such mark.
15. A line of only punctuation never changes anyone's use or bill.
16. While my replacement is doubted, no replacement with another old end or new start is billed.

These go by what the rounds say. README.md lists the slips that can't be told from what was meant.

## Other rules
- A maximum is in units a month, and there's one round a month.
- If estimates came to more than the dials show, the month of the real reading gets a credit in
  the use table, which leaves earlier months as they were.
- A higher reading that's over the maximum needs `confirmed`, and then has no limit but the dial.
- A rollover of more than half the dial needs `confirmed` too, and still has to fit the maximums.
- Walking order is that of the register's rows.
- A replacement whose line was left out holds back no readings, since its house may not be known.
- A slip that was believed is cured only by correcting its round. Typing the true number again, month
  after month, doesn't overrule it.
- An estimate is the monthly average between the last two real readings, rounded down and capped at
  the maximum. With only the opening reading to go by, it's zero.
- A replacement's two dials share one maximum. Until a reported replacement is believed, the house's
  plain readings are estimated. A garbled line with three numbers after the house's counts as a report.
- A replacement with a number that's too long for its dial is well-formed, and doubted. One whose
  `digits` no dial has is garbled.
- If the same replacement is doubted in several rounds, the list names the first of them.
- A repeat is a plain reading before a house's lines are compared. So it doesn't settle a later
  report of a new meter. An older replacement, or one that was never believed, can't be repeated.
- A garbled line is never a repeat. So after `7 replaced 60 0 18`, `7 60 0 30` or `7 replaced 60 0 30.5`
  reports a new meter, and holds back later readings until it's corrected. But a repeat's `digits` is
  ignored even if no dial has that length.
- "New" reports a replacement too, except in `new max 150`, or on a `locked` line that has no number
  and doesn't mention the meter. Three numbers on a `locked` line count if it mentions the meter.
- A line that would report a new meter with spaces in place of its marks is a garbled report, even if a
  mark comes before the house's number, as in `*7 replaced*`. Symbols, emoji and `ः` are marks too.
  A mark inside a word, as in `re*placed`, is a misspelling.
- If lines about one house disagree, none is used, whatever their order. But any line outranks
  `locked`, and a `confirmed` one outranks the rest, though it can't hide a reported replacement.
- A line that is neither a heading nor a house's line may be a mistyped ward heading. So the lines
  below it are left out, and named, until the next ward heading. That includes a line that begins
  with a number, if the next word may be "ward" mistyped, or if it's garbled and has such a word.
- A report of a replacement that has such a word, or a `locked` with a heading straight after it,
  counts for its house, and the lines below it are left out in the same way.
- A `no` that counts as `not` never hides such a heading, so `7 empty, locked ward no. 2` ends its ward.
- No other garbled line ends its ward, not even `२ नं.` or `2 vrd`. A lost heading is never guessed.
- Wards with no heading are named in walking order, after the lines that were left out.
- All that follows `#` is a note, even at the start of a line. A line with only words such as
  "house" or "meter" is named, but doesn't end its ward.
- Any script's letter or numeral, even `②`, keeps a line from being blank.
- A round's line ends at CR LF, or at any white space other than a space or a tab.
- If a round gives a house two maximums, the first holds and the second is named as left out.
- A line marks a house empty only if it has just the house's number and one `empty` or `खाली`, apart
  from a note and words such as "house" or "meter". So `7 meter empty` does, and `7 empty confirmed` is
  garbled.
- An empty month with no real reading has a use of 0 whatever the reason, even a doubted number or an
  unsettled replacement. The hint at what was meant takes 0 as that month's usual use.
- On the list, "The house was empty." replaces only the reasons for a locked door and for no reading.
  The `empty` lines are quoted among the house's others, in line order.
- When the list says to confirm a doubted number, it gives the use since the last real reading that
  this would accept.
- Lines left out of an earlier round are only counted, and don't change the exit code.
- Two rounds for one month are refused, and so is a file that names two months.
- A dial has 1 to 9 digits, and a maximum has at most 9. A reading with a decimal point is garbled.
- A house's first bill is for the month after it opened. A month with nobody to bill needs no tariff.
- A house with no bill yet has no row, so its advance is in none of the closing line's totals.
- A sum is too large if a figure to be printed is beyond about 92 million billion rupees (2^63 paisa).
  `bills-csv` has no closing line, so only its rows have to fit.
- A receipt or an `above` may be up to 2^56, like a house's number. A payment may be zero.
- Of several bad lines in a tariff or payments file, the first is named.
- Messages and figures are printed in English and Western digits.
