# Reviews

Each review describes the commit that it names. All six of the bugs below have since been mended.

## 2027-01-07, at 8d6b1f1

**Tried,** on the built program:
- 1,500 random villages against a separate model, with mixed scripts, rollovers, replacements, repeats,
  new maximums, empty months, tariffs and payments. Every use, bill and list of houses to visit agreed.
- 3,000 runs on rounds of random words and huge numbers, with no panic.
- By hand: remarks, times and dates that resemble readings or headings, odd spaces and punctuation,
  odd CSV files, files given twice, joined, cut short, linked or piped, and a full disk.
- 200,000 lines for one house, a line of 3 MB, 2,400 months, and twenty years of bills for 2,000 houses.
  Each took under a second.

### Bugs, worst first
1. **Given two payments files, the bills lose the first one's receipts, with no warning.** Put
   receipts 101 and 102 of sample/payments.csv in a.csv and the other three in b.csv, each with the
   heading row, as a treasurer with a file for each month or receipt book would.

       meterbook sample/register.csv sample/*.txt --print bills --tariff sample/tariff.csv \
         --payments a.csv --payments b.csv

   - Right: `Owed 8618.00`, with Gopal's mill due 5877.50, since what's owed is all that
     was charged less all that was paid (rule 11). Or else a refusal, with exit code 2.
   - Seen: `Owed 11948.00`, with the mill due 8947.50, exit code 0 and nothing on standard error. That's
     so even if a.csv doesn't exist. `--tariff new.csv --tariff sample/tariff.csv` likewise bills at
     the old prices, when new.csv has the row `2083-09,200,20,9`.
2. **A line of just punctuation can throw out the rest of its ward.** In sample/2083-09.txt, add the line
   `***` under `वडा नं. ३`, and print the sample's bills. `___`, `—`, `…` and `॥` do the same.
   - Right: the same bills as before, `Owed 8618.00` and exit code 0, as with `---`. NOTES.md says
     "A line with only a note or punctuation is blank."
   - Seen: ward 3's four lines are left out, the ward is estimated, and it prints `Owed 8838.00`. It does
     name the lines, and exits with 1. Above the month's line, `***` gets the whole run refused.
3. **Two unused columns with the same name get a file refused.** Add `,phone,phone` to the heading of
   sample/register.csv, and two cells to each row. Or add `,note,Note` to a payments file.
   - Right: the usual output. README.md says "Other columns are ignored."
   - Seen: exit code 2, with `two columns have the same name`.

### For the owner to decide
These follow the rules as written, but could hurt a household. Each exits with 0. Unless it says
otherwise, house 7 has a 4-digit dial at 1000 and a maximum of 100, the tariff is the sample's, and `;`
separates months.

- **An empty house whose dial has moved** (NOTES.md's open question). After `7 1040` and five months of
  `7 empty`, a round with `7 empty` and `7 1240` charges 1915.00 for 200 units in that one month, with
  the basis `empty`. The ticket says 0 units and the minimum, and six even shares would cost 1240.00 in
  all, against 2415.00. If the first of those months was `7 locked`, it takes all 200 units, twice its
  maximum. Neither case is on the list to visit again.
- **A doubted number is believed once enough months have passed.** At 9000 with a maximum of 400, an
  unreported new meter's `7 0018`; `7 0058`; `7 0098` is doubted twice, and then billed as a rollover of
  1098 units, with 10974.00 due. Empty months count too: after `7 1040`, a slip of `7 1400` that's copied
  into four empty months is charged 3595.00 in the fourth.
- **A remark that begins with a ward is a heading.** Under ward 1, `ward 2 tomorrow` or `वडा २ भोलि`
  sends the lines below it to ward 2, whose house 7 is then billed on ward 1's `7 1040`. Neither
  README.md nor NOTES.md says that words may follow a heading's number.
- **A time on a line of its own is a reading.** At 9980, `7 locked` and `7:30` bill a rollover of 50.
  So does a file that's cut short: `7 00` bills 20.
- **A new meter that's reported in a note, or in other words, is missed.** At 9980, `7 0018 # new meter`
  bills a rollover of 38, and `७ ००१८ मिटर फेरिएको`; `7 0040` one of 60.
- **`confirmed` has no limit, and hides other lines.** `7 9020 confirmed` charges 84025.00. If last
  month's `7 1300 confirmed` is left in beside a new `7 1340`, the use is 0, and nothing names the new line.
- **A remark can stop all later readings** until its round is corrected: `7 1020 at 10:30`, and also
  `7 locked, new max 150` or `7 1020 new max 150`. The list doesn't say which round that was.
- **`७ खाली छ` and `7 khali` don't mark a house empty,** so it's charged on an estimate, though `tala` and
  `pakka` are understood. The house is on the list.
- **A payment with a mistyped year, such as `2803-07`, doesn't count,** and nothing names it.

## 2027-01-07, a second review, at 6307105

The code is the same as above, so those three bugs are still open.

**Tried,** on the built program:
- 500 random villages with no empty house, against the program from before that ticket (fc82f0a). Use,
  visits, bills and both CSV outputs were identical (rule 14).
- The same villages with empty months, run month by month. Each `previous` was the last bill's `due`,
  and each `total` was the sum of the `use`s so far.
- Doing what their lists advise. Each guess was believed, and each number that it said to confirm. So
  were both ends of each range, though a rollover of over half the dial needs `confirmed`.
- By hand: lines that say "no", punctuation that touches a keyword, Nepali remarks, one replacement
  after another, every month's name, names with formulas or control characters, quotes and line
  endings in CSV, wrong arguments, and the slips that README.md lists.

Unless it says otherwise, house 7 has a 4-digit dial at 1000 and a maximum of 100, the tariff is the
sample's, and `;` separates months.

### Bugs, worst first
1. **"No confirmed" confirms a number.** Type `7 1040`; `7 1900 no confirmed`, or `7 1900 confirmed: no`.
   - Right: an estimate of 40, with 520.00 due and the house on the list, as for `7 1900 not confirmed`
     or a plain `7 1900`. The reader said that it wasn't checked, and a doubtful number is never billed
     (rule 3).
   - Seen: 860 units, 9105.00 due, exit code 0 and no visit. `7 empty: no` likewise marks the house empty.
2. **If a replacement isn't believed, the next one compares the new meter with the old.** From 0030, type
   `7 replaced 0060 0 110`, which is doubted as over the maximum. The next month that meter fails too:
   `7 replaced 0150 0 10`.
   - Right: 30 + 150 + 10 = 190 units in all, as when the first line is confirmed, or else an estimate
     and a visit (rules 1 and 4). README.md doesn't have this among the slips that can't be told.
   - Seen: 130 units, as if the first meter had run from 0030 to 0150, with exit code 0 and no visit. It
     can overcharge too: from 9950, `7 replaced 9960 0 20.5`; `7 replaced 0050 0 10` bills a rollover of
     110, where the dials show 70.
3. **An everyday Nepali remark on a locked line throws out the rest of the ward.** In sample/2083-08.txt,
   change `२ ढोका बन्द` to `२ ढोका बन्द, २ वटा कुकुर` ("2 dogs"), and run the first two rounds.
   `७ ताला, बा २ दिनमा आउने` ("father comes in 2 days") does the same.
   - Right: houses 5 and 9 are read, with exit code 0, as after `7 locked, 2 dogs`. README.md says "Other
     words may follow", and NOTES.md makes an exception only for a heading straight after `locked`.
   - Seen: both are estimated, with exit code 1. Their lines are said to need a ward heading, which they
     have, and the line with the remark isn't named.

### For the owner to decide
Each exits with 0.

- **Punctuation can hide a keyword.** At 9950, `7 meter replaced!`; `7 0040` bills a rollover of 90, where
  `7 meter replaced.` holds the reading back. So do `७ मिटर फेरियो|`, with a bar for `।`, and `replaced…`.
  `7 empty!` and `७ खाली|` are charged on an estimate.
- **"Changed" reports a new meter, whatever was changed.** `7 locked, owner changed` and `७ ताला फेरियो`
  ("the lock was changed") stop all later readings, even confirmed ones, until that round is corrected.
- **A dial that doesn't move is never questioned.** A stuck meter's `7 1090` is believed for a year, with no
  visit. So is a line left in from last month: `7 1090`; `7 1090`; `7 1270 confirmed` costs 2565.00, against
  2280.00 if the middle month was locked.
- **A new maximum has no check, and can be lost.** After a slip of `7 max 1500` beside `7 1040`, the next
  month's `7 1900` is charged 8845.00. `7 locked, max 150` beside `7 1040`, or `7 max 150 units` beside
  `7 1040 confirmed`, leaves the maximum at 100, and nothing names the line.
- **A tariff row for one band makes the others free.** Add just `2083-09,100,50,12` to the sample's, to raise
  the top rate, and 50 units cost 100.00, not 340.00. A row dated `2803-09` is never used or named.
- **A payments file that's edited by hand can lose money.** With a last column for notes, a ditto mark `"` in
  two rows running loses the second receipt, and `1,2083-07,1,7,1,500` with no note pays 1 rupee.
- **A confirmed line at the end of the file bills another ward's house,** as README.md warns, though the list
  says only to add "confirmed". Ward 2's house 7, at 1200 and read at 1230, is charged 865.00 for ward 1's
  `7 1300 confirmed`.
- **A lost heading stops being reported after one month,** though its bills stay wrong. Ward 1's locked house 7
  takes ward 2's `7 1075`, and a month later owes 1205.00, not 200.00, with nothing on standard error.
- **An older replacement that's typed again is billed.** From 0040, `7 replaced 60 0 18`; `7 replaced 40 0 10`;
  `7 replaced 60 0 30` bills 80 units in the third month, not 20.
- **A small dial can lose a turn.** With 3 digits at 000 and a maximum of 400, two locked months and `7 050`
  bill 50 units with no visit, though 1050 fits too.
- **A hint can name the wrong slip.** `7 10040` is "1040, typed with two digits swapped", and `7 0018` is
  "1018, typed with a digit left out".
