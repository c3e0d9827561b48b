# Reviews

## 2027-01-07, at 8d6b1f1

**Tried,** on the built program:
- 1,500 random villages against a separate model, with mixed scripts, rollovers, replacements, repeats,
  new maximums, empty months, tariffs and payments. Every use, bill and list of houses to visit agreed.
- 3,000 runs on rounds of random words and huge numbers, with no panic.
- By hand: remarks, times and dates that resemble readings or headings, odd spaces and punctuation,
  odd CSV files, files given twice, joined, cut short, linked or piped, and a full disk.
- 200,000 lines for one house, a line of 3 MB, 2,400 months, and twenty years of bills for 2,000 houses.
  Each took under a second.

### Bugs, worst first
1. **Given two payments files, the bills lose the first one's receipts, with no warning.** Put
   receipts 101 and 102 of sample/payments.csv in a.csv and the other three in b.csv, each with the
   heading row, as a treasurer with a file for each month or receipt book would.

       meterbook sample/register.csv sample/*.txt --print bills --tariff sample/tariff.csv \
         --payments a.csv --payments b.csv

   - Right: `Owed 8618.00`, with Gopal's mill due 5877.50, since what's owed is all that
     was charged less all that was paid (rule 11). Or else a refusal, with exit code 2.
   - Seen: `Owed 11948.00`, with the mill due 8947.50, exit code 0 and nothing on standard error. That's
     so even if a.csv doesn't exist. `--tariff new.csv --tariff sample/tariff.csv` likewise bills at
     the old prices, when new.csv has the row `2083-09,200,20,9`.
2. **A line of just punctuation can throw out the rest of its ward.** In sample/2083-09.txt, add the line
   `***` under `वडा नं. ३`, and print the sample's bills. `___`, `—`, `…` and `॥` do the same.
   - Right: the same bills as before, `Owed 8618.00` and exit code 0, as with `---`. NOTES.md says
     "A line with only a note or punctuation is blank."
   - Seen: ward 3's four lines are left out, the ward is estimated, and it prints `Owed 8838.00`. It does
     name the lines, and exits with 1. Above the month's line, `***` gets the whole run refused.
3. **Two unused columns with the same name get a file refused.** Add `,phone,phone` to the heading of
   sample/register.csv, and two cells to each row. Or add `,note,Note` to a payments file.
   - Right: the usual output. README.md says "Other columns are ignored."
   - Seen: exit code 2, with `two columns have the same name`.

### For the owner to decide
These follow the rules as written, but could hurt a household. Each exits with 0. Unless it says
otherwise, house 7 has a 4-digit dial at 1000 and a maximum of 100, the tariff is the sample's, and `;`
separates months.

- **An empty house whose dial has moved** (NOTES.md's open question). After `7 1040` and five months of
  `7 empty`, a round with `7 empty` and `7 1240` charges 1915.00 for 200 units in that one month, with
  the basis `empty`. The ticket says 0 units and the minimum, and six even shares would cost 1240.00 in
  all, against 2415.00. If the first of those months was `7 locked`, it takes all 200 units, twice its
  maximum. Neither case is on the list to visit again.
- **A doubted number is believed once enough months have passed.** At 9000 with a maximum of 400, an
  unreported new meter's `7 0018`; `7 0058`; `7 0098` is doubted twice, and then billed as a rollover of
  1098 units, with 10974.00 due. Empty months count too: after `7 1040`, a slip of `7 1400` that's copied
  into four empty months is charged 3595.00 in the fourth.
- **A remark that begins with a ward is a heading.** Under ward 1, `ward 2 tomorrow` or `वडा २ भोलि`
  sends the lines below it to ward 2, whose house 7 is then billed on ward 1's `7 1040`. Neither
  README.md nor NOTES.md says that words may follow a heading's number.
- **A time on a line of its own is a reading.** At 9980, `7 locked` and `7:30` bill a rollover of 50.
  So does a file that's cut short: `7 00` bills 20.
- **A new meter that's reported in a note, or in other words, is missed.** At 9980, `7 0018 # new meter`
  bills a rollover of 38, and `७ ००१८ मिटर फेरिएको`; `7 0040` one of 60.
- **`confirmed` has no limit, and hides other lines.** `7 9020 confirmed` charges 84025.00. If last
  month's `7 1300 confirmed` is left in beside a new `7 1340`, the use is 0, and nothing names the new line.
- **A remark can stop all later readings** until its round is corrected: `7 1020 at 10:30`, and also
  `7 locked, new max 150` or `7 1020 new max 150`. The list doesn't say which round that was.
- **`७ खाली छ` and `7 khali` don't mark a house empty,** so it's charged on an estimate, though `tala` and
  `pakka` are understood. The house is on the list.
- **A payment with a mistyped year, such as `2803-07`, doesn't count,** and nothing names it.
