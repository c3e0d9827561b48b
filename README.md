# Village Meter Book Reader

`meterbook` is a command for the treasurer of a Nepali micro-hydro cooperative. Each month, a reader
walks from house to house and types the meter readings into a phone, in Nepali, English or a mix. That
file is called a *round*. The command compares it with the earlier rounds, to tell a dial that has
rolled over past zero from a replaced meter or a slip of the thumb. It prints each household's use and
a list of meters to visit again. Given a tariff, it also prints bills in rupees.

## Trying it

Build the command, and give it the sample village's register of households and its three rounds:

    stet release -o out/meterbook
    out/meterbook sample/register.csv sample/*.txt

It prints the latest month's use, and then the list:

    Use in 2083-09

    ward  house  reading  use  total  max  basis                        name
       3      7     0012   47    132  100  rollover                     सीता राई
       3      2     1270  -10     70   80  read (30 less 40 estimated)  Pemba Sherpa
       3      5            30     90  100  estimated                    हरि गुरुङ
       3      9     0018   38    108  100  replaced                     Maya Tamang
       1      2    21005  305    905  400  read                         Gopal's mill
       1      4            23     71   60  estimated                    धन बहादुर मगर
       1      6            95    280  150  estimated                    Health post

    Visit again for 2083-09, in walking order

    Ward 3
      House 5, हरि गुरुङ
        The use would be 931 units, over the maximum. If that much was used, add "confirmed".
        Line 5: ५ ५४५१
        Last read 1 month ago, at 4520. Expect 4520 to 4620.
        It may be 4551, typed with two digits swapped.

    Ward 1
      House 4, धन बहादुर मगर
        The door was locked.
        Line 9: 4 locked, gone to Pokhara
        Last read 1 month ago, at 0758. Expect 0758 to 0818.
      House 6, Health post
        The round has no reading for this house.
        Last read 1 month ago, at 6485. Expect 6485 to 6635.

A month with no real reading is estimated. The next real reading makes up the difference and leaves the
earlier months as they were, so `use` can be negative, as Pemba's is. `total` is all use since the
opening reading, and `max` is the household's declared maximum for this month.

Add the tariff and the payments to get the latest month's bills:

    out/meterbook sample/register.csv sample/*.txt --print bills \
      --tariff sample/tariff.csv --payments sample/payments.csv

It prints them in walking order:

    Bills for 2083-09, in rupees

    ward  house  units  previous   charge  adjusted     paid      due  basis               name
       3      7     47    300.00   316.00      0.00   300.00   316.00  read                सीता राई
       3      2     15    520.00   100.00   -160.00   520.00   -60.00  read over 2 months  Pemba Sherpa
       3      5     30    360.00   180.00      0.00     0.00   540.00  estimated           हरि गुरुङ
       3      9     38    440.00   244.00      0.00     0.00   684.00  read                Maya Tamang
       1      2    305   2860.00  3017.50      0.00     0.00  5877.50  read                Gopal's mill
       1      4     23    264.00   124.00      0.00     0.00   388.00  estimated           धन बहादुर मगर
       1      6     95   1572.50   812.50      0.00  1572.50   812.50  estimated           Health post

    Owed 8618.00, in credit 60.00, paid this month 2392.50

- `units` is this month's estimate or share, and `charge` is what it costs.
- `previous` is all earlier charges and adjustments, less all earlier payments.
- `adjusted` corrects earlier months that a real reading has now [caught up](#catching-up-on-a-bill).
- `paid` is the payments dated this month.
- `due` is previous + charge + adjusted − paid. A credit is negative, and carries forward.

## The monthly routine

Before the first month, write [the register](#the-register) and [the tariff](#the-tariff-and-the-payments).
Then do this each month:

1. Save the reader's [round](#a-round) as a new file, beside the earlier ones.
2. Run the command on the register and every round so far, in any order.
3. Mend any line or ward heading that it warns of, and run it again. Do this before billing, since the
   readings under a lost heading may have gone to another ward.
4. Give the reader the list of meters to visit again, which `--print visits` prints by itself.
5. After those visits, correct each line, or add a `confirmed` one **under the same ward's heading**. At
   the end of the file, it would count for the last ward's house.
6. Add the month's receipts to the payments file, and run the command with `--print bills`.

`--print use` prints just the use table. For a spreadsheet, `--print csv` prints the use, and
`--print bills-csv` prints the bills' heading row and the households' rows.

**The program saves nothing, so keep every old round, tariff and payment.** Correcting one of them, or
the register, reworks the months after it and the bills' `previous`. If you bill from the use table,
then bill each household its `total` less what it has already been billed.

The exit code says whether anything needs mending:

| Exit code | Meaning |
|-|-|
| 0 | All is well, even if there are meters to visit again. |
| 1 | Lines of the latest round were left out, or it has no heading for a ward with someone to bill. Standard error names those lines and wards. |
| 2 | The input can't be used, or an option was given more than once. |
| 3 | Output was lost. |

## The files

### The register

The register is a UTF-8 CSV file with a row for each household, **in walking order**.

    ward,house,name,digits,max,opened,reading
    3,7,सीता राई,4,100,2083-06,9880

`digits` is the length of the dial, and `max` is the declared maximum in units a month. `reading` is
the opening reading, taken in the Bikram Sambat month `opened`. A spreadsheet may mangle `2083-06`, so
`2083 Asoj` works too. Once a row has been billed, leave it alone: rounds record new meters and maximums.
Other columns are ignored, even with equal or blank names, but a needed column that's given twice is
refused.

### A round

Each month has one UTF-8 file, and no month may be skipped. If nobody went, a file with just the month
will do. Otherwise give every ward its heading, with nothing under it if the ward wasn't visited.

| English | Nepali | Meaning |
|-|-|-|
| `month 2083-09` or `2083 Poush` | `महिना २०८३-०९` or `२०८३ पुस` | The month comes first. |
| `ward 3` | `वडा नं. ३` | The lines below are in ward 3. |
| `7 0012` | `७ ००१२` | House 7 shows 12, in whole units. |
| `7 locked` | `७ ढोका बन्द` or `७ ताला` | There's no reading. Other words may follow. |
| `7 replaced 3140 0 18` | `७ मिटर फेरियो ३१४० ० १८` | The old meter ended at 3140. The new one began at 0 and shows 18. |
| `7 replaced 3140 0 18 digits 5` | `७ फेरियो ३१४० ० १८ अंक ५` | This says the same, and that the new dial has 5 digits. |
| `7 0300 confirmed` | `७ ०३०० पक्का` | The reader looked twice. The use may be over the maximum, unless it's a rollover. |
| `7 max 150` | `७ सीमा १५०` | The house has a new maximum, from this round on. |
| `7 empty` | `७ खाली` | Nobody lives there, in this round alone. A reading may go on another line. |
| `7 0012 # dog` | `७ ००१२ # कुकुर` | All that follows `#` is a note. |

**Put remarks after `#`.** Without it, `7 4530 at 10:30` passes for a report of a new meter, and holds
back the house's readings until that line is corrected.

### The tariff and the payments

Only bills read these two files. Their columns, digits and months are read like the register's, and their
rows may be in any order. Money is rupees with no sign: up to seven digits, then optionally a point and
one or two more.

Bills need a tariff:

    from,minimum,above,rate
    2083-07,100,20,8
    2083-07,100,50,10.50

Rows with the same `from` are one tariff, in force from that month until the next. A month costs the
minimum, even with no use, plus each unit beyond a row's `above` at its `rate`, up to the next `above`.
So 60 units cost 100 + 30 × 8 + 10 × 10.50 = 445. To change prices, add rows with a new `from`.

Payments are optional:

    receipt,month,ward,house,amount
    101,2083-08,3,7,260

A receipt is a whole number, and rows that agree in all five values count once. A payment dated after
the latest round is checked, but doesn't count yet. One before a house's first bill is an advance.

## The fine points

### Which numbers are believed

What a household may have used is the sum of each month's own maximum since its last real reading.
Readings, rollovers, replacements and the list's ranges and hints all go by that sum. A higher reading
that's over it needs `confirmed`. A rollover always has to fit it, and needs `confirmed` too if it's more
than half the dial.

### How a line is read

A line with no letter or digit outside its note, such as `***`, is blank, even above the month.
Elsewhere, each of `, . : ; = - – / ( ) ! | । ॥` counts as a space, apart from a decimal point. Any other
mark garbles a reading, as in `7 104?` or `7 1900 confirmed?`. It doesn't hide a report of a new meter,
so `7 replaced?` and `7 *replaced*` hold back the house's readings.

A word that's near "ward" may be a mistyped heading, so it can leave out the lines below it, as far as the
next heading. That's one that begins with `ward`, `wada`, `वडा` or `वार्ड`, or has the same first letter and
is one slip away, taking `ब` for `व`. So `word`, `warm`, `वा` and `बडा` count, but `बा` and `वटा` never do.

On a line with a word for confirmed or empty, a `no` after the house's number counts as `not`. So
`7 1900 confirmed: no` and `7 empty: no` are garbled, but `house no. 7 1900 confirmed` confirms.

### Replaced meters

Once a replacement has been believed, type plain readings of the new meter. A line with the same old
end and new start as the house's latest believed replacement is a repeat. It counts as a plain reading
of its third number, keeping any `confirmed` and ignoring any `digits`. If an old meter's dial is dead,
give its last real reading as its end.

If a house's lines come to a well-formed replacement that's doubted, only one with the same old end and
new start can settle it, and that one is judged as usual. Until then no other replacement is believed,
even if it's confirmed, and the list says which round to correct. So mend a slip in either of those two
numbers in its own round.

### Catching up on a bill

An estimated month is charged on its estimate. The next real reading shares the dials' units evenly
among the months since the last one, and leftover units go one each to the latest months. Each share
is priced by its own month's tariff, and `adjusted` is the earlier months' new cost less what they were
charged. In the sample, Pemba was charged 260 for an estimate of 40, and that month's share of 15
costs 100.

### Empty houses

**`7 empty` has to be a line of its own, in each round while the family is away.** `7 locked, house empty`
only says that the door was locked, and `7 1020 empty` is garbled. Nothing is estimated for an empty
month, so its `use` is 0, and its `basis` is `empty`. It still counts as a month, in the sum of maximums
and in the average behind later estimates. The house is on the list to visit again unless it has a real
reading. Such a reading makes up the difference from the dials as usual, so then `use` may not be 0.

An empty month has 0 `units` and is charged the minimum. It gets no share, so 61 units over an empty, a
locked, an empty and a read month become 0, 30, 0 and 31. But if every month that a reading covers was
empty, they all share its units, like any catch-up. The bill then shows the last share and the adjustment,
and its `basis` is still `empty`.

### When bills are refused

Bills get the use table's warnings and exit codes. They are refused, with exit code 2, if a month to be
billed has no tariff, however old it is, or if a sum is too large to hold exactly. These are refused too,
with their file and line: a needed column that's missing or given twice, a bad value, a tariff with two
minimums or the same `above` twice, a payment for a house that isn't in the register, and a receipt whose
rows disagree.

## Limits

Some slips can't be told from what was meant, and some things aren't checked.

### In a round's wording

- Words may follow a heading, so `ward 2 tomorrow` is the heading of ward 2.
- A time on a line of its own is a reading, so `7:30` says that house 7 shows 30.
- `7 locked, owner changed` reports a new meter. `7 0018 # new meter` and the word `फेरिएको` don't.
- `७ खाली छ` and `7 khali` don't mark a house empty.
- If a ward's heading is missing, has the wrong number, or is part of a note or of the remark on a
  `locked` line, the lines below it go to the wrong ward. So they do if it begins with its number and
  "ward" is left out or beyond recognition, as in `२ नं.` or `2 vrd`, which pass for house 2's line.
  The warning doesn't move them back, and is only given for the latest round. A lost heading goes
  unnoticed if the ward has another in that round.

### In readings

- A slip that still fits the maximum looks like a true reading. If it was too high, true readings are
  doubted and the house is estimated until the dial passes it, however often they're typed. Correct the
  slip in its own round, and don't confirm those readings, which could bill nearly a whole turn of the dial.
- A dial that goes all the way around between two real readings loses that turn.
- A stuck meter is never listed, since a reading that hasn't moved is believed.
- A confirmed higher reading has no limit but the dial.
- A new maximum isn't checked, and needs its own line. `7 locked, max 150` leaves it as it was.
- A hint on the list may name the wrong slip.

### In replaced meters

- A new meter can pass for a rollover if the replacement wasn't reported, or its line was left out or
  not recognized. That happens at once if the old dial was near its end, and otherwise may happen months
  later, as the sum of maximums grows. So mend lines that are left out, and follow up doubted numbers.
- A real second replacement with the same old end and new start as the one before passes for a repeat.
  An older replacement than the latest, if it's typed again, is taken for a new one.
- A report of a new meter that's garbled, or whose lines disagree, has no numbers to compare, so any
  believed replacement settles it. If that's really a second replacement, two meters are compared. So
  correct such a report in its own round.
- A replacement that's refused while a different one is doubted isn't remembered, since the rounds can't
  tell it from a slip. If it was real, and a later round settles the first, two meters are compared. The
  cure is to correct the first replacement in its own round, which the list names.

### In bills

- If a reading covers one locked month and otherwise only empty ones, that month takes all of its units.
- A new tariff must repeat every band, since it keeps none from the one before.
- A tariff or a payment with a mistyped future year goes unused, with no warning.
- A ditto mark or an unquoted `1,500` in a payments file can lose money. A `"` swallows the rows as far
  as the next one, and `1,500` pays 1 rupee if its second half can pass for another column.

## What is proved, and what is only tested

The proofs start from what the program understood the files to say: the households, the tariffs, the
receipts and the meaning of each typed line. They end at the figures, the bills, the list to visit again
and the lines left out. **Understanding the files and printing the answers are only tested,** and the
proofs don't rule out a crash. These rules are proved for any number of households, lines and months:

- **Lines.** Apart from blank lines and headings, each line either reaches its household, in the ward
  whose heading it's under, or is among the lines left out. No household gets another's line, and no
  house is in the register twice. That a line of punctuation is blank is only tested.
- **Headings.** A ward is picked for a warning exactly when it has a household to bill and no heading in
  the round, unless the round has only its month, notes and blank lines. That the latest round is the
  one checked is only tested.
- **Several lines about one house.** `locked` gives way to any other line, and an unconfirmed line gives
  way to a confirmed number. But a report of a new meter never gives way to a plain reading. If the lines
  that remain disagree, no number is used. Neither their order matters, nor typing one twice. `max` and
  `empty` lines don't compete with the others, and of two different maximums the first holds.
- **Months.** After its opening month, each household gets one figure a month, worked out from its own
  lines and listed in walking order. The rounds may be given in any order. They're refused if a month is
  missing or repeated.
- **Use.** The use in the month of a real reading, plus the estimates since the last one, is exactly
  what the dials show, across rollovers and replacements.
- **Rollovers.** A rollover is accepted only if its use fits the sum of each month's own maximum since
  the last real reading, even if it's confirmed.
- **Good readings.** If a house's lines agree on a reading that fits the dial and that sum, it's
  accepted. The exceptions are an unconfirmed rollover of more than half the dial, and the rule on new
  meters below.
- **Doubts.** If a house's number is doubted, its use is as if the door were locked, and later readings
  start from the last real one. The same number may be believed in a later month, as the sum of
  maximums grows.
- **New meters.** If a report of a new meter reaches its house and isn't believed, no plain reading
  counts until a replacement is believed. Once a well-formed replacement is doubted, no number counts
  until one gives the same old end and new start, however many months that takes, and that one is judged
  as usual. Recognizing a report, whatever marks are around it, is only tested.
- **Repeats.** A well-formed replacement with the same old end and new start as the house's latest
  believed one counts in every way as a plain reading of its third number, however many months later.
- **Visits.** The list has each household without a real reading once, in walking order, and no other.
  The reason that it gives, the lines that it quotes and its hints are only tested.
- **Numbers.** A whole number has the same value whichever script each digit is in. Finding the numbers
  in a line, and reading an amount of rupees, are only tested.
- **Prices.** A month costs the minimum of the tariff in force, plus each unit at its band's rate.
  Adding a tariff changes neither what an earlier month costs, nor what a household had been charged by
  then. Bills are refused for want of a tariff exactly when a month to bill has none.
- **Catching up.** Once a meter is really read, the charges and adjustments since the last real
  reading total exactly what the months' shares cost, whatever was estimated between. The shares add up
  to what the dials show. Leaving out empty months, they differ by at most one unit, and the larger ones
  come last.
- **Empty houses.** A month is empty exactly when its own round marks the house so. With no real reading
  in that month, its use and its bill's units are 0. It gets no share of a catch-up, with one exception:
  if every month that a reading covers was empty, they all share its units evenly, larger shares last.
- **What's due.** A household's bill goes by the same readings and estimates as its use. Its `due` is
  all that it's been charged less all that it's paid up to this month, to the paisa, and its other
  figures are as described above.
- **Receipts.** Each receipt that was read counts once, however many rows give it. That every receipt
  is read, and that the file is refused if a receipt's rows disagree, are only tested.

A few more things are only tested: which month is named as having no tariff, which bills are too large,
their closing totals, reading the command line, how main joins the parts, and the exit code.

Three tests compare the whole command with simulated villages whose true use is known, two of them with
empty houses and one with tariffs and payments. Another types generated rounds, and finds each line
again in the output. Others lose headings in various ways, compare repeats with plain readings, check
meters that are replaced again and again against their true use, and try every punctuation mark. A
script runs twenty years of 2,000 households, bills them with 480,000 payments, and does both again with
every house marked empty. It checks the figures but not the time, which by hand is under a second a run.
The program can only read the files it's given.

`stet prove --thorough` checks the proofs, and `stet test --thorough --scripts` runs all the tests.

## Finding your way in the code

A round passes through these files of src/, in this order:

| File | What it does |
|-|-|
| words.stet | It splits a line into numbers and words. |
| meaning.stet | It says what one line means. |
| round.stet | It files each line under its ward and house. |
| omissions.stet | It finds the lines and headings to warn of. |
| sequence.stet | It puts the rounds in order, and checks that there's one for each month. |
| book.stet | It plays the rounds through every household's account, using the next three files. |
| precedence.stet | It decides which of a house's lines counts. |
| account.stet, dial.stet | They judge a number, and work out the month's use. |
| charges.stet, bills.stet | They price the months, and set the charges against the payments. |
| report.stet, revisits.stet | They lay out the tables and the list. |

The code calls an empty house *vacant*. Three files are only for the proofs, and are kept apart from the
code that they check: placing.stet says where each line has to go, ledger.stet what each account has to
hold, and dues.stet what each household has to have been charged.

A file's tests are beside it. src/main.tests and src/command/ test the whole command, and test/run.sh
runs the built program. NOTES.md has the rules that must always hold, and the smaller ones that this page
leaves out.
