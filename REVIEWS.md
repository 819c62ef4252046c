# Reviews

## 2027-01-06, at e2cc1d2
I found one bug that gives a wrong curve, and one wrong message. I found none in `--scale` or the
arithmetic. Below, MIX is `--water 630 --sugar 185 1 --salt 3`, and the tables are those in example/
unless one is shown.

### Bugs, worst first
**1. Ditto marks beside a faulty row lose a row, or invent one, with no warning.** Run `MIX -5` with
this sugar table, whose drop at 40 hasn't been filled in:

    concentration,source,drop
    0,Lab,0
    25,Lab,1.5
    40,",
    50,",3.2
    75,Book,5.1

- *Right:* refuse the table with exit 2, as happens with `Lab` in place of each `"`. NOTES.md's rule
  9 is that every row is used or the table is refused, and README.md says that a stray quote in a
  note must never hide a row. NOTES.md's line on quoted notes covers only rows that are well formed.
- *Seen:* exit 0, nothing on standard error, a freezing point of -2.280 °C and 331.799 g of ice.
  That's the curve for a row `40,3.2`, which the user never gave, and no row at 50. The four
  complete rows give -2.082 °C and 346.786 g.

These two, with a footnote mark and with a last cell left off, are also refused if `Lab` is written
out. With the ditto marks, both exit 0 with -2.100 °C and 344.717 g, the curve without the row at 50.

    concentration,drop,source        concentration,drop,source,note
    0,0,Lab                          0,0,Lab,pure
    25,1.5,"                         25,1.5,"
    50,3.2*,"                        50,3.2,",twice
    75,5.1,Book                      75,5.1,Book,

Three of 15,000 generated tables lost a row though every number was good. Each had stray quotes
beside a note of two lines. For example, under the header `n,n,concentration,drop`, these two rows
are accepted as one:

    ","",050,3.
    ""","a
    b",75,4

**2. Minor: a forgotten factor is blamed on the next option.** Run `--sugar 185 --water 630 -5`.
- *Right:* name `--sugar`, whose factor is missing, as is done for an `--aim` that's cut short.
- *Seen:* "--water is needed", though it was given. The exit code, 2, is right.

### For the owner to decide
These follow the rules as written, but could spoil a batch. Each exits 0 with no warning:
- **A leftover number is a temperature.** `--water 630 --sugar 185 1 20 1.9 --salt 3 -5` leaves the
  second sugar out, and gives 55.05% for 46.86%, with rows at 20 and 1.9 °C. `--salt 4 6` and
  `--frozen 50 60` go the same way.
- **A temperature above 0 stands in for a forgotten value.** `--water 630 --sugar 185 4 -3` has a
  factor of 4, and a freezing point of -8.666 °C. `MIX --aim 72 -14 4` advises 28.193 g, where a
  factor of 1.9 needs 59.353 g. `--scale 4` is always a step.
- **A coarse step can go far past the aim.** `MIX --aim 72 -14 1.9 --scale 50` advises 100 g, for
  65.23% frozen, though 50 g is much nearer to 59.353 g. The unrounded amount isn't shown.
- **The wrong table is accepted if the mix fits in it.** With the two files swapped,
  `--water 630 --sugar 50 1 --salt 3 -5` gives 4.82% for 84.22%. A copy of the sugar's table with one
  more row passes as the salt's.
- **A table that's cut short may still be read.** If the last row `200,15.6` is cut to `200,15`,
  `MIX -15` gives 525.209 g for 523.140 g.

These are refused, though a user might expect an answer:
- `MIX --aim 72 -16.6 1.9 --scale 50` says that the sugar table ends too soon, and not that a finer
  scale would do. Without one, the answer is 88.090 g.
- `MIX --aim 96 -5 1` says that the salt table ends too soon, though the stricter `--aim 95 -5 1` is
  met by adding 0 g.
- A properly quoted note whose second line is `J. Dairy Sci., 1927, 10, 300` is taken for ditto marks.

### What else I tried
- About 4,000 generated mixes and pairs of tables, half with `--aim` and `--scale`, against my own
  exact model, which solves for the ice without a search. They had flat stretches, absent
  ingredients, and from milligrams of water to 1,000 tonnes. Every printed row and exit code agreed,
  and listing an aim's amount always gave the same rows.
- About 85 command lines, with odd, extreme, missing and repeated values.
- About 90 tables made by hand, with odd numbers, encodings, headers and notes, and a table pasted in
  twice. Also tables through a link or a pipe, a full disk and a closed output.
- A table of 2 million rows with an aim, a scale, 9,999 shares and 9,999 temperatures took 2 s.
  Tables with 100,000 columns or a number of a million digits took well under a second.

## 2027-01-06, second review, at 843fb4a
I looked where the review above didn't, and found no new bug that changes a curve, an amount or an
exit code. I found two misleading messages. MIX and the tables are as above.

Both bugs above are still open. The first also happens if the row's only fault can't be seen: with a
no-break space in place of the `*` in `50,3.2*,"`, it exits 0 with 344.717 g.

### Bugs, both minor
**1. A repeated column is blamed on a good row.** Run `MIX -5` with a sugar table whose header is
`drop, concentration, drop`, with those spaces, and whose first row is `1,0,0`.
- *Right:* name line 1, where the fault is, as is done for `concentration, drop, drop`.
- *Seen:* "drop: appears twice, on line 2". The exit code, 2, is right.

**2. An amount that's too large is said to have too many decimal places.** Run `--water 1e30 -5`.
- *Right:* say that it's too large, as is done for a total and for a number in a table.
- *Seen:* "--water has to be a number with at most 3 decimal places", which it is. The exit code, 2,
  is right.

### For the owner to decide
These follow the rules as written, but could spoil a batch. Each exits 0 with no warning:
- **An aim with its minus sign left off says to add nothing.** `MIX --aim 72 14 1.9` advises 0 g,
  where -14 °C needs 59.353 g. No mix has ice at 0 °C or above, so such an aim is always a slip.
- **A factor or a share may be out by 100 times.** With the factor written as in tables that give
  ordinary sugar 100, `MIX --aim 72 -14 190` advises 0.594 g. With the share as a fraction,
  `MIX --aim 0.72 -14 1.9` advises 487.033 g.
- **A decimal comma can spill into a notes column.** Under `concentration,drop,note`, the row
  `50,3,2` is a drop of 3 with the note "2". `MIX -5` then gives 350.323 g for 346.786 g.
- **Headings that look the same may not count as a repeat.** If one `drop` has a capital, or a
  no-break space after it, that column is ignored and the other is used.

These are refused, though a user might expect an answer:
- A table headed `Concentration,Drop`. The message does give the header that's wanted.
- A blank row that's saved as `"",""` above the header. Below the header it's ignored.
- `--sugar=20 1.9` and `--aim=72 -14 1.9`, as needing a value, though `--water=630` is accepted.

### What else I tried
All of this was on the program that `stet release` builds.
- 8,000 generated mixes and tables at the ends of the allowed ranges: a few milligrams, and numbers
  around 2^32 and up to 2^63 - 1 units. Most numbers, in options too, had exponents or extra zeros.
  Rows, `--frozen` rows, aims' amounts and exit codes agreed with my own exact model. The 2,368
  refused aims each kept their message with `--scale`, and the 805 that only the scale refused chose
  rightly between "too large" and the sugar's table.
- All 15,606 ways to fill up to three notes columns of two good rows with ditto marks, blanks and a
  number, in every order of columns. Each was refused, or gave the right curve.
- About 120 tables made by hand: byte-order marks above blank rows, notes in Asian and Cyrillic
  encodings, a table inside a note, exponents past 2^64, and a million blank rows.
- Odd file names, `..` after a link, a slow pipe, one pipe for both tables, a table replaced during
  a run, the report piped back in, a slow reader of a non-blocking pipe, and a closed standard error.
- About 45 odd command lines, and very long ones. 150,000 temperatures took 3.4 s.
