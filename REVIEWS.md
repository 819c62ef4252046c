# Reviews

## 2027-01-06, at e2cc1d2
I found one bug that gives a wrong curve, and one wrong message. I found none in `--scale` or the
arithmetic. Below, MIX is `--water 630 --sugar 185 1 --salt 3`, and the tables are those in example/
unless one is shown.

### Bugs, worst first
**1. Ditto marks beside a faulty row lose a row, or invent one, with no warning.** Run `MIX -5` with
this sugar table, whose drop at 40 hasn't been filled in:

    concentration,source,drop
    0,Lab,0
    25,Lab,1.5
    40,",
    50,",3.2
    75,Book,5.1

- *Right:* refuse the table with exit 2, as happens with `Lab` in place of each `"`. NOTES.md's rule
  9 is that every row is used or the table is refused, and README.md says that a stray quote in a
  note must never hide a row. NOTES.md's line on quoted notes covers only rows that are well formed.
- *Seen:* exit 0, nothing on standard error, a freezing point of -2.280 °C and 331.799 g of ice.
  That's the curve for a row `40,3.2`, which the user never gave, and no row at 50. The four
  complete rows give -2.082 °C and 346.786 g.

These two, with a footnote mark and with a last cell left off, are also refused if `Lab` is written
out. With the ditto marks, both exit 0 with -2.100 °C and 344.717 g, the curve without the row at 50.

    concentration,drop,source        concentration,drop,source,note
    0,0,Lab                          0,0,Lab,pure
    25,1.5,"                         25,1.5,"
    50,3.2*,"                        50,3.2,",twice
    75,5.1,Book                      75,5.1,Book,

Three of 15,000 generated tables lost a row though every number was good. Each had stray quotes
beside a note of two lines. For example, under the header `n,n,concentration,drop`, these two rows
are accepted as one:

    ","",050,3.
    ""","a
    b",75,4

**2. Minor: a forgotten factor is blamed on the next option.** Run `--sugar 185 --water 630 -5`.
- *Right:* name `--sugar`, whose factor is missing, as is done for an `--aim` that's cut short.
- *Seen:* "--water is needed", though it was given. The exit code, 2, is right.

### For the owner to decide
These follow the rules as written, but could spoil a batch. Each exits 0 with no warning:
- **A leftover number is a temperature.** `--water 630 --sugar 185 1 20 1.9 --salt 3 -5` leaves the
  second sugar out, and gives 55.05% for 46.86%, with rows at 20 and 1.9 °C. `--salt 4 6` and
  `--frozen 50 60` go the same way.
- **A temperature above 0 stands in for a forgotten value.** `--water 630 --sugar 185 4 -3` has a
  factor of 4, and a freezing point of -8.666 °C. `MIX --aim 72 -14 4` advises 28.193 g, where a
  factor of 1.9 needs 59.353 g. `--scale 4` is always a step.
- **A coarse step can go far past the aim.** `MIX --aim 72 -14 1.9 --scale 50` advises 100 g, for
  65.23% frozen, though 50 g is much nearer to 59.353 g. The unrounded amount isn't shown.
- **The wrong table is accepted if the mix fits in it.** With the two files swapped,
  `--water 630 --sugar 50 1 --salt 3 -5` gives 4.82% for 84.22%. A copy of the sugar's table with one
  more row passes as the salt's.
- **A table that's cut short may still be read.** If the last row `200,15.6` is cut to `200,15`,
  `MIX -15` gives 525.209 g for 523.140 g.

These are refused, though a user might expect an answer:
- `MIX --aim 72 -16.6 1.9 --scale 50` says that the sugar table ends too soon, and not that a finer
  scale would do. Without one, the answer is 88.090 g.
- `MIX --aim 96 -5 1` says that the salt table ends too soon, though the stricter `--aim 95 -5 1` is
  met by adding 0 g.
- A properly quoted note whose second line is `J. Dairy Sci., 1927, 10, 300` is taken for ditto marks.

### What else I tried
- About 4,000 generated mixes and pairs of tables, half with `--aim` and `--scale`, against my own
  exact model, which solves for the ice without a search. They had flat stretches, absent
  ingredients, and from milligrams of water to 1,000 tonnes. Every printed row and exit code agreed,
  and listing an aim's amount always gave the same rows.
- About 85 command lines, with odd, extreme, missing and repeated values.
- About 90 tables made by hand, with odd numbers, encodings, headers and notes, and a table pasted in
  twice. Also tables through a link or a pipe, a full disk and a closed output.
- A table of 2 million rows with an aim, a scale, 9,999 shares and 9,999 temperatures took 2 s.
  Tables with 100,000 columns or a number of a million digits took well under a second.
