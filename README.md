# Frozen mix freezing curve

An ice cream mix freezes gradually. As ice forms, its sugar and salt crowd into the water that's
left, and lower its freezing point further. This command tells a recipe developer how much of a
mix's water is frozen at each temperature. It can also work back, to the temperature or the extra
sugar that gives the share of ice that you want.

## What you give it
**A recipe** is the grams of water, of each sugar and of salt in the mix. Lactose counts as a sugar.

**Each sugar has a factor,** which is the grams of ordinary sugar that one gram of it acts like. So
ordinary sugar's factor is 1, and 20 g of a sugar with a factor of 1.9 counts as 38 g.

**Two tables of your own** say how far ordinary sugar and salt each lower the freezing point. A
table is a CSV file with the header `concentration,drop`, like this one:

    concentration,drop
    0,0
    25,1.5
    50,3.2

The concentration is in grams per 100 g of *water*, and the drop is a positive number of °C. So this
table says that 100 g of water with 25 g of sugar in it starts to freeze at -1.5 °C. The tables in
example/ are made up to show the format, so don't use them for a real recipe.

## Printing a curve
Build the command in this folder with `stet release -o out/freezing-curve`. Then give it the recipe,
the tables and the temperatures in °C:

    $ out/freezing-curve --water 630 --sugar 185 1 --sugar 20 1.9 --salt 3 \
        --sugar-table example/sugar.csv --salt-table example/salt.csv 0 -3 -5 -10 -15 -20
    Initial freezing point: -2.492 °C

    Temperature (°C)  Ice (g)  Liquid (g)  Frozen (%)
               0.000    0.000     630.000        0.00
              -3.000   99.875     530.125       15.85
              -5.000  295.214     334.786       46.86
             -10.000  446.679     183.321       70.90
             -15.000  503.355     126.645       79.90
             -20.000        -           -           -  refused: below -17.191 °C the sugar is past its table's end, 200 g per 100 g of water
    freezing-curve: refused 1 temperature past the end of a table

Each `--sugar` has one sugar's grams and its factor. You may leave out sugar or salt, but both
tables are always needed. The last column is the ice as a percentage of the starting water.

The command reads each table along straight lines between its rows, and adds the two drops. It finds
the ice by bisection, in exact fractions, and rounds only at the end, to the nearest milligram.

**It never extends a table.** At -20 °C this mix would be stronger than the sugar table's last row,
so that row is refused, and the others are still answered. A mix that starts outside a table gets no
curve at all. No row is assumed at 0 either, so begin a table with `0,0` if a mix may have none of
that ingredient.

The exit code is 0 if everything was answered, and 1 if the mix or anything that you asked about it
was refused. It's 2 for a bad option or table, and 3 if the output couldn't be written.

## Finding the temperature for a share of ice
`--frozen PERCENT` adds the row for the warmest temperature at which at least that share of the
water is frozen, so the row may show more.

    $ out/freezing-curve --water 630 --sugar 185 1 --salt 3 --frozen 50 --frozen 90 \
        --sugar-table example/sugar.csv --salt-table example/salt.csv
    Initial freezing point: -2.082 °C

    Temperature (°C)  Ice (g)  Liquid (g)  Frozen (%)
              -4.435  315.005     314.995       50.00
                   -        -           -       90.00  refused: below -17.504 °C the sugar is past its table's end, 200 g per 100 g of water
    freezing-curve: refused 1 --frozen share past the end of a table

## Finding the sugar to add
`--aim PERCENT TEMPERATURE FACTOR` finds the least dry sugar with that factor to add, so that the
temperature is answered with at most that share frozen. This finds the sugar that leaves 72% frozen
in a cabinet at -14 °C, and where to draw that mix at 50%:

    $ out/freezing-curve --water 630 --sugar 185 1 --salt 3 --aim 72 -14 1.9 --frozen 50 \
        --sugar-table example/sugar.csv --salt-table example/salt.csv
    Add 59.353 g of sugar with factor 1.9
    Initial freezing point: -3.299 °C

    Temperature (°C)  Ice (g)  Liquid (g)  Frozen (%)
             -14.000  453.600     176.400       72.00
              -7.312  315.001     314.999       50.00

The whole report is for the mix with that sugar in it. The aim's row comes first, then your
temperatures, and then the `--frozen` rows. With either option you may leave the temperatures out.

The amount is in milligram steps, unless `--scale GRAMS` gives the step that your scale reads in.
It's always rounded up, even if the step below is nearer, since that one would miss the aim. The
report is then for the rounded amount, and nothing else is rounded to the scale.

    $ out/freezing-curve --water 630 --sugar 185 1 --salt 3 --aim 72 -14 1.9 --scale 0.5 \
        --frozen 50 --sugar-table example/sugar.csv --salt-table example/salt.csv
    Add 59.500 g of sugar with factor 1.9
    Initial freezing point: -3.302 °C

    Temperature (°C)  Ice (g)  Liquid (g)  Frozen (%)
             -14.000  453.446     176.554       71.98
              -7.320  315.021     314.979       50.00

## Limits
### Options
- Amounts and temperatures have up to 3 decimal places. A factor has up to 6, and is more than 0.
- An amount may be 0, but the total water has to be more than 0.
- `--water`, `--sugar` and `--salt` may each be given any number of times, and their amounts add up,
  so `--salt 4 --salt 6` is `--salt 10`.
- No amount can be over 9223372036854775.807 g, and nor can the total water or the total salt.
- A PERCENT is more than 0 and less than 100, with up to 2 decimal places. It's compared exactly
  with a row's ice over the starting water, and not with the rounded percentage.
- `--frozen` may be given any number of times, and `--aim` once. `--scale` may be given once, only
  with `--aim`, and its step is any amount above 0.

### Tables
- `--sugar-table` and `--salt-table` are each given exactly once, and can't have the same rows.
- A table needs two rows or more. Its concentrations have to rise, its drops can't fall, and its
  drop at concentration 0, if it has that row, has to be 0.
- A table's numbers have up to 6 decimal places. They and the factors may be in scientific format.
- A row is one line. A table is refused if a quoted cell doesn't close on the line where it opens,
  even in the header or a note, and the message gives that line. So a note can't have a line break
  in it, and a ditto mark has to be written as a spreadsheet saves it, `""""`.

### Aims
- An aim never takes sugar away. To cut one down, leave it out and aim with its factor.
- It adds no water. A syrup's water is yours to list with `--water`.
- Its temperature has to be below 0, since no mix has ice at 0 °C or above. Any other is a bad
  option, and the message asks whether its minus sign was left out. Your other temperatures may be 0
  or above.
- The mix as you gave it still has to start inside both tables.
- An aim is refused, with no report, if the salt would be past its table's end with exactly PERCENT
  frozen, even if the mix is already soft enough. It's also refused if no amount will do, because
  the sugar's table ends too soon or the amount is too large for `--sugar`.
- A coarse step can get an aim refused that a finer one would meet. If the rounded amount takes the
  mix past the sugar's table, at the start or at the aim's temperature, that table "ends too soon".
  If it's more than `--sugar` accepts, it's "too large". The message then gives the unrounded
  amount, as in "Without --scale, the amount would be 88.090 g".

### Slips that it can't catch
- Any number that's left over is a temperature. So `--salt 4 6` is 4 g of salt, and asks for a row
  at 6 °C.
- A forgotten factor isn't caught if a temperature above 0 follows the grams. `--sugar 185 4 -3` is
  a sugar with a factor of 4, at -3 °C. The same goes for `--aim 72 -14 4`, and for a forgotten
  step in `--scale 4`.

## What's proved
**The rules below are proved for every input. Reading that input and printing the answer are only
tested.** The proofs start from the options and the tables' rows as they were read, and stop at the
numbers and names that go into the text. They take Stet's libraries, such as its big integers, on
trust. `stet prove --thorough` checks them. Here "just when" means "always when, and only when".

**The ice is right.** Colder never means less ice, and there's none at or above the initial freezing
point. Ice and liquid add up to exactly the starting water. The ice is within half a milligram of
where your tables say that freezing stops. Its percentage is the nearest hundredth, and a half
rounds up.

**Your whole recipe is counted.** It has exactly your total water, your total salt and each of your
sugars, and is refused just when there's no water or a total is too large. Every sugar that weighs
anything adds to the mix's sugar. An ingredient that the mix has none of never lowers its freezing
point.

**Only usable tables are used.** A table's rows are refused just when there are fewer than two, the
concentrations don't rise, the drop falls, or there's a drop above 0 at concentration 0. Two tables
are refused as one just when their rows are the same, whatever the mix.

**No table is read past either end, by any option.** A mix is refused just when it starts outside
one. The refusal names such a table, its first and last concentrations, and the mix's own, rounded
down. A temperature is refused just when the mix would still be freezing at a table's end. That
refusal names the table that ends first, or the sugar's in a tie, its last concentration, and the
very coldest temperature that's answered.

**A `--frozen` row is the warmest with its share.** It's the answer for its temperature, every
warmer one is answered with less than the share, and a larger share is never warmer. A share is
refused just when no answered temperature has that much, with the reason that a refused temperature
would have.

**An aim's amount is the least whole number of steps that will do.** An amount will do if, once it's
added, the aim's temperature is answered with at most its share. The advised amount is less than a
step above the least number of milligrams that will. The mix is then the one that listing that
amount would give. No amount is advised for an aim at 0 °C or above.

**An aim is refused just when it's out of reach.** If the salt would be past its table's end with
exactly the share frozen, the refusal names that table. Otherwise it's refused just when no whole
number of steps that `--sugar` accepts will do, and it names the sugar's table or says "too large".
It gives the last concentration of any table that it names. It has an amount just when one is
advised without `--scale`, and it's that one.

**The report is complete.** It has a row for the aim, for each temperature and for each share, in
that order. Once its options have been read, a run succeeds only if it has printed that report and
refused no row. The search for the ice always ends, and each round at least halves its range.
Neither the calculation nor the report can stop on an overflow or any other internal check.

## What's checked on every run
The command checks that no amount or table entry is negative, that each factor and step is more than
0, and that each number is small enough and has few enough decimal places. It also checks that
there's some water and something to answer, that an aim's temperature is below 0, and that `--scale`
comes with an aim.

## What's only tested
`stet test --thorough --scripts` runs the tests. Those in src/end_to_end/ run the whole command.

- **Reading the options** is tested on generated command lines. Splitting and reordering them must
  never change the answer, and a bad option must be refused wherever it stands. A number that's too
  large or has too many decimal places must be refused as that, however it's written.
- **Reading every row of your tables,** and using each file for its own ingredient, is tested on
  generated tables in many layouts. With ditto marks, stray quotes and faulty rows, each line must
  be used as one row, or the table refused. That the CSV reader never stops on an internal check is
  only tested too.
- **The printed text** is compared with a separate model, on generated mixes and tables. That tests
  that each number and refusal is in its right place, and that a refusal leaves the other rows.
- **Working back** is compared with other runs. A `--frozen` row must print as its temperature does,
  and an aim's report as a run that lists its amount does. The amount in a refused aim's message
  must be the one that's printed without `--scale`.
- **The messages** for a bad option or table, and for a refused aim, are only tested. So is whether
  a refused aim names the sugar's table or says "too large".
- **The exit codes** are only tested, including 3 for a closed pipe and a full disk. So is the rule
  that the command passes on each of the calculation's refusals unchanged, and adds none of its own.
- **Large inputs** are tested by scripts. They run a table of 100,000 rows at 10,000 temperatures,
  and with an aim and all 9,999 shares, with and without a scale. They also run a mix given in
  20,000 amounts.
