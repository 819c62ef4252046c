# Frozen mix freezing curve

Prints how much of an ice cream mix's water is frozen at each temperature, from its sugar and salt
and your own tables of freezing point drop.

Build it with `stet release -o out/freezing-curve`. Then:

    $ out/freezing-curve --water 630 --sugar 185 1 --sugar 20 1.9 --salt 3 \
        --sugar-table example/sugar.csv --salt-table example/salt.csv 0 -3 -5 -10 -15 -20
    Initial freezing point: -2.492 °C

    Temperature (°C)  Ice (g)  Liquid (g)  Frozen (%)
               0.000    0.000     630.000        0.00
              -3.000   99.875     530.125       15.85
              -5.000  295.214     334.786       46.86
             -10.000  446.679     183.321       70.90
             -15.000  503.355     126.645       79.90
             -20.000        -           -           -  refused: below -17.191 °C the sugar is past its table's end, 200 g per 100 g of water
    freezing-curve: refused 1 temperature past the end of a table

- **Amounts** are in grams, and **temperatures** in °C, with up to 3 decimal places.
- **`--water` and `--salt`** may each be given any number of times, and their amounts add up, so
  `--salt 4 --salt 6` is `--salt 10`. An amount may be 0, but the total water has to be more than 0.
  Neither total can be over 9223372036854775.807 g, which is the most for a single amount.
- **`--sugar GRAMS FACTOR`** is given once for each sugar, lactose included, and the sugars add up
  too. The factor is the grams of ordinary sugar that one gram of it acts like, and is more than 0.
- **`--sugar-table` and `--salt-table`** are each given exactly once, and can't have the same rows.
- **A table** is CSV with the header `concentration,drop`: grams per 100 g of *water*, and °C of
  drop as a positive number. It needs two rows or more. Concentrations have to rise, and drops
  can't fall. These numbers and the factors have up to 6 decimal places, and may be in scientific
  format. The tables in example/ are made up to show the format, so don't use them for a real
  recipe.
- **A row is one line.** A table is refused if a quoted cell doesn't close on the line where it
  opens, even in the header or a note, and the message gives that line. So a note can't have a line
  break in it, and a ditto mark has to be written as a spreadsheet saves it, `""""`.
- **Begin a table with the row `0,0`** if a mix may have none of that ingredient. No row is assumed,
  so a mix with no salt is outside a salt table that starts above 0, and is refused.
- **The exit code** is 0 if everything was answered, 1 if the mix, a temperature, a share or the aim
  was refused, 2 for a bad option or table, and 3 if the output couldn't be written.

Some slips can't be told from what was meant:
- Any number that's left over is a temperature. So `--salt 4 6` is 4 g of salt, and asks for a row
  at 6 °C.
- A forgotten factor isn't caught if a temperature above 0 follows the grams. `--sugar 185 4 -3` is
  a sugar with a factor of 4, at -3 °C. The same goes for `--aim 72 -14 4`, and for a forgotten
  step in `--scale 4`.

## Working back from a share
To find the sugar that leaves 72% frozen in a cabinet at -14 °C, and where to draw that mix at 50%:

    $ out/freezing-curve --water 630 --sugar 185 1 --salt 3 --aim 72 -14 1.9 --frozen 50 \
        --sugar-table example/sugar.csv --salt-table example/salt.csv
    Add 59.353 g of sugar with factor 1.9
    Initial freezing point: -3.299 °C

    Temperature (°C)  Ice (g)  Liquid (g)  Frozen (%)
             -14.000  453.600     176.400       72.00
              -7.312  315.001     314.999       50.00

Without `--aim`, the rows are for the mix as it is:

    $ out/freezing-curve --water 630 --sugar 185 1 --salt 3 --frozen 50 --frozen 90 \
        --sugar-table example/sugar.csv --salt-table example/salt.csv
    Initial freezing point: -2.082 °C

    Temperature (°C)  Ice (g)  Liquid (g)  Frozen (%)
              -4.435  315.005     314.995       50.00
                   -        -           -       90.00  refused: below -17.504 °C the sugar is past its table's end, 200 g per 100 g of water
    freezing-curve: refused 1 --frozen share past the end of a table

- **A PERCENT** is more than 0 and less than 100, with up to 2 decimal places. It's compared exactly
  with a row's ice over the starting water, and not with the rounded percentage.
- **`--frozen PERCENT`** may be given any number of times. Each adds the row for the warmest
  temperature that has at least that share, so it may show more.
- **`--aim PERCENT TEMPERATURE FACTOR`** may be given once. It finds the least dry sugar with that
  factor to add, so that the temperature is answered with at most that share. The whole report is
  then for the mix with that sugar in it.
- **The aim's temperature has to be below 0,** since no mix has ice at 0 °C or above. Any other is a
  bad option, and the message asks whether its minus sign was left out. Your other temperatures may
  be 0 or above.
- **The aim is refused,** with no report, if the salt would be past its table's end with exactly
  PERCENT frozen, even if the mix is already soft enough. It's also refused if no amount will do,
  because the sugar's table ends too soon or the amount is too large for `--sugar`. The mix as you
  gave it still has to start inside both tables.
- **The rows** are the aim's, then your temperatures, then the `--frozen` ones. With either option
  you may leave the temperatures out.

The aim has two limits:
- It never takes sugar away. To cut one down, leave it out and aim with its factor.
- It adds no water. A syrup's water is yours to list with `--water`.

## Weighing the sugar
To get the aim's amount for a scale that reads in half grams:

    $ out/freezing-curve --water 630 --sugar 185 1 --salt 3 --aim 72 -14 1.9 --scale 0.5 \
        --frozen 50 --sugar-table example/sugar.csv --salt-table example/salt.csv
    Add 59.500 g of sugar with factor 1.9
    Initial freezing point: -3.302 °C

    Temperature (°C)  Ice (g)  Liquid (g)  Frozen (%)
             -14.000  453.446     176.554       71.98
              -7.320  315.021     314.979       50.00

- **`--scale GRAMS`** is the step that your scale reads in, which is any amount above 0. It may be
  given once, and only with `--aim`. Without it, the step is a milligram.
- **The amount is rounded up** to a whole number of steps, even if the step below is nearer, since
  that one would miss the aim. The whole report is for the mix with the rounded amount, and nothing
  else is rounded to the scale.
- **A coarse step can get an aim refused** that a finer one would meet. If the rounded amount takes
  the mix past the sugar's table, at the start or at the aim's temperature, that table "ends too
  soon". If it's more than `--sugar` accepts, it's "too large". The message then goes on to give the
  unrounded amount, as in "Without --scale, the amount would be 88.090 g".

## How it works
Each table is read along straight lines between its rows, and the two drops are added. The ice is
found by bisection, in exact fractions, and is rounded only at the end, to the nearest milligram. An
aim's amount is found by bisection too. A `--frozen` temperature is read straight from the tables.

## What's proved
Here "just when" means "always when, and only when".

Once the options have been read, the recipe has exactly the total of their water, the total of their
salt, and each of their sugars. It's refused just when there's no water or a total is too large.
No sugar has a factor of 0, and each that weighs anything adds to the mix's sugar.

Once the tables' rows have been read, a table is refused just when it has fewer than two rows, its
concentrations don't rise, its drop falls, or it has a drop above 0 at concentration 0. A pair is
refused as one table just when their rows are the same, whatever the mix, so no curve comes from one
table used for both.

For every mix, pair of accepted tables and temperature:
- An ingredient that the mix has none of never lowers its freezing point.
- Colder never means less ice, and there's none at or above the initial freezing point.
- Ice and liquid add up to exactly the starting water.
- The ice is within half a milligram of where your tables say that freezing stops. A milligram
  counts as ice just when, halfway through freezing it, the tables cover the liquid and put its
  freezing point above the temperature.
- The percentage is the nearest hundredth, and a half rounds up.
- No table is read past either end. A mix is refused just when it starts outside one, and a
  temperature just when the mix would still be freezing at the end of one.
- A mix's refusal names a table that it's outside, that table's first and last concentrations,
  and the mix's own concentration, rounded down.
- A temperature's refusal names the table that ends first, or the sugar's if both end together,
  and that table's last concentration. The coldest temperature that it gives is answered, and none
  that's colder is.
- The search for the ice ends, and each round at least halves the range that holds the answer.
- Neither the calculation nor the report can stop on an overflow or any other internal check.

For every share, aim and scale too:
- A `--frozen` row is the answer for its temperature, and has at least the share. Every warmer
  temperature is answered with less, and a larger share is never warmer.
- A share is refused just when no answered temperature has that much, and with the reason that a
  refused temperature would have.
- No amount is advised for an aim at 0 °C or above.
- An aim's amount is a whole number of steps, and with it the temperature is answered with at most
  the share. No smaller number of steps will do, and it's less than a step above the least number of
  milligrams that will.
- The mix then has just the sugar that listing that amount would give it, and the same water, salt
  and tables. That the printed rows are then the same is only tested.
- An aim is refused just when the salt would be past its table's end with exactly the share frozen,
  even if the mix is already soft enough, or when no whole number of steps that `--sugar` accepts
  will do.
- An aim's refusal names the salt's table in just the first of those cases, and gives the last
  concentration of any table that it names. Otherwise it names the sugar's table or says "too
  large". Choosing between those two, with or without `--scale`, is only tested.
- An aim's refusal has an amount just when one is advised without `--scale`, and it's that one.
- None of these options reads a table past its end, or can stop on an internal check.

The report has a row with one such answer for the aim, for each temperature and for each share, in
that order. Once its options have been read, a run succeeds only if it has printed that report and
refused no row.

The rules above say when the calculation refuses. That the command passes each refusal on unchanged,
adds none of its own and gives the right exit code is only tested.

**The proofs start** from the options and the tables' rows as they were read, and **stop** at the
numbers and names that go into the text. So it isn't proved that every row of your files is read, or
that each number is printed in its right place. The proofs take Stet's libraries, such as its big
integers, on trust.

## What's checked on every run
That no amount or table entry is negative, that each factor and step is more than 0, that there's
some water and a temperature, that an aim's temperature is below 0, that `--scale` comes with an
aim, and that each number is small enough and has few enough decimal places.

## What's only tested
- **Reading the options.** Generated command lines check that splitting and reordering them never
  changes the answer, and that a bad option is refused wherever it stands. A number that's too large
  or has too many decimal places has to be refused as that, in any option and however it's written.
- **Reading the tables,** and using each file for its own ingredient. Generated tables, in many
  layouts, have to be read back exactly, however their numbers are written. With ditto marks, stray
  quotes and faulty rows, each line has to be used as one row, or the table refused. That the CSV
  reader never stops on an internal check is only tested too.
- **The printed text.** Each number and each refusal is compared with a separate model, on generated
  mixes and tables. That the other rows are still printed beside a refusal is tested there too.
- **Working back, as it's printed.** On generated mixes, a `--frozen` row is compared with a run at
  its temperature, and an aim's report, with or without a scale, with a run that lists its amount.
  The amount in a refused aim's message is compared with a run that leaves out `--scale`.
- **The messages** for a bad option or table, and for a refused aim.
- **The exit codes,** including 3 for a closed pipe and a full disk.
- **Size.** Scripts run a table of 100,000 rows at 10,000 temperatures, and with an aim and all
  9,999 shares, with and without a scale. They also run a mix given in 20,000 amounts.
