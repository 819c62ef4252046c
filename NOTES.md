# Notes

## Open questions about the spec
None.

## Rules that must always hold
1. Colder never means less ice, and there's none above the mix's initial freezing point.
2. Every amount that I give is counted, or the run is refused. Ice and liquid add up to all of my
   water, and no sugar is counted with a factor of 0.
3. The ice is the amount at which the sugar's drop and the salt's add up to the temperature that I
   asked for, to the nearest milligram. An ingredient that the mix has none of adds no drop.
4. The search closes in steadily on each answer, and always ends.
5. My tables are never extended, by any option. Once the options and tables are accepted, each of
   these is refused with the reason, and nothing else is:
   - A mix that starts outside them.
   - A temperature that would concentrate the mix past their end.
   - A `--frozen` share that's more than any answered temperature has.
   - An aim whose salt would be past its table's end with exactly its share frozen.
   - An aim for which no whole number of steps that `--sugar` accepts will do. That includes one
     that `--scale` rounds to more than `--sugar` accepts, or past the sugar's table, at the start
     or at the aim's temperature.
6. The order of my options, and how I split my water or salt among them, never change the curve,
   except that `--frozen` rows keep the order in which I gave them.
7. Every line below my table's header that isn't blank is used as one row, or the table is refused.
   How its numbers are written never changes the curve.
8. No curve comes from one table used for both sugar and salt.
9. A `--frozen` row is the one that I'd get by asking for its temperature. It has at least the
   share, and a thousandth of a degree warmer has less. A larger share is never warmer.
10. An aim's amount is the least whole number of my scale's steps, or of milligrams without
    `--scale`, that gives at most the share that I asked for. So `--scale` only rounds it up, by
    less than a step, and rounds nothing else. If I list that amount with `--sugar` myself, I get
    the same rows.
11. An aim that's refused without `--scale` is refused with it, with the same message. An amount in
    a refused aim's message is the one that I'm advised when I leave out `--scale`.
12. I'm never advised an amount for an aim at 0 °C or above.

## Other rules that a user would notice
### Options
- A factor of 0 is a bad option even for 0 g, and the message asks whether it was left out.
- If another option stands in place of a value of `--sugar` or `--aim`, the message names the first
  that's cut short, and the values that it needs.
- A number that's refused only for its size is "too large", and the message names its option, or
  TEMPERATURE. That includes a temperature too far below 0. A percentage is given its range instead,
  unless it's too large to hold.
- A huge number with the wrong sign is refused for its sign, and one that also has too many decimal
  places for those. But an aim's temperature of 0 or above is always asked about its minus sign.

### Numbers
- A number with too many decimal places is refused, never rounded.
- Any number may have an exponent, as in 6e-05 or 2.50E+01. In an option it has up to three digits,
  and in a table any number of them.
- A number in a table that's above 9223372036854.775807 is refused as too large, with its file and
  line, however many decimal places it has.

### Tables
- Only their numbers make two tables the same, whether they're one file or two.
- The refusal of a drop at concentration 0 names the file and gives that drop.
- A table's other columns and blank lines are ignored, and a line of empty cells, such as `,,` or
  `"",""`, is blank. It's refused if it has two columns named `concentration`, or two named `drop`.
- A table's row is refused if it has only a note, or more or fewer cells than the header.
- A table's lines may end in LF, CR LF, CR CR LF or CR. Its other columns may be in UTF-8 or in an
  older encoding such as Windows-1252, but a file in UTF-16 is refused.

### The curve
- Temperatures are printed in the order given, repeats included.
- The initial freezing point, and the coldest temperature in a refusal, are rounded toward warmer.
- Exactly half a milligram of ice rounds down.
- Plain water is all ice below 0 °C.
- Where a flat stretch of a table lets many amounts of ice fit one temperature, the least is given.

### Refusals
- If a mix starts outside both tables, the refusal names the sugar's.
- If a refused mix's concentration rounds down to the table's last, it's given as "just over" that.
- An aim that isn't refused for the salt's table says that the amount is too large in two cases:
  the sugar's table has the drop that's needed, and the most that `--sugar` accepts falls short of
  it, or an amount that would do is rounded by `--scale` to more than that. Otherwise it names the
  sugar's table.
- Standard error counts refused temperatures and refused `--frozen` shares separately.
