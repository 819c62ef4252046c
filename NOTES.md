# Notes

## Open questions about the spec
None.

## Rules that must always hold
1. Colder never means less ice.
2. There's no ice above the mix's initial freezing point.
3. Ice and liquid add up to all the water that I gave.
4. My tables are never extended. A mix that starts outside them is refused, and so is a temperature
   that would concentrate it past their end, with the reason. Once the options and tables are
   accepted, no mix or temperature that they cover is refused. Rule 15 has shares and aims.
5. The ice is the amount at which the sugar's drop and the salt's add up to the temperature that I
   asked for, to the nearest milligram.
6. The search closes in steadily on each answer, and always ends.
7. Every amount that I give is counted, or the run is refused.
8. The order of my options, and how I split my water or salt among them, never change the curve,
   except that `--frozen` rows keep the order in which I gave them.
9. Every line below my table's header that isn't blank is used as one row, or the table is refused.
10. A sugar that I list is never counted with a factor of 0, and no curve comes from one table used
    for both sugar and salt.
11. An ingredient that the mix has none of never lowers its freezing point.
12. How a number is written in my tables never changes the curve.
13. A `--frozen` row is the one that I'd get by asking for its temperature. It has at least the
    share, and a thousandth of a degree warmer has less. A larger share is never warmer.
14. An aim's amount is a whole number of my scale's steps, which are milligrams without `--scale`.
    It gives at most the share that I asked for, and no smaller number of steps does. If I list
    that amount with `--sugar` myself, I get the same rows.
15. No option extends my tables. A `--frozen` share is refused just when no answered temperature has
    that much. An aim is refused just when the salt would be past its table's end with exactly its
    share frozen, or no whole number of steps that `--sugar` accepts will do.
16. `--scale` always rounds the aim's amount up, by less than a step, and rounds nothing else. The
    aim is refused if that takes the mix past the sugar's table, at the start or at the aim's
    temperature, or is more than `--sugar` accepts. An aim that's refused without `--scale` is
    refused with it, with the same message.
17. I'm never advised an amount for an aim at 0 °C or above.
18. An amount in a refused aim's message is the one that I'm advised when I leave out `--scale`.

## Other rules that a user would notice
- A factor of 0 is a bad option, even for 0 g, and the message asks whether it was left out. An
  amount of 0 g is fine.
- If another option stands in place of a value of `--sugar` or `--aim`, the message names the first
  that's cut short, and the values that it needs.
- Temperatures have no option of their own. Any number that's left over is one.
- Temperatures are printed in the order given, repeats included. One that's refused keeps its row,
  and the others are still answered.
- A number with too many decimal places is refused, never rounded.
- A number on the command line that's refused only for its size is "too large", and the message
  names its option, or TEMPERATURE. That includes a temperature too far below 0. A percentage is
  given its range instead, unless it's too large to hold.
- A huge number with the wrong sign is refused for its sign, and one that also has too many decimal
  places for those. But an aim's temperature of 0 or above is always asked about its minus sign.
- The initial freezing point, and the coldest temperature in a refusal, are rounded toward warmer.
  So the first never has ice, and the second can always be asked for.
- The concentration of a mix that starts outside a table is rounded down. If that makes it the
  table's last, it's given as "just over" that.
- Exactly half a milligram of ice rounds down. The percentage is of the starting water, and a half
  rounds up.
- Sugar and salt may be left out, but both tables are always needed, and there must be some water.
- Plain water is all ice below 0 °C.
- No row is assumed at concentration 0. So a mix with no salt is refused if the salt table starts
  above 0, and the same goes for sugar.
- Where a flat stretch of a table lets many amounts of ice fit one temperature, the least is given.
  So there's no ice at the initial freezing point itself.
- Two tables with exactly the same rows are refused, whatever the mix, and whether they're one file
  or two. Only the numbers count. Tables that differ in any number, or by a row, are accepted.
- A table is refused if it has a row at concentration 0 whose drop isn't 0, and the message names
  the file and gives that drop. One that starts above concentration 0 may start with any drop.
- A table whose drop falls as the concentration rises is refused.
- A table's other columns and blank lines are ignored, and a line of empty cells, such as `,,` or
  `"",""`, is blank. It's refused if it has two columns named `concentration`, or two named `drop`.
- A table's row is refused if it has only a note, or more or fewer cells than the header.
- Any number may have an exponent, as in 6e-05 or 2.50E+01. In an option it has up to three digits,
  and in a table any number of them.
- A number in a table that's above 9223372036854.775807 is refused as too large, with its file and
  line, however many decimal places it has.
- A table's lines may end in LF, CR LF, CR CR LF or CR. Its other columns may be in UTF-8 or in an
  older encoding such as Windows-1252, but a file in UTF-16 is refused.
- A refusal names the table that ends first, or the sugar's if both end together. If a mix starts
  outside both, it names the sugar's too.
- A refused aim has its own order. It names the salt's table if the share is past that one's end,
  whatever the sugar does. It says that the amount is too large only if the sugar's table has the
  drop that's needed, and the most that `--sugar` accepts falls short of it, or if an amount that
  would do is rounded by `--scale` to more than that. Otherwise it names the sugar's table.
- Standard error counts refused temperatures and refused `--frozen` shares separately.
