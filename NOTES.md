# Notes

## Open questions about the spec
- **Does a mix with no salt need the salt table to start at 0?** We say yes. A concentration of 0
  is outside a table that starts above it, and no row is ever assumed, so that mix is refused. The
  same goes for sugar.
- **What if a table is flat for a stretch?** Then many amounts of ice fit one temperature. We give
  the least, so there's no ice at the initial freezing point itself.
- **What if a table's drop falls as the concentration rises?** Then one temperature can have
  several separate answers. We take that for a typing mistake, and refuse the table.

## Rules that must always hold
1. Colder never means less ice.
2. There's no ice above the mix's initial freezing point.
3. Ice and liquid add up to the water that I started with.
4. My tables are never extended. A mix that starts outside them is refused, and so is a temperature
   that would concentrate it past their end, with the reason. Nothing that they cover is refused.
5. The ice is the amount at which the sugar's drop and the salt's add up to the temperature that I
   asked for, to the nearest milligram.
6. The search closes in steadily on each answer, and always ends.
