# Notes

## Open questions about the spec
None.

## Rules that must always hold
1. A lift is never accepted unless the load, the hook and the rigging together fit within the capacity and, if there's a site limit, within that share of it. If they fit after rounding, it's never refused as too heavy. The verdict gives the true margin, under any site limit, and the entries that were really used.
2. Rounding never helps a lift, whatever units it and the chart are in, and whatever its site limit.
3. A lift is always refused if it's outside the chart, or depends on a blank entry or an entry of zero.
4. Unless the chart expressly permits interpolation, a lift between entries gets the lowest capacity among its neighbors.
5. A chart with a mistake in its layout is rejected, and never guessed at. That includes a line below the heading that's neither empty nor a row, and a heading or a row that has a tab between some of its words and not between others.
6. Given the same site limit or none, the envelope and the single check agree on every radius and margin. The single check accepts the lift at every radius within a stretch, in any unit, and every accepted radius that's a whole number of thousandths of the chart's unit is in a stretch. A move gets `yes` exactly when the lift is accepted all the way, and its least margin is the true one.
7. A report's answer is always the true one for the chart and the lift or plan that it names.
8. The command never exits with 0 when it's given a lift, unless it accepted that lift. For an envelope, it never exits with 0 unless some boom will do.
9. The command never gives a verdict or an envelope for an unclear weight: one in kg or lb that's at least 1, under 1,000, and has exactly three digits after its point.
10. A site limit or a boom length that's mistyped is never silently dropped, by the command or the library.

## Other rules
- Permission to interpolate covers both the boom length and the radius. If a maker permits only one, mark the chart as forbidding it.
- A site limit is written as digits and then `%`, so `85.0%`, `+85%` and `85 %` are mistakes.
- A site limit of 100% is reported like any other. So is a lift that's over both its site limit and the chart's capacity.
- An entry of zero is reported as `blank`. An entry of 0.001 is a capacity, even if a site limit's share of it comes to 0, and a boom length or a radius can be 0.
- Capacities needn't fall as the boom or the radius grows, since those in real charts don't always.
- A number with more than three decimals is rejected and not rounded, unless the rest are zeros.
- A setting that's unknown or below the table's heading makes the chart invalid, as does a table with no rows.
- A chart's lines end with LF or CR LF. Any other line break (CR, vertical tab, form feed, U+0085, U+2028 or U+2029), or any code below 32 but a tab, makes the chart invalid, even in a comment, where it could hide a line. A CR or a form feed at either end of a line is just white space.
- Margins along a move tie if the single check gives the same figure for them, after its rounding.
- If a move's least margin is at the pick or the set, it's shown as it was given, even if that's also a row. If the pick and the set are the same radius in two units, the set is shown.
- On a chart that mixes units, the next row can be less than 0.001 past a stretch's far end. If the lift is accepted again at 0.001 past it, the word in brackets says why that row is refused.
- A stretch's end is a length like any other, so it's under 100,000. One that takes its unit from a row in feet stops at 99,999.999 ft, even if the next row is in meters and the lift is accepted further out.
