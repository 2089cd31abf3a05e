# Notes

## Open questions about the spec
None.

## Rules that must always hold
1. A lift is never accepted unless the load, the hook and the rigging together fit within the capacity and, if there's a site limit, within that share of it.
2. Rounding never helps a lift, whatever units it and the chart are in, and whatever its site limit.
3. A lift outside the chart is always refused.
4. A lift that depends on a blank entry or an entry of zero is always refused.
5. Unless the chart expressly permits interpolation, a lift between entries gets the lowest capacity among its neighbors.
6. The verdict gives the true margin and the entries that were really used, and a lift isn't refused as too heavy if it fits after rounding. With a site limit, both go by that share of the capacity.
7. A chart with a mistake in its layout is rejected, and never guessed at.
8. The command never exits with 0 when it's given a lift, unless it accepted that lift. For an envelope, it never exits with 0 unless some boom will do.
9. Every line below a chart's heading that isn't empty is one of its rows, or the chart is rejected.
10. The command never gives a verdict or an envelope for an unclear weight: one in kg or lb that's at least 1, under 1,000, and has exactly three digits after its point.
11. The single check accepts the lift at every radius within a stretch, in any unit.
12. Every accepted radius that's a whole number of thousandths of the chart's unit is in a stretch.
13. A move gets `yes` exactly when the lift is accepted all the way, and its least margin is the true one.
14. Without a site limit, a lift or an envelope is judged against the whole capacity, and its report mentions no limit.
15. Given the same site limit, the envelope and the single check agree on every radius and margin.
16. A limit or a boom length that's mistyped is never silently dropped, by the command or the library.
17. A report's answer is always the true one for the chart and the lift or plan that it names.
18. A chart is rejected if its heading or a row has a tab between some of its words and not between others.

## Other rules
- A chart that's silent on interpolation forbids it.
- Permission to interpolate covers both the boom length and the radius. If a maker permits only one, mark the chart as forbidding it.
- A load that fits exactly is accepted, with a margin of 0. No safety factor is applied, other than a site limit that's given.
- A site limit is from 1% to 100%, since more would break rule 1. It's written as digits and then `%`, so `85.0%`, `+85%` and `85 %` are mistakes.
- A limit of 100% is reported like any other. So is a lift that's over both its limit and the chart's capacity.
- A limit's share is taken of the chart capacity as it's printed, after an interpolation is rounded down, and is then rounded down too. A share that comes to 0 isn't a blank.
- A lift that's exactly on an entry, a row or a column doesn't depend on the blanks or zeros beside it.
- An entry of zero is reported as `blank`, and refuses even a lift with no load. An entry of 0.001 is a capacity, and a boom length or a radius can be 0.
- Interpolation never reaches across a blank, or past the chart's edge.
- Capacities needn't fall as the boom or the radius grows, since those in real charts don't always.
- If both the boom length and the radius are outside the chart, the refusal names the boom length.
- A number with more than three decimals is rejected and not rounded, unless the rest are zeros.
- A setting that's unknown, repeated or below the table's heading makes the chart invalid, as does a table with no rows.
- A chart's lines end with LF or CR LF. Any other line break (CR, vertical tab, form feed, U+0085, U+2028 or U+2029), or any code below 32 but a tab, makes the chart invalid, even in a comment, where it could hide a line. A CR or a form feed at either end of a line is just white space.
- The library's `Weight.read` reads `25.000kg` as 25 kg. Only the command refuses an unclear weight.
- Margins along a move tie if the single check gives the same figure for them, after its rounding.
- If a move's least margin is at the pick or the set, it's shown as it was given, even if that's also a row. If the pick and the set are the same radius in two units, the set is shown.
- On a chart that mixes units, each end of a stretch takes the unit of the stretch's row that's nearest to that end, so its two ends can differ in unit.
- On a chart that mixes units, the next row can be less than 0.001 past a stretch's far end. If the lift is accepted again at 0.001 past it, the word in brackets says why that row is refused.
- An end is a length like any other, so it's under 100,000. One that takes its unit from a row in feet stops at 99,999.999 ft, even if the next row is in meters and the lift is accepted further out.
