# Notes

## Open questions about the spec
- **Should the library's `Weight.read` refuse an unclear weight too?** The rule is for weights given to the command, so `Weight.read("25.000kg")` is 25 kg. It has to read back whatever a weight prints, such as `1.125 kg`. A program that passes it a planner's text gets no protection.

## Rules that must always hold
1. A lift is never accepted unless the load, the hook and the rigging together fit within the capacity.
2. Rounding never helps a lift, whatever units it and the chart are in.
3. A lift outside the chart is always refused.
4. A lift that depends on a blank entry or an entry of zero is always refused.
5. Unless the chart expressly permits interpolation, a lift between entries gets the lowest capacity among its neighbors.
6. The verdict gives the true margin and the entries that were really used, and a lift isn't refused as too heavy if it fits after rounding.
7. A chart with a mistake in its layout is rejected, and never guessed at.
8. The command never exits with 0 when it's given a lift, unless it accepted that lift.
9. Every line below a chart's heading that isn't empty is one of its rows, or the chart is rejected.
10. The command never gives a verdict on an unclear weight: one in kg or lb that's at least 1, under 1,000, and has exactly three digits after its point.

## Other rules
- A chart that's silent on interpolation forbids it.
- Permission to interpolate covers both the boom length and the radius. If a maker permits only one, mark the chart as forbidding it.
- A load that fits exactly is accepted, with a margin of 0. No safety factor is applied.
- A lift that's exactly on an entry, a row or a column doesn't depend on the blanks or zeros beside it.
- An entry of zero is reported as `blank`, and refuses even a lift with no load. An entry of 0.001 is a capacity, and a boom length or a radius can be 0.
- Interpolation never reaches across a blank, or past the chart's edge.
- Capacities needn't fall as the boom or the radius grows, since those in real charts don't always.
- If both the boom length and the radius are outside the chart, the refusal names the boom length.
- A number with more than three decimals is rejected and not rounded, unless the rest are zeros.
- A setting that's unknown, repeated or below the table's heading makes the chart invalid, as does a table with no rows.
- A chart's lines end with LF or CR LF. Any other line break (CR, vertical tab, form feed, U+0085, U+2028 or U+2029), or any code below 32 but a tab, makes the chart invalid, even in a comment, where it could hide a line. A CR or a form feed at either end of a line is just white space.
