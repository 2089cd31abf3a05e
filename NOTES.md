# Notes

## Open questions about the spec
- **What if a chart doesn't say whether interpolation is permitted?** The spec says that each chart does, and also that permission has to be express. A silent chart is read, and treated as forbidding it.
- **What if a maker permits interpolation along the radius, but not between boom lengths?** The spec has one yes or no for each chart, so permission covers both. Mark such a chart as forbidding it.
- **Does a load that exactly equals the net capacity fit?** It's taken to fit, with a margin of 0. The spec names no safety factor, so none is applied.

## Rules that must always hold
1. A lift is never accepted unless the load, the hook and the rigging together fit within the capacity.
2. Rounding never helps a lift, whatever units it and the chart are in.
3. A lift outside the chart is always refused.
4. A lift that depends on a blank entry is always refused.
5. Unless the chart expressly permits interpolation, a lift between entries gets the lowest capacity among its neighbors.
6. The verdict gives the true margin and the entries that were really used, and a lift that fits isn't refused.
7. A chart with a mistake in its layout is rejected, and never guessed at.
