# Reviews

## 2027-01-06, at 5906d27

**No bug found.** Three gaps are left for the owner, and the first two can accept an unsafe lift.

### For the owner to decide

1. **In the library, a mistyped limit can become no limit.** `SiteLimit.read` returns `none` for a mistake, and `site_limit: none` means the whole capacity. With 16 t on an entry of 17 t, and no hook or rigging, `site_limit: SiteLimit.read(text)` gives `REFUSED: over the 85% limit by 1.55 t` for `85%`. For `85`, `85 %`, `85.0%` or `0%` it gives `ACCEPTED: the margin is 1 t`, and `survey` says that the boom will do. It compiles with no warning. Each call answers rightly by itself, so this isn't counted as a bug, but README.md suggested passing the result straight on. It now warns against that. The command refuses such values. Should the library make this slip impossible?
2. **Two mistakes in a chart's row can cancel out.** A spreadsheet can write 1,800 as `1 800`, and a blank as an empty cell. The format allows neither, but with one of each the row has the right count. In a chart in m and kg, take `radius/boom⇥10⇥20`, `5⇥1 800⇥` and `8⇥900⇥850`, where ⇥ is a tab. 700 kg at boom 20 m and radius 5 m, the empty cell, gives `ACCEPTED: the margin is 100 kg`, from an entry of 800 kg. It's unlikely in a full chart, since every row has to come out at the right count. Should such a row be rejected?
3. **A chart that's cut short in a row's last number is read without warning.** With the last `17900` of charts/us.chart cut to `179`, 9000 lb at boom 100 ft and radius 60 ft has a margin of 5589.5 lb, and not 14450 lb. A cut can only lower an entry or lose rows, so it errs on the safe side. Is that acceptable?

Already decided by the owner, and still so: the library reads `25.000kg` as 25 kg, and accepts it on an entry of 17 t.

### What was tried

- **The command against a new model in exact fractions:** 6,000 single checks and 6,000 envelopes, comparing the exit code and every word of the report. They mixed all the units, site limits, blanks, zeros, ties, moves, margins of 0, lengths within 0.001 of a row and the largest figures. All agreed.
- **The library, from another project:** 20,000 charts that mix meters and feet, with rows only thousandths apart. Every radius tried within a stretch was accepted, each end had the right unit, and less than 0.001 was left out at an end. Charts with no rows or no booms refuse the lift.
- **Arguments:** odd and overflowing weights and limits, and empty, repeated, shortened, clashing and non-UTF-8 options.
- **Chart files:** a byte order mark, CR LF, CR, UTF-16, Latin-1, NULs, no-break spaces, names that look like settings or hold control characters, a chart twice over, and both examples cut at every byte. Also a link, a pipe, a folder and the command's own report as the chart. A full or closed output exits with 3.
- **Size:** envelopes of a million entries with a 1% limit took 3.3 s (1,000 by 1,000), 2.7 s (one column) and 0.9 s (one row).
