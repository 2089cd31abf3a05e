# Reviews

## 2027-01-06, at 5906d27

**No bug found.** Three gaps are left for the owner, and the first two can accept an unsafe lift.

### For the owner to decide

1. **In the library, a mistyped limit can become no limit.** `SiteLimit.read` returns `none` for a mistake, and `site_limit: none` means the whole capacity. With 16 t on an entry of 17 t, and no hook or rigging, `site_limit: SiteLimit.read(text)` gives `REFUSED: over the 85% limit by 1.55 t` for `85%`. For `85`, `85 %`, `85.0%` or `0%` it gives `ACCEPTED: the margin is 1 t`, and `survey` says that the boom will do. It compiles with no warning. Each call answers rightly by itself, so this isn't counted as a bug, but README.md suggested passing the result straight on. It now warns against that. The command refuses such values. Should the library make this slip impossible?
2. **Two mistakes in a chart's row can cancel out.** A spreadsheet can write 1,800 as `1 800`, and a blank as an empty cell. The format allows neither, but with one of each the row has the right count. In a chart in m and kg, take `radius/boom⇥10⇥20`, `5⇥1 800⇥` and `8⇥900⇥850`, where ⇥ is a tab. 700 kg at boom 20 m and radius 5 m, the empty cell, gives `ACCEPTED: the margin is 100 kg`, from an entry of 800 kg. It's unlikely in a full chart, since every row has to come out at the right count. Should such a row be rejected?
3. **A chart that's cut short in a row's last number is read without warning.** With the last `17900` of charts/us.chart cut to `179`, 9000 lb at boom 100 ft and radius 60 ft has a margin of 5589.5 lb, and not 14450 lb. A cut can only lower an entry or lose rows, so it errs on the safe side. Is that acceptable?

Already decided by the owner, and still so: the library reads `25.000kg` as 25 kg, and accepts it on an entry of 17 t.

### What was tried

- **The command against a new model in exact fractions:** 6,000 single checks and 6,000 envelopes, comparing the exit code and every word of the report. They mixed all the units, site limits, blanks, zeros, ties, moves, margins of 0, lengths within 0.001 of a row and the largest figures. All agreed.
- **The library, from another project:** 20,000 charts that mix meters and feet, with rows only thousandths apart. Every radius tried within a stretch was accepted, each end had the right unit, and less than 0.001 was left out at an end. Charts with no rows or no booms refuse the lift.
- **Arguments:** odd and overflowing weights and limits, and empty, repeated, shortened, clashing and non-UTF-8 options.
- **Chart files:** a byte order mark, CR LF, CR, UTF-16, Latin-1, NULs, no-break spaces, names that look like settings or hold control characters, a chart twice over, and both examples cut at every byte. Also a link, a pipe, a folder and the command's own report as the chart. A full or closed output exits with 3.
- **Size:** envelopes of a million entries with a 1% limit took 3.3 s (1,000 by 1,000), 2.7 s (one column) and 0.9 s (one row).

## 2027-01-07, at acb4103

**No bug found.** This review looked where the last one didn't. The code hasn't changed since, so its three gaps still stand. Here are two more, both in the library and both already named in its documentation.

### For the owner to decide

1. **A report can show an old answer under a changed lift or plan.** liftcheck.stet says that `describe` and `describe_envelope` have to be given the answer for that same lift or plan, but nothing checks it. Take one boom of 10 m, with 32 t at 5 m and 17 t at 8 m, and a load of 16 t with no hook or rigging. Survey it with no limit, add an 85% limit to the plan, and describe the first envelope. The report says `Limit: 85% of the chart capacity` and `5 m to 8 m (edge)`, where a new survey gives `5 m to 5 m (limit)`. Likewise, the verdict for 5 m, described with the radius changed to 50 m, prints `ACCEPTED` above `Lift: boom 10 m, radius 50 m`. It's the caller's mistake, and the command can't make it, but the report could pass an unsafe lift, and README.md doesn't warn of it. Should the library make this slip impossible?
2. **One kind of caller does need a change for the site limit.** The ticket says that a caller that gives no limit needs none. But a pattern that names a `Lift`'s five older fields, with no `..`, no longer compiles. README.md says so, and the compiler's error says what to add, so it can't give a wrong answer. Is that acceptable?

### What was tried

- **The release,** built from a clean clone by README.md's command, since a user runs that one. It gives the expected answer in all 24 of the given cases.
- **The library's reports on charts that mix meters and feet,** from a program in another project, against a new model in exact fractions. On 30,000 charts, 60,000 envelopes with a move agreed on each stretch's ends, the word in brackets, `yes` or `no`, and the least margin and its place. That includes 672 ends where the word comes from the next row, by the rules in NOTES.md. So did the verdicts and accepted margins of 60,000 single checks. About 19,000 bad rows among the good ones were refused, and left the chart as it was. README.md's sample works.
- **A run that's disturbed:** five signals, sent at the start, during the work, during the report and while the chart was still arriving through a pipe. None ended with 0 or 1. A report that's cut off by a limit on file size exits with 3, and one whose reader waits 35 s arrives whole. With the chart replaced over and over during 400 runs, each answer came from one whole version. A closed or full standard error leaves the exit code as it was.
- **Arguments:** 1,000 shuffles of an envelope's options, with and without `=`, gave one report. A limit after `--`, with a long dash or undone by `--no-limit` is a mistake, and is never silently dropped. So are `--envelope=false`, `25 000kg` and `12ft6in`.
- **What makers' charts hold:** `17*`, `(17)`, `17,5`, `n/a`, long dashes, a note after a row, `not permitted`, a `boom/radius` heading, a wrapped heading and a second table are all rejected. 10,000 randomly damaged copies of charts/us.chart caused no crash.
- **Size:** a number or a name of 10 MB, 5 million comments, and an envelope on 400,000 rows that were added by calls each took under a second.
