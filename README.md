# liftcheck

liftcheck helps a lift planner check whether a crane can carry a load. It's a library and a small command, written in Stet.

A crane's maker publishes a *load chart*, which is a table of the greatest weight that's allowed at each boom length and radius. That weight is the *capacity*. The *radius* is the horizontal distance from the crane's pivot to the load. The crane carries more than the load, since it also lifts its hook and the *rigging*, which is the slings and shackles that hold the load.

You give liftcheck a chart and a lift. It finds the capacity, subtracts the hook and the rigging, and accepts the lift only if the load fits in what's left. Its verdict shows the *margin*, which is the weight to spare, and the chart's entries that it used. It can also hold a lift to a site's limit, and show a load's *envelope*, which is the radii at which each boom length can carry it.

## Check a lift with the command

Build the command with `stet release -o out/liftcheck`, which takes some minutes the first time, as it runs the proofs. This example lifts 16 t at a radius of 6 m on a 15 m boom, using one of the two made-up charts in charts/.

```console
$ out/liftcheck charts/metric.chart --boom 15m --radius 6m --load 16t --hook 450kg --rigging 0.12t
ACCEPTED: the margin is 0.43 t

Chart: Example 50 t mobile crane, outriggers fully extended
Lift: boom 15 m, radius 6 m

Entries used (the lowest applies, as the chart doesn't permit interpolation):
  boom  radius  capacity
  10 m     5 m      32 t
  20 m     5 m      28 t
  10 m     8 m      17 t
  20 m     8 m      18 t

Chart capacity  17.000 t
  less hook      0.450 t  (given as 450 kg)
  less rigging   0.120 t
Net capacity    16.430 t
  less load     16.000 t
Margin           0.430 t
```

That's a *single check*, of one lift. Each of its five options is needed exactly once, so write `--rigging 0kg` if there's none. `--help` or `-h` by itself prints the options and exits with 0, but with any other argument it's a mistake.

| Exit code | Meaning |
|-|-|
| 0 | The lift is accepted. |
| 1 | The lift is refused. |
| 2 | There's a mistake in the arguments or the chart. |
| 3 | The report or the help couldn't be written. |

## Check a lift from another project

Make a Stet project, and add the library to it. PATH is this folder, and `cranes` is any scope that you like.

```sh
stet new planner tool empty
cd planner
stet add PATH cranes/liftcheck
```

Put this in the project's src/main.stet. The library does no input or output, so you give it the chart's text.

```stet
import cranes/liftcheck { Length, Lift, Weight }

const chart_text = """
  length unit: m
  weight unit: t
  radius/boom  10  20
  5            32  28
  8            17  18
  """

fn main() {
  chart = liftcheck.parse(chart_text)
  planned = Lift {
    boom: Length { amount: 15, unit: :m },
    radius: Length { amount: 6, unit: :m },
    load: Weight { amount: 16, unit: :t },
    hook: Weight { amount: 450, unit: :kg },
    rigging: Weight { amount: 120, unit: :kg },
  }

  Console.print(match liftcheck.assess(chart, planned) {
    :accepted(found) => "fits, with {found.margin} {found.unit.name} to spare"
    :overloaded(found) => "too heavy for a capacity of {found.rating.capacity} {found.unit.name}"
    :unrated(_) => "outside the chart, or depends on a blank entry"
  })
}
```

```console
$ stet run
fits, with 0.430 t to spare
```

`found.rating.entries` lists the entries that were used, and `liftcheck.describe(chart, planned)` writes the command's report. [More on the library](#more-on-the-library) has the other calls.

## How a lift is judged

A lift's *neighbors* are the entry that it's on, the two that it's between on a row or a column, or else the four around it. No other entry counts.

- A lift gets the lowest capacity among its neighbors, unless the chart expressly permits *interpolation*, which is estimating between entries.
- A lift is always refused if it's outside the chart, or if one of its neighbors is blank.
- Rounding never works in a lift's favor. A load that fits exactly after rounding is accepted, with a margin of 0.
- No safety factor is applied, so the whole capacity may be used unless you give a site's limit.

## What's proved, and what's tested

Stet's compiler proves these for every input:

- A chart's text is read just as it's written, or is rejected if it breaks the format.
- A lift is accepted exactly when the rules above give it a capacity and, after rounding, it fits that and any site limit. Its margin is never overstated.
- Every radius that an envelope offers for a load is one at which that lift is accepted.
- The command judges the lift in its options against the chart in its file, and its exit code matches the answer.

The text of the reports and the errors is only tested. The same goes for how the command reads its flags, and for the command and the envelope never crashing. Nothing can check that a chart was copied correctly from the maker's. [The proofs and tests in detail](#the-proofs-and-tests-in-detail) has the full list.

## Write a chart

```text
# Above the table, a line that begins with # is a comment.
name: Example crane
length unit: m
weight unit: t
interpolation: forbidden

radius/boom   10    20    30
3             50    30    -
5             32    28    14
8             17    18    15
```

The two units are required. `interpolation` is `permitted` or `forbidden`, and is forbidden if it's left out.

Boom lengths go across and radii go down, and both have to increase. Every row needs an entry for each boom length, with `-` for a blank. An entry of zero, however it's written, is a blank too, since some makers print 0 where no lift is allowed. The capacities are gross, before any deduction.

Comments go above the `radius/boom` heading. Below it, even after the last row, a line that begins with `#` makes the chart invalid, since it could be a row that a spreadsheet spoiled with `#REF!`. Empty lines are allowed anywhere.

Spaces or tabs separate the numbers. In the heading, and in each row by itself, if there's a tab between any two words, there has to be one between every two. Otherwise the chart is invalid, since a spreadsheet's `1 800` could make up the count for an empty cell. Repeated tabs, spaces beside a tab and white space at a line's ends are fine, and settings and comments can have any mix.

Two mistakes can't be detected. With no tabs between its words, `5 1 800` is a radius and two entries, so never put a space within a number. And a chart that's cut short in its last number is read as it's written, with `85` for `850`, which only lowers a capacity.

## Keep to a site's limit

Most sites allow only a share of what the chart lists. `--limit`, a whole number from 1 to 100 with a percent sign, judges the lift against that share of the chart capacity. The hook and the rigging come off after the share is taken, and the margin is what's left under the limit. A lift exactly at the limit is accepted.

```console
$ out/liftcheck charts/metric.chart --boom 15m --radius 6m --load 16t --hook 450kg --rigging 0.12t --limit 85%
REFUSED: over the 85% limit by 2.12 t

Chart: Example 50 t mobile crane, outriggers fully extended
Lift: boom 15 m, radius 6 m

Entries used (the lowest applies, as the chart doesn't permit interpolation):
  boom  radius  capacity
  10 m     5 m      32 t
  20 m     5 m      28 t
  10 m     8 m      17 t
  20 m     8 m      18 t

Chart capacity  17.000 t
Limit 85%       14.450 t
  less hook      0.450 t  (given as 450 kg)
  less rigging   0.120 t
Net capacity    13.880 t
  less load     16.000 t
Margin          -2.120 t
```

That exits with 1, like any refusal. A lift that's outside the chart or depends on a blank is reported as it is with no limit. Any other value, such as `85`, `0%` or `110%`, is a mistake in the arguments, as is a second `--limit`.

## Find where a load can go

To see a load's envelope on each of the chart's boom lengths, give `--envelope` in place of `--radius`. With `--boom` it covers just that boom length, which may be between columns. `--pick` and `--set` add a *move* from the radius where the load is picked up to the one where it's set down. They can be in either order and either unit.

```console
$ out/liftcheck charts/metric.chart --envelope --load 7.5t --hook 450kg --rigging 0.12t --pick 6m --set 11m
ENVELOPE: 1 of 3 boom lengths will do

Chart: Example 50 t mobile crane, outriggers fully extended
Weight: 8.07 t (load 7.5 t, hook 450 kg, rigging 0.12 t)
Move: 6 m to 11 m

boom 10 m: 3 m to 8 m (blank); no
boom 20 m: 3 m to 12 m (overload); yes, least margin 0.93 t at 11 m
boom 30 m: 5 m to 8 m (overload); no
```

`Weight` adds the load, the hook and the rigging, after each is rounded up in the chart's unit.

A boom's line lists each *stretch*, an unbroken range of radii at which the single check accepts the lift, nearest first. Both ends are included, and one that falls between rows is rounded inward, to 0.001 of the chart's unit. The word in brackets says why the lift is refused 0.001 past the far end: `edge` (outside the chart), `blank` or `overload`. A boom with no stretch reads `none`, and one that the chart doesn't cover reads `outside the chart`.

With no move, a boom will do if it has a stretch. With one, it will do only if the lift is accepted at every radius from the pick to the set, which is judged exactly and not by the rounded ends. Its line then gives the least margin on the way, and where that is: the pick, the set or a row between them, and the furthest out on a tie.

The envelope takes `--limit` too, for its stretches and its move. It then has the line `Limit: 85% of the chart capacity` after `Weight`, and the word in brackets is `limit` in place of `overload`.

The exit code is 0 if some boom will do and 1 if none will, with 2 and 3 as above. It's a mistake to give `--radius` with `--envelope`, `--pick` or `--set` without it, one of those two without the other, or any option twice.

## Units and rounding

Lengths are in `m` or `ft`, and weights in `kg`, `t` (1,000 kg, never a US ton) or `lb`. A lift can mix them, whatever the chart uses. A number has a decimal point, up to three decimals and no thousands separator. Lengths have to be under 100,000 and weights under 1,000,000,000.

Lengths are compared exactly, so 32.808 ft is between entries on a chart that lists 10 m. Weights are worked in thousandths of the chart's unit. The load, the hook and the rigging are each rounded up, and an interpolated capacity is rounded down. A limit's share of the capacity is then rounded down too.

Many planners write 25 tonnes as `25.000kg`, so the command won't guess. A load, a hook or a rigging in `kg` or `lb` is *unclear* if it's at least 1, under 1,000, and has exactly three digits after its point, and that's a mistake in the arguments. Write `25000kg` or `25kg`. If you do mean three decimals, add a zero, as in `450.1250kg`.

That rule goes no further. In `16.250t`, `450.25kg`, `0.125kg` and `1250.125kg` the point is a decimal point, as it is in every length, in a chart's own figures and in the library, including `Weight.read`. So `25.000` in a chart in kg is 25 kg.

## More on the library

liftcheck.stet lists all that the library offers. To build a chart without text, call `Chart.new` and `add_row`, which stores an entry of zero as a blank.

`liftcheck.survey(chart, Plan { load, hook, rigging })` returns the envelope as data, and a `Plan` can also have a `boom` and a `move`. The envelope's `reaches` has each boom length's `stretches`, its `least` margin on the move, and whether it `will_do`. `liftcheck.describe_envelope(chart, plan)` writes the command's report. If a chart that's built by calls mixes units, each end of a stretch is in the unit of the stretch's row that's nearest to it.

Both reports work out their own answer, so it's always the one for the chart and the lift or plan that they name. To get both the data and the report, make both calls, which does that work twice.

A `Lift` or a `Plan` can have a limit, as in `site_limit: :given(SiteLimit { percent: 85 })`. `found.share` is then what the limit allows, and `found.rating.capacity` is still the chart's. A lift that's over its limit is `:overloaded`, and a stretch that the site's limit ends has `limit: :overload`, since a stretch's `limit` says why it ends. Only the reports word those differently.

`site_limit` and `share` have defaults, so code that gives no limit can leave them out, but a pattern that takes a `Lift`, a `Plan` or an `Assessment` apart has to name them or end with `..`.

A `site_limit` and a plan's `boom` are each a `Choice`, which is `:given(value)` or, by default, `:left_out`. `SiteLimit.read` and `Length.read` return `none` for a mistake, such as `85` or `20`. That doesn't fit a `Choice`, so your code won't compile until it handles the mistake, as this function does:

```stet
import cranes/liftcheck { Length, Plan, SiteLimit }

type Mistake = bad_limit | bad_boom

fn narrowed(plan: Plan, limit_text: Str, boom_text: Str) -> Plan {
  limit = SiteLimit.read(limit_text) else fail Mistake.bad_limit
  boom = Length.read(boom_text) else fail Mistake.bad_boom
  Plan { ..plan, site_limit: :given(limit), boom: :given(boom) }
}
```

## The proofs and tests in detail

To run them all, use `stet prove --thorough` and then `stet test --thorough --scripts`.

**Reading a chart** (`chart_text.parse`) is proved for every text, against the definition of the format in src/chart_format.stet:

- The chart has the name, units, boom lengths, radii, capacities and blanks that are written, and no others, with a blank for each entry of zero. It permits interpolation only if the text says so.
- Every line below the heading is one of the chart's rows, unless it's empty or only white space.
- A text is rejected exactly when it breaks the format, as with a repeated setting, a bad number, a short row, a tab between only some of a row's words, a comment below the heading or lengths out of order. If the error names a line, it's the first with a mistake.
- It never crashes.

Every chart, however it's built, has increasing axes, complete rows and no capacity of zero. `Chart.new` and `add_row` refuse only lengths out of order or a row of the wrong size. `add_row` turns each zero into a blank, and keeps every other entry as it's given.

**Assessing a lift** (`lift.assess`) is proved for every chart and lift, with any site limit or none:

- A lift is refused with no capacity exactly when it's outside the chart or has a blank neighbor, which includes one that was given as zero. If several reasons apply, it names the boom length first, then the radius, then a blank.
- Inside the chart, the entries reported are exactly its neighbors, each once. The capacity is the lowest of them or, only if the chart permits it, their bilinear interpolation rounded down. It's never more than the highest of them, and the verdict names the method that was used.
- The margin is that capacity less the load, the hook and the rigging. With a site limit, the share is taken first, and rounded down. The lift is accepted exactly when the margin isn't negative.
- Rounding never increases the margin. Rounding the three weights costs less than 0.003 of the chart's unit, and rounding an interpolation or a share less than 0.001 each. Lengths are compared exactly. The claims define each unit's size separately from the code.
- An accepted lift, with its hook and rigging, never weighs more than its lowest neighbor, or its highest if the chart permits interpolation. With a site limit, it's within that share of the same entry.
- It never overflows or crashes.

**An envelope** (`envelope.survey`) is proved for every chart and plan, against the single check itself, given the same site limit or none:

- It covers each of the chart's boom lengths in order, or only the one that's given, and says truly whether each is on the chart.
- The single check accepts the lift at every radius within a stretch, in either unit.
- If the chart's radii are all in one unit, as in any chart that's read from text, every accepted radius in that unit is in a stretch.
- The stretches are in order, with a refused row between each and the next.
- With no move, a boom will do exactly when the lift is accepted at some radius. With one, it will do exactly when the lift is accepted at every radius from the pick to the set, in either unit.
- A boom has a least margin exactly when there's a move and it can make it. That's the single check's margin at the place that's named, and no radius on the way has less. The place is the pick, the set or a row between them, and the furthest out of those on a tie.
- The weight is never understated, and rounding adds less than 0.003 of the chart's unit.

**A report,** from the library or the command, is proved to be written from one chart, one lift or plan, and the true verdict or envelope for those. How it prints them is only tested.

**The command** is proved to do this:

- It works out at most one verdict or, with `--envelope`, one envelope. It uses the chart in the file that it was given, and the weights, the lengths and any limit in its options.
- A length or a weight that it reads has the number and the unit that were written. A limit that it reads was written as that number and a percent sign.
- It never gives a verdict or an envelope for a weight that's unclear.
- Without `--envelope`, it exits with 0 only if that lift was accepted or its one argument asked for help, and with 1 only if the lift was refused. For a lift, it has then printed just the report on that verdict, which begins with ACCEPTED or REFUSED to match.
- With `--envelope`, it exits with 0 only if some boom will do, and with 1 only if none will. It has then printed just the report on that envelope.
- It exits with 2 exactly when it rejects the arguments or the chart, or can't read the file. Which arguments it rejects is only tested.
- It exits with 3 exactly when writing the report or the help failed, and with 0 or 1 only if that was written.

**The proofs stop** at Stet's standard library, which they trust to split the command line, read the file and turn digits into a number. The bounds on a number's size are checked as it's read.

**These are only tested:**

- A lift's report after its first word, including the figures as they're printed and the order of the entries.
- All the text of an envelope's report, including its radii and margins as they're printed, and its `yes` and `no`.
- That an envelope and the command never crash. Their proofs cover every answer that they give, but not that they always give one.
- The reason that's given for the end of a stretch, and the word for it. On a chart that mixes units, the unit of each end, and that no more is left out than rounding calls for.
- Which flag sets which option, that valid options are accepted, and that missing, repeated or clashing ones aren't.
- Which mistake an error describes, and its wording.
- That the functions in liftcheck.stet pass their arguments on unchanged to those in src/. A script tries them from another project.
- That a caller's code doesn't compile if it passes on a failed read as a limit or a boom length, or gives a report an answer of its own. Another script tries those slips.

One test compares the command's exit code and its whole report, apart from spacing and the chart's name, with a separate plain model, on generated charts with decimals and loads that only just fit or only just don't. A second does the same for the envelope, with a model that tries every radius. Both run each case with a site limit and without. Another writes out generated charts and reads them back.

The command's other tests are in src/command_tests/, with a file for each subject. One script runs this page's examples. Another runs the built command on charts of 1,000 by 1,000 entries, where an envelope takes about a second. The slowest that we could make with a site limit takes about four.

## If you used an older version

If your code no longer compiles, make these changes.

| In place of | Write |
|-|-|
| `describe(chart, planned, verdict)` | `describe(chart, planned)` |
| `describe_envelope(chart, plan, found)` | `describe_envelope(chart, plan)` |
| `site_limit: limit`, or a plan's `boom: length` | `site_limit: :given(limit)`, `boom: :given(length)` |
| `site_limit: none`, or a plan's `boom: none` | `:left_out`, or leave the field out |
| `plan.site_limit` or `plan.boom`, as an optional | `plan.site_limit.if_given()`, `plan.boom.if_given()`, and likewise for a lift's limit |
| a `match` on every case of `Problem` | an arm for `:mixed_separators` too |

If you keep lifts or plans as JSON, a limit or a plan's boom in the older form, such as `"85%"`, is an error when it's read.
