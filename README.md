# liftcheck

A library and a small command, written in Stet, that check a crane lift against a load chart. They find the capacity, subtract the hook and the rigging, and give a verdict with the margin and the entries used.

## The command

Build it with `stet release -o out/liftcheck`, and then:

```console
$ out/liftcheck charts/metric.chart --boom 15m --radius 6m --load 16t --hook 450kg --rigging 0.12t
ACCEPTED: the margin is 0.43 t

Chart: Example 50 t mobile crane, outriggers fully extended
Lift: boom 15 m, radius 6 m

Entries used (the lowest applies, as the chart doesn't permit interpolation):
  boom  radius  capacity
  10 m     5 m      32 t
  20 m     5 m      28 t
  10 m     8 m      17 t
  20 m     8 m      18 t

Chart capacity  17.000 t
  less hook      0.450 t  (given as 450 kg)
  less rigging   0.120 t
Net capacity    16.430 t
  less load     16.000 t
Margin           0.430 t
```

Each option is needed exactly once, so write `--rigging 0kg` if there's none. The exit code is 0 if the lift is accepted, 1 if it's refused, 2 for a mistake in the arguments or the chart, and 3 if the verdict couldn't be written.

## Units and rounding

Lengths are in `m` or `ft`, and weights in `kg`, `t` (1,000 kg, never a US ton) or `lb`. A lift can mix them, whatever the chart uses. A number has a decimal point, up to three decimals and no thousands separator. Lengths have to be under 100,000 and weights under 1,000,000,000.

Lengths are compared exactly, so 32.808 ft is between entries on a chart that lists 10 m. Weights are worked in thousandths of the chart's unit. The load, the hook and the rigging are each rounded up, and an interpolated capacity is rounded down.

## Charts

```text
# A line that begins with # is a comment.
name: Example crane
length unit: m
weight unit: t
interpolation: forbidden

radius/boom   10    20    30
3             50    30    -
5             32    28    14
8             17    18    15
```

The two units are required. `interpolation` is `permitted` or `forbidden`, and is forbidden if it's left out. Boom lengths go across and radii go down, both increasing, with spaces or tabs between the numbers. Every row needs an entry for each boom length, with `-` for a blank. The capacities are gross, before any deduction. charts/ has two examples, with made-up figures.

A lift's *neighbors* are the entry that it's on, the two that it's between on a row or a column, or else the four around it.

## The library

The library is every module in src/ but main.stet, and does no input or output. From a module beside them:

```stet
import ./chart_text
import ./lift { Lift }
import ./units { Length, Weight }

fn summary(chart_file: Str) -> Text {
  planned = Lift {
    boom: Length { amount: 15, unit: :m },
    radius: Length { amount: 6, unit: :m },
    load: Weight { amount: 16, unit: :t },
    hook: Weight { amount: 450, unit: :kg },
    rigging: Weight { amount: 120, unit: :kg },
  }

  match lift.assess(chart_text.parse(chart_file), planned) {
    :accepted(found) => "fits, with {found.margin} {found.unit.name} to spare"
    :overloaded(found) => "too heavy for a capacity of {found.rating.capacity} {found.unit.name}"
    :unrated(_) => "outside the chart, or depends on a blank entry"
  }
}
```

`found.rating.entries` lists the entries used, and `report.describe` writes the command's report. To build a chart without text, call `Chart.new` and `add_row` in chart.stet.

## What's proved, and what's tested

These are proved of `lift.assess`, for every chart and lift:

- A lift is refused with no capacity exactly when it's outside the chart or has a blank neighbor.
- Otherwise the entries reported are exactly its neighbors. The capacity is the lowest of them or, only if the chart permits it, their bilinear interpolation rounded down. It's never more than the highest of them.
- The margin is that capacity less the load, the hook and the rigging, and the lift is accepted exactly when the margin isn't negative.
- Rounding never increases the margin. Rounding the three weights costs less than 0.003 of the chart's unit, and rounding an interpolation less than 0.001.
- It never overflows or crashes.

It's also proved that every chart has increasing axes and complete rows, that lengths are compared exactly, and that the command gives a lift exit code 0 only if `assess` accepted it.

These are only tested: the sizes of the weight units, which the proofs take as given; reading charts, numbers and options; which reason is named when there's no capacity; and the printed report. One test compares the whole command with a separate plain model, on generated charts and loads right at the limit. Nothing can check that a chart was copied correctly from the maker's.
