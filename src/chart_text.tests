import ./helpers { feet, meters, sample_chart }
import ./units { LengthAmount }

const metric_chart: [u8] = embed "../charts/metric.chart"
const us_chart: [u8] = embed "../charts/us.chart"
const units_lines = "length unit: m\nweight unit: t\n"

test "a chart is read with its settings, axes and blanks" {
  text = """
    # A comment
    name: sample
    weight unit: t
    length unit: m
    interpolation: permitted
      # Another

    radius/boom  10  20  30
    3            50  30  -
    5            32  28  14

    8            17  18  15
    12           -   9   8
    """

  expect parse(text) == sample_chart(:permitted)

  // The same, as saved on Windows, and as pasted from a spreadsheet.
  expect parse("\u{feff}" + text.replace("\n", "\r\n")) == sample_chart(:permitted)
  expect parse(text.replace("  ", "\t")) == sample_chart(:permitted)
}

test "a chart can be in feet and pounds" {
  us = parse(us_chart.utf8() else panic("the example is text"))
  expect us.weight_unit == :lb and us.booms.marks == [feet(60), feet(80), feet(100)]
}

test "capacities, boom lengths and radii keep their decimals" {
  metric = parse(metric_chart.utf8() else panic("the example is text"))
  expect metric.rows[4] == [none, 5.2, 5.6] and metric.rows[5] == [none, none, 2.45]

  fine = parse("{units_lines}radius/boom 10.25 10.5\n3.5 0.001 0\n3.501 12.050 -")
  expect fine.booms.marks == [meters(10.25), meters(10.5)]
  expect fine.radii.marks == [meters(3.5), meters(3.501)]
  expect fine.rows == [[0.001, none], [12.05, none]]
}

test "a zero is a blank only where it's an entry" {
  zeros = parse("{units_lines}radius/boom 0 10\n0 50 0")
  expect zeros.booms.marks == [meters(0), meters(10)] and zeros.radii.marks == [meters(0)]
  expect zeros.rows == [[50, none]]
}

type Amounts = List<LengthAmount> where 1 <= it.size <= 5

fn increasing(amounts: Amounts, unit: LengthUnit) -> List<Length> {
  var sorted = amounts.sorted()
  sorted.dedup()
  sorted.map(amount => Length { amount, unit })
}

test "any chart that's written out reads back the same" (
  length_unit: LengthUnit,
  weight_unit: WeightUnit,
  interpolation: Interpolation,
  boom_amounts: Amounts,
  radius_amounts: Amounts,
  cells: [[Cell; 5]; 5],
) {
  booms = increasing(boom_amounts, length_unit)
  var written = Chart.new("LTM 1050: #2", weight_unit, interpolation, booms)
  var text = "name: {written.name}\ninterpolation: {interpolation.name}\n"
  text += "weight unit: {weight_unit.name}\nlength unit: {length_unit.name}\nradius/boom"
  for boom in booms { text += " {boom.amount}" }

  for index, radius in increasing(radius_amounts, length_unit) {
    row = cells[index][..booms.size]
    written.add_row(radius, row)
    text += "\n{radius.amount.text().without_trailing_zeros()}"
    for cell in row {
      text += if cell is some(capacity) { " {capacity}" } else { " -" }
    }
  }

  expect parse(text) == written
}

// How a spreadsheet may write a cell.
type SheetCell = plain | split_thousands | dash | empty

test "a row from a spreadsheet is read with each figure in its column, or is rejected" {
  var row = "5", meant = List<Cell>(), is_written_out = true
  for _ in 0..4 {
    kind = each(SheetCell.all)
    (text, cell): (Str, Cell) = match kind {
      :plain => ("950", 950)
      :split_thousands => ("1 800", 1800)
      :dash => ("-", none)
      :empty => ("", none)
    }

    row += "\t{text}"
    meant.push(cell)
    if kind is :split_thousands | :empty { is_written_out = false }
  }

  chart = parse("{units_lines}radius/boom\t10\t20\t30\t40\n{row}") catch e {
    expect e.line == 4 and not is_written_out
    return
  }

  expect chart.rows == [meant]
}

test "the heading and each row have a tab between every two words, or between none" {
  gaps = [" ", "  ", "\t", "\t\t", " \t  "]
  (first, second, third) = (each(gaps), each(gaps), each(gaps))
  margin = each("", " ", "\t", "\r\t ")

  var lines: List<Text> = ["radius/boom 10 20 30", "3\t50\t30\t-", "5 32 28 14"]
  plain = parse(units_lines + lines.join("\n"))
  at = each(0..3)
  [a, b, c, d] = lines[at].words().list() else panic("each line has four words")
  lines[at] = "{margin}{a}{first}{b}{second}{c}{third}{d}{margin}"

  text = units_lines + lines.join("\n")
  if [first, second, third].count(gap => gap.has('\t')) is 0 | 3 {
    expect parse(text) == plain
  } else {
    expect mistake_in(text).starts_with("line {3 + at}: found a tab between some words")
  }
}

test "a chart that doesn't permit interpolation in so many words forbids it" {
  line = each("", "interpolation: forbidden", "# interpolation: permitted")
  expect parse("{units_lines}{line}\nradius/boom 10\n3 50").interpolation == :forbidden
}

fn mistake_in(text: Str) -> Text {
  _ = parse(text) catch e { return "{e}" }
  "none"
}

test mistake_in {
  ""                               => `there's no table: expected a line that begins with "radius/boom"`
  "3 50 30"                        => `line 1: expected a setting such as "weight unit: t", or "radius/boom"`
  "\n# note\nderate: 75%"          => `line 3: there's no setting named "derate"`
  "length unit: yd"                => `line 1: expected m or ft, but found "yd"`
  "weight unit: ton"               => `line 1: expected kg, t or lb, but found "ton"`
  "interpolation: not permitted"   => `line 1: expected permitted or forbidden, but found "not permitted"`
  "interpolation: forbidden\ninterpolation: permitted" => `line 2: "interpolation" is set twice`
  "length unit: m\nradius/boom 10" => `line 2: "weight unit" has to be set above the table`
  "weight unit: t\nradius/boom 10" => `line 2: "length unit" has to be set above the table`
}

test "no setting can be given twice, even with the same value" {
  (key, values) = each(
    ("name", ["", "b"]),
    ("length unit", ["m", "ft"]),
    ("weight unit", ["kg", "t"]),
    ("interpolation", ["forbidden", "permitted"]),
  )

  expect mistake_in("{key}: {values[0]}\n\n {key} : {values[each(0, 1)]}")
    == "line 3: \"{key}\" is set twice"
}

fn mistake_in_table(rest: Str) -> Text { mistake_in("{units_lines}radius/boom {rest}") }

test mistake_in_table {
  ""                 => `line 3: expected boom lengths after "radius/boom"`
  "10 20"            => "the table has no rows"
  "20 10"            => "line 3: the boom length 10 m isn't greater than the one before it"
  "10\n5 30\n5.0 20" => "line 5: the radius 5 m isn't greater than the one before it"
  "10 20\n3 50"      => "line 4: expected 2 entries, one for each boom length, but found 1"
  "10\n3 12 000"     => "line 4: expected 1 entry, one for each boom length, but found 2"
}

test "a comment or a setting below the heading is reported as that, whatever its tabs" {
  expect mistake_in_table("10\n#\ta note") == "line 4: {comment_mistake}"
  expect mistake_in_table("10\nweight unit:\tkg").starts_with(`line 4: "weight" isn't a length`)
}

test "a line's breaks are checked first, then its radius, its tabs and its other numbers" {
  (rest, start) = each(
    ("10\n5m\u{b}\t1 n/a", "line 4: found a line break"),
    ("10\n5m\t1 n/a", `line 4: "5m" isn't a length`),
    ("10\n5\t1 n/a", "line 4: found a tab"),
    ("10\n5 1 n/a", `line 4: "n/a" isn't a capacity`),
    ("10m\t20", "line 3: found a tab"),
  )

  expect mistake_in_table(rest).starts_with(start)
}

test "a word that isn't a plain number is rejected" {
  word = each("12,000", "50*", "5O", "-5", "--", "1e3", "1.2345", "1000000000")
  expect parse("{units_lines}radius/boom 10\n3 {word}") fails ParseError {
    problem: :bad_capacity(_),
    ..,
  }

  expect parse("{units_lines}radius/boom 10\n{word} 50") fails ParseError {
    problem: :bad_length(_),
    ..,
  }
}

test "a bad number's message says what to write" {
  expect mistake_in_table("10m")
    == `line 3: "10m" isn't a length: write a number under 100000 with up to 3 decimals`
  expect mistake_in_table("10\n3 n/a")
    == `line 4: "n/a" isn't a capacity: write a number under 1000000000 with up to 3 decimals, `
      + "or - for a blank"
}

const comment_mistake =
  `expected a row, but the line begins with #: comments go above the heading, "radius/boom"`

test "a comment is a mistake anywhere below the heading, but an empty line isn't" {
  var lines: List<Text> = ["10", "3 50", "8 20"]
  at = each(1..=3)
  lines.insert(at, each("", "  ", "\t", "\u{c}"))
  expect mistake_in_table(lines.join("\n")) == "none"

  lines[at] += each("#", "# note", "#REF! -", "#5 30", "##### 30")
  expect mistake_in_table(lines.join("\n")) == "line {3 + at}: {comment_mistake}"
}

test "of a comment in the table and another mistake, the earlier is named" {
  expect mistake_in_table("10\n# note\n3 n/a") == "line 4: {comment_mistake}"
  expect mistake_in_table("10\n3 n/a\n# note").starts_with(`line 4: "n/a" isn't a capacity`)
  expect mistake_in_table("10\n# no rows") == "line 4: {comment_mistake}"
}

const break_mistake =
  "found a line break or a control character inside the line: " + "end each line with LF or CR LF"

test "a line can't hide in a comment that ends with a carriage return alone" {
  expect mistake_in_table("10\n3 50\n# note\r5 -\n8 20") == "line 5: {comment_mistake}"
  expect mistake_in("{units_lines}# note\rradius/boom 10\n3 50") == "line 3: {break_mistake}"

  // At either end of a line it hides nothing.
  expect mistake_in_table("10\r\r\n\r3 50\r") == "none"

  // Nor does the form feed that begins a page in text from a PDF.
  expect mistake_in_table("10\n3 50\n\u{c}5 30") == "none"
}

// A word processor writes a vertical tab or U+2028 for Shift+Enter.
const other_line_breaks: List<Text> = ["\u{b}", "\u{c}", "\u{85}", "\u{2028}", "\u{2029}"]

// The comment is above the heading, where it would be allowed but for its line break.
test "a line can't hide in a comment that ends with another kind of line break" {
  hidden = each("5 -", "interpolation: forbidden", "radius/boom 20")
  text = "{units_lines}# note{each(other_line_breaks)}{hidden}\nradius/boom 10\n3 50"
  expect mistake_in(text) == "line 3: {break_mistake}"
}

test "a comment below the heading is reported as that, even if it has a line break" {
  expect mistake_in_table("10\n3 50\n# note{each(other_line_breaks)}5 -\n8 20")
    == "line 5: {comment_mistake}"
}

test "a name or a comment can hold any character that keeps it on one line, and no other" {
  start = each("name: ", "# ")
  for code in u32(0)..0x3000 {
    character = Char.of(code) else panic("the surrogates come later")
    text = "{start}a{character}b\n{units_lines}radius/boom 10\n3 50"
    if code is 0..=8 | 10..=31 | 0x85 | 0x2028 | 0x2029 {
      expect parse(text) fails ParseError { .. }
    } else {
      expect parse(text).name == if start == "# " { "" } else { "a{character}b" }
    }
  }
}

test "nothing but rows can follow the table" {
  line = each("interpolation: permitted", "weight unit: kg", "name: 5", "radius/boom 20")
  expect parse("{units_lines}radius/boom 10\n3 50\n{line}") fails ParseError { line: some(5), .. }
}
