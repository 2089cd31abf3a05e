// Reads a chart from text. README.md describes the format, chart_format.stet defines it for the
// claims, and charts/ has examples.
import ./chart { Cell, Chart, Interpolation, LayoutError }
import ./chart_format { Lines, content, describes, has_no_mistake, is_heading, may_follow, setting }
import ./units { Length, LengthUnit, WeightUnit }

// The first word of the table, which is followed by the boom lengths.
const heading = "radius/boom"

// `line` counts from 1. It's none if the text ended too soon.
pub data ParseError { line: Int?, problem: Problem }

pub type Problem =
  | break_or_control
  | comment_in_table
  | mixed_separators
  | not_a_setting
  | unknown_setting(Text)
  | repeated_setting(Text)
  | missing_setting(Text)
  | bad_setting(value: Text, choices: Text)
  | bad_length(Text)
  | bad_capacity(Text)
  | layout(LayoutError)
  | no_booms
  | no_table
  | no_rows

// What the lines above the table have said so far.
data Settings {
  name: Text? = none,
  length_unit: LengthUnit? = none,
  weight_unit: WeightUnit? = none,
  interpolation: Interpolation? = none,
}

type Stage = in_settings(Settings) | in_table(Chart, LengthUnit)

// `text` has no white space at its ends.
data Line { text: Str, words: List<Str> }

fn Line.is_comment(self) -> Bool { not @words.is_empty() and @words[0].starts_with("#") }

pub fn parse(text: Str) -> Chart fails ParseError {
  claim never panics

  // The chart has every setting and figure as it's written, and no others.
  claim if succeeds { describes(content(text.lines()), result) }

  // No line below the heading is skipped, unless it's empty.
  claim if succeeds {
    chart_format.lines_in_table(text.lines()) == result.rows.size
  }

  // It's rejected just when it has a mistake, and the line that's named is the first with one.
  claim succeeds == chart_format.is_well_formed(text.lines())
  claim if fails error {
    match error.line {
      some(number) => 1 <= number <= text.lines().size
        and has_no_mistake(text.lines()[..number - 1])
        and not has_no_mistake(text.lines()[..number])
      none => has_no_mistake(text.lines())
    }
  }

  var stage: Stage = :in_settings(Settings {})
  lines = text.lines()
  for index, line in lines {
    // The stage has all that the lines so far say, and none of them had a mistake.
    invariant stage.holds(content(lines[..index]))
    invariant has_no_mistake(lines[..index])
    invariant chart_format.lines_in_table(lines[..index]) == stage.row_count()

    stage.read_line(line) catch problem { fail ParseError { line: index + 1, problem } }
  }

  :in_table(table_read, _) = take stage else fail ParseError { line: none, problem: :no_table }
  if table_read.rows.is_empty() { fail ParseError { line: none, problem: :no_rows } }
  table_read
}

// Whether this is what has been read after these lines of content.
spec fn Stage.holds(self, lines: Lines) -> Bool {
  match self {
    :in_settings(settings) => settings.holds(lines) and not lines.any(line => is_heading(line))
    :in_table(so_far, length_unit) => describes(lines, so_far)
      and so_far.booms.marks.size > 0
      and so_far.booms.marks[0].unit == length_unit
  }
}

spec fn Stage.row_count(self) -> Int? {
  if self is :in_table(so_far, _) { so_far.rows.size } else { none }
}

spec fn Settings.holds(self, lines: Lines) -> Bool {
  setting(lines, "name") == @name
    and setting(lines, "length unit") == @length_unit?.name
    and setting(lines, "weight unit") == @weight_unit?.name
    and setting(lines, "interpolation") == @interpolation?.name
}

fn Stage.read_line(edit self, written: Str) fails Problem {
  claim every earlier: List<List<u8>> {
    if succeeds and (old self).holds(earlier) {
      @holds(if chart_format.has_content(written) { earlier + [written] } else { earlier })
    }
  }

  claim every earlier: List<List<u8>> {
    if (old self).holds(earlier) { succeeds == may_follow(earlier, written) }
  }

  // A line can have several mistakes, and only the first that's found is named. So the order of the
  // checks, here and in `read_heading` and `read_row`, decides what the user is told.
  line = Line { text: written.trim(), words: written.words().list() }
  @check_nothing_hides(line)
  if line.words.is_empty() or line.is_comment() { return }

  match edit self {
    :in_settings(settings) if line.words[0] == heading => self = read_heading(settings, line)
    :in_settings(settings) => settings.read_line(written)
    :in_table(so_far, length_unit) => read_row(edit so_far, length_unit, line)
  }
}

// Rejects a line in which a row or a setting could be lost, before any line is skipped.
fn Stage.check_nothing_hides(self, line: Line) fails Problem {
  // In the table, what looks like a comment may be a row that a spreadsheet spoiled with #REF!
  if line.is_comment() and self is :in_table(..) { fail :comment_in_table }

  // This may be shown as two lines, and the second would be lost if the first were a comment.
  if has_break_or_control(line.text) { fail :break_or_control }
}

fn has_break_or_control(line: Str) -> Bool {
  line.bytes.any(byte => byte < ' ' and byte != '\t')
    or line.contains("\u{85}")    // next line
    or line.contains("\u{2028}")  // line separator
    or line.contains("\u{2029}")  // paragraph separator
}

// Between a spreadsheet's tabs, a space may be inside a figure, as in 1 800. Its two halves would
// make up the count for an empty cell. The line is trimmed, so any tab is between words.
fn check_separators(line: Str) fails Problem {
  claim succeeds == chart_format.has_tabs_throughout_or_none(line)

  if not (line.has('\t') and line.has(' ')) { return }
  for start in 1..line.size {
    if line[start - 1] > ' ' and line[start] == ' ' {
      end = line.skip(start, " ")
      if end < line.size and line[end] > ' ' { fail :mixed_separators }
    }
  }
}

fn Settings.read_line(edit self, line: Str) fails Problem {
  claim every earlier: List<List<u8>> {
    if succeeds and (old self).holds(earlier) { @holds(earlier + [line]) }
  }

  claim every earlier: List<List<u8>> {
    if (old self).holds(earlier) {
      succeeds
        == (chart_format.is_valid_setting(line)
          and setting(earlier, chart_format.key_of(line)) is none)
    }
  }

  (before, some(after)) = line.cut(':') else fail :not_a_setting
  key = before.trim()
  value = after.trim()
  match key {
    "name" => set_once(edit @name, key, Text(value))
    "length unit" => {
      unit = LengthUnit.from_name(value) else fail :bad_setting(value, "m or ft")
      set_once(edit @length_unit, key, unit)
    }
    "weight unit" => {
      unit = WeightUnit.from_name(value) else fail :bad_setting(value, "kg, t or lb")
      set_once(edit @weight_unit, key, unit)
    }
    "interpolation" => {
      choice =
        Interpolation.from_name(value) else fail :bad_setting(value, "permitted or forbidden")
      set_once(edit @interpolation, key, choice)
    }
    else => fail :unknown_setting(key)
  }
}

fn set_once<T: Owned>(edit setting: T?, key: Str, take value: T) fails Problem {
  if setting is not none { fail :repeated_setting(key) }
  setting = value
}

// Ends the settings, and starts the table.
fn read_heading(settings: Settings, line: Line) -> Stage fails Problem {
  check_separators(line.text)
  length_unit = settings.length_unit else fail :missing_setting("length unit")
  weight_unit = settings.weight_unit else fail :missing_setting("weight unit")
  interpolation = settings.interpolation else :forbidden  // Permission has to be express.

  boom_words = line.words[1..]
  if boom_words.is_empty() { fail :no_booms }
  booms = boom_words.map(word => read_length(word, length_unit))
  empty = Chart.new(settings.name else "", weight_unit, interpolation, booms) catch e {
    fail :layout(e)
  }

  :in_table(empty, length_unit)
}

fn read_row(edit so_far: Chart, length_unit: LengthUnit, line: Line) fails Problem {
  // The radius comes before the tabs, so that a line which isn't a row at all, such as a setting,
  // isn't blamed on its tabs. The tabs come before the entries, so that a figure like 1 800 is
  // named as that, and not as one entry too many.
  radius = read_length(line.words[0], length_unit)
  check_separators(line.text)
  cells = line.words[1..].map(read_cell)
  so_far.add_row(radius, cells) catch e { fail :layout(e) }
}

fn read_length(word: Str, unit: LengthUnit) -> Length fails Problem {
  amount = units.read_length_amount(word) else fail :bad_length(word)
  Length { amount, unit }
}

// A blank has to be written out, or a missing entry would shift the others to the wrong booms.
fn read_cell(word: Str) -> Cell fails Problem {
  if word == "-" { return none }
  capacity = units.read_weight_amount(word) else fail :bad_capacity(word)
  capacity
}

pub ParseError is Shown {
  fn text(self) -> Text {
    if @line is some(number) { "line {number}: {@problem}" } else { "{@problem}" }
  }
}

pub Problem is Shown {
  fn text(self) -> Text {
    match self {
      :break_or_control =>
        "found a line break or a control character inside the line: end each line with LF or CR LF"
      :comment_in_table =>
        "expected a row, but the line begins with #: comments go above the heading, \"{heading}\""
      :mixed_separators => "found a tab between some words but not others: "
        + "use tabs throughout the line or none, and no spaces within a number"
      :not_a_setting => "expected a setting such as \"weight unit: t\", or \"{heading}\""
      :unknown_setting(key) => "there's no setting named \"{key}\""
      :repeated_setting(key) => "\"{key}\" is set twice"
      :missing_setting(key) => "\"{key}\" has to be set above the table"
      :bad_setting(value, choices) => "expected {choices}, but found \"{value}\""
      :bad_length(word) =>
        "\"{word}\" isn't a length: write a number under 100000 with up to 3 decimals"
      :bad_capacity(word) => "\"{word}\" isn't a capacity: write a number under 1000000000 with up to 3 decimals, or - for a blank"
      :layout(error) => "{error}"
      :no_booms => "expected boom lengths after \"{heading}\""
      :no_table => "there's no table: expected a line that begins with \"{heading}\""
      :no_rows => "the table has no rows"
    }
  }
}
