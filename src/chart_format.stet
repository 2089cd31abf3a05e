// What a chart's text means, for the claims in chart_text.stet. None of this is built, and it
// shares no code with the reader there.
import ./chart { Cell, Chart }
import ./units { Length, figure_in }

pub type Lines = [[u8]]

// The lines that aren't blank or comments.
pub spec fn content(lines: Lines) -> Lines { lines.filter(line => has_content(line)) }

pub spec fn has_content(line: [u8]) -> Bool {
  words = line.word_list()
  words.size > 0 and not words[0].starts_with("#")
}

spec fn is_empty_line(line: [u8]) -> Bool { line.word_list().size == 0 }

// How many lines below the heading have anything on them, or none if there's no heading.
pub spec fn lines_in_table(lines: Lines) -> Int? {
  at = try lines.find_where(line => is_heading(line))
  lines[at + 1..].count(line => not is_empty_line(line))
}

// Whether the chart has just the settings and the table in these lines of content.
pub spec fn describes(lines: Lines, chart: Chart) -> Bool {
  at = lines.find_where(line => is_heading(line)) else return false
  settings = lines[..at]
  length_unit = setting(settings, "length unit") else return false

  chart.name == (setting(settings, "name") else "")
    and setting(settings, "weight unit") == some(chart.weight_unit.name)
    and (chart.interpolation == :permitted)
      == (setting(settings, "interpolation") == some("permitted"))
    and are_booms(lines[at].word_list(), chart.booms.marks, length_unit)
    and chart.rows.size == lines.size - at - 1
    and every i in 0..chart.rows.size {
      is_row(lines[at + 1 + i].word_list(), chart.radii.marks[i], chart.rows[i], length_unit)
    }
}

pub spec fn is_heading(line: [u8]) -> Bool {
  words = line.word_list()
  words.size > 0 and words[0] == "radius/boom"
}

pub spec fn key_of(line: [u8]) -> [u8] { line.cut(':').0.trim() }
spec fn value_of(line: [u8]) -> [u8] { (line.cut(':').1 else []).trim() }

// The value that these lines give to a key, if they have it.
pub spec fn setting(lines: Lines, key: [u8]) -> [u8]? {
  at = try lines.find_where(line => key_of(line) == key)
  value_of(lines[at])
}

spec fn are_booms(words: Lines, booms: [Length], unit_name: [u8]) -> Bool {
  words.size == booms.size + 1
    and every i in 0..booms.size { is_length(words[i + 1], booms[i], unit_name) }
}

spec fn is_row(words: Lines, radius: Length, cells: [Cell], unit_name: [u8]) -> Bool {
  words.size == cells.size + 1
    and is_length(words[0], radius, unit_name)
    and every i in 0..cells.size { is_cell(words[i + 1], cells[i]) }
}

spec fn is_length(word: [u8], length: Length, unit_name: [u8]) -> Bool {
  figure_in(word) == length.amount and length.unit.name == unit_name
}

spec fn is_cell(word: [u8], cell: Cell) -> Bool {
  if cell is some(capacity) {
    figure_in(word) == capacity and capacity > 0
  } else {
    word == "-" or figure_in(word) == 0
  }
}

// Whether no line has a mistake, and there's a table with a row.
pub spec fn is_well_formed(lines: Lines) -> Bool {
  kept = content(lines)
  has_no_mistake(lines)
    and kept.find_where(line => is_heading(line)) is some(at)
    and at + 1 < kept.size
}

pub spec fn has_no_mistake(lines: Lines) -> Bool {
  every i in 0..lines.size { may_follow(content(lines[..i]), lines[i]) }
}

// Whether a line is allowed after these lines of content.
pub spec fn may_follow(earlier: Lines, line: [u8]) -> Bool {
  if not shows_as_one_line(line.trim()) { return false }
  if is_empty_line(line) { return true }
  if earlier.find_where(other => is_heading(other)) is some(at) {
    is_valid_row(line.word_list(), earlier[at].word_list().size, earlier[at + 1..])
      and has_tabs_throughout_or_none(line.trim())
  } else if is_heading(line) {
    setting(earlier, "length unit") is not none
      and setting(earlier, "weight unit") is not none
      and are_valid_booms(line.word_list()[1..])
      and has_tabs_throughout_or_none(line.trim())
  } else {
    not has_content(line) or (is_valid_setting(line) and setting(earlier, key_of(line)) is none)
  }
}

// Whether it has none of Unicode's line breaks, and no code below a space's but the tab. Those can
// start a line, or move a terminal's cursor back over a comment's #.
spec fn shows_as_one_line(line: [u8]) -> Bool {
  (every byte in line { byte >= ' ' or byte == '\t' })
    and every line_break in ["\u{85}", "\u{2028}", "\u{2029}"] { not line.contains(line_break) }
}

// If there's a tab between any two words, there's one between every two. The line is trimmed, so
// any tab that it has is between words.
pub spec fn has_tabs_throughout_or_none(line: [u8]) -> Bool {
  opaque
  not line.has('\t') or every start in 1..line.size {
    every end in start + 1..line.size { not is_gap_of_spaces(line, start, end) }
  }
}

// Whether one word stops at `start` and the next begins at `end`, with only spaces between them.
spec fn is_gap_of_spaces(line: [u8], start: Int, end: Int) -> Bool {
  line[start - 1] > ' ' and line[end] > ' ' and every i in start..end { line[i] == ' ' }
}

pub spec fn is_valid_setting(line: [u8]) -> Bool {
  key = key_of(line)
  value = value_of(line)
  line.has(':')
    and (key == "name"
      or (key == "length unit" and (value == "m" or value == "ft"))
      or (key == "weight unit" and (value == "kg" or value == "t" or value == "lb"))
      or (key == "interpolation" and (value == "permitted" or value == "forbidden")))
}

spec fn are_valid_booms(words: Lines) -> Bool {
  words.size > 0
    and (every word in words { is_number_under(word, 100_000) })
    and every i in 1..words.size { is_less(words[i - 1], words[i]) }
}

// `width` is how many words the heading has.
spec fn is_valid_row(words: Lines, width: Int, rows_above: Lines) -> Bool {
  words.size == width > 0
    and is_number_under(words[0], 100_000)
    and (every word in words[1..] { word == "-" or is_number_under(word, 1_000_000_000) })
    and (rows_above.size == 0
      or is_less(rows_above[rows_above.size - 1].word_list().first() else [], words[0]))
}

spec fn is_number_under(word: [u8], bound: Int) -> Bool {
  figure_in(word) is some(number) and 0 <= number.units < bound * 1000
}

spec fn is_less(word: [u8], other: [u8]) -> Bool {
  figure_in(word) is some(low) and figure_in(other) is some(high) and low < high
}
