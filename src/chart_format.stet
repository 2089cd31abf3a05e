// What a chart's text means, for the claims in chart_text.stet. None of this is built, and it
// shares no code with the reader there.
import ./chart { Cell, Chart }
import ./units { Length, figure_in }

pub type Lines = [[u8]]

// The lines that aren't blank or comments.
pub spec fn content(lines: Lines) -> Lines { lines.filter(line => has_content(line)) }

pub spec fn has_content(line: [u8]) -> Bool {
  words = line.word_list()
  words.size > 0 and not words[0].starts_with("#")
}

// Whether the chart has just the settings and the table in these lines of content.
pub spec fn describes(lines: Lines, chart: Chart) -> Bool {
  at = lines.find_where(line => is_heading(line)) else return false
  settings = lines[..at]
  length_unit = setting(settings, "length unit") else return false

  chart.name == (setting(settings, "name") else "")
    and setting(settings, "weight unit") == some(chart.weight_unit.name)
    and (chart.interpolation == :permitted)
      == (setting(settings, "interpolation") == some("permitted"))
    and are_booms(lines[at].word_list(), chart.booms.marks, length_unit)
    and chart.rows.size == lines.size - at - 1
    and every i in 0..chart.rows.size {
      is_row(lines[at + 1 + i].word_list(), chart.radii.marks[i], chart.rows[i], length_unit)
    }
}

pub spec fn is_heading(line: [u8]) -> Bool {
  words = line.word_list()
  words.size > 0 and words[0] == "radius/boom"
}

pub spec fn key_of(line: [u8]) -> [u8] { line.cut(':').0.trim() }
pub spec fn value_of(line: [u8]) -> [u8] { (line.cut(':').1 else []).trim() }

// The value that these lines give to a key, if they have it.
pub spec fn setting(lines: Lines, key: [u8]) -> [u8]? {
  at = try lines.find_where(line => key_of(line) == key)
  value_of(lines[at])
}

pub spec fn are_booms(words: Lines, booms: [Length], unit_name: [u8]) -> Bool {
  words.size == booms.size + 1
    and every i in 0..booms.size { is_length(words[i + 1], booms[i], unit_name) }
}

pub spec fn is_row(words: Lines, radius: Length, cells: [Cell], unit_name: [u8]) -> Bool {
  words.size == cells.size + 1
    and is_length(words[0], radius, unit_name)
    and every i in 0..cells.size { is_cell(words[i + 1], cells[i]) }
}

pub spec fn is_length(word: [u8], length: Length, unit_name: [u8]) -> Bool {
  figure_in(word) == length.amount and length.unit.name == unit_name
}

pub spec fn is_cell(word: [u8], cell: Cell) -> Bool {
  if cell is some(capacity) { figure_in(word) == capacity } else { word == "-" }
}
