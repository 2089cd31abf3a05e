// Finds a chart's capacity at a boom length and a radius, before any deduction.
import ./axis { Bracket }
import ./chart { Cell, Chart }
import ./corners { Corners }
import ./units { Length, WeightAmount }

pub data Entry { boom: Length, radius: Length, capacity: Cell }

pub type Method =
  | listed           // The lift is exactly on an entry.
  | lowest_neighbor  // It's between entries, and gets the lowest.
  | interpolated     // It's between entries, and the chart permits an estimate.

// The capacity is in the chart's weight unit. There are one, two or four entries.
pub data Rating { capacity: WeightAmount, method: Method, entries: List<Entry> }

// Why a chart gives no capacity.
pub type Unrated =
  | boom_outside
  | radius_outside
  | blank(neighbors: List<Entry>)  // At least one of them is blank.

pub spec fn is_outside(chart: Chart, boom: Length, radius: Length) -> Bool {
  chart.booms.is_outside(boom) or chart.radii.is_outside(radius)
}

// Whether a neighboring entry is blank.
pub spec fn needs_blank(chart: Chart, boom: Length, radius: Length) -> Bool {
  any row in 0..chart.rows.size {
    any column in 0..chart.booms.marks.size {
      is_neighbor(chart, boom, radius, row, column) and chart.rows[row][column] is none
    }
  }
}

spec fn is_neighbor(chart: Chart, boom: Length, radius: Length, row: Int, column: Int) -> Bool {
  chart.radii.is_neighbor(row, radius) and chart.booms.is_neighbor(column, boom)
}

// Whether the entries are all of the neighbors, as the chart has them, each once, and no others.
spec fn are_neighbors(entries: [Entry], chart: Chart, boom: Length, radius: Length) -> Bool {
  (every row in 0..chart.rows.size {
    every column in 0..chart.booms.marks.size {
      if is_neighbor(chart, boom, radius, row, column) {
        any entry in entries { is_entry(entry, chart, row, column) }
      }
    }
  })
    and (every entry in entries {
      any row in 0..chart.rows.size {
        any column in 0..chart.booms.marks.size {
          is_neighbor(chart, boom, radius, row, column) and is_entry(entry, chart, row, column)
        }
      }
    })
    and (every i in 0..entries.size {
      every j in 0..i { entries[j] != entries[i] }
    })
}

spec fn is_entry(entry: Entry, chart: Chart, row: Int, column: Int) -> Bool {
  entry.radius == chart.radii.marks[row]
    and entry.boom == chart.booms.marks[column]
    and entry.capacity == chart.rows[row][column]
}

spec fn is_lowest(capacity: WeightAmount, entries: [Entry]) -> Bool {
  (any entry in entries { entry.capacity == capacity })
    and every entry in entries { entry.capacity is some(listed) and capacity <= listed }
}

// Whether the capacity is the neighbors' bilinear interpolation, rounded down.
spec fn is_estimate(capacity: WeightAmount, chart: Chart, boom: Length, radius: Length) -> Bool {
  chart.booms.bracket(boom) is some(columns)
    and chart.radii.bracket(radius) is some(rows)
    and chart.rows[rows.low][columns.low] is some(near_short)
    and chart.rows[rows.low][columns.high] is some(near_long)
    and chart.rows[rows.high][columns.low] is some(far_short)
    and chart.rows[rows.high][columns.high] is some(far_long)
    and Corners { near_short, near_long, far_short, far_long }.interpolates_to(
      capacity, columns.position, rows.position,
    )
}

spec fn is_on_entry(chart: Chart, boom: Length, radius: Length) -> Bool {
  (any mark in chart.booms.marks { mark.exact() == boom.exact() })
    and (any mark in chart.radii.marks { mark.exact() == radius.exact() })
}

// Whether a rating comes from the lift's neighbors, in the way that the chart allows, and says so.
pub spec fn follows_chart(rating: Rating, chart: Chart, boom: Length, radius: Length) -> Bool {
  are_neighbors(rating.entries, chart, boom, radius)
    and (rating.method == :listed) == is_on_entry(chart, boom, radius)
    and match chart.interpolation {
      :forbidden => rating.method != :interpolated and is_lowest(rating.capacity, rating.entries)
      :permitted =>
        rating.method != :lowest_neighbor and is_estimate(rating.capacity, chart, boom, radius)
    }
}

// Whether this is the reason to give. The boom length comes first, and a blank entry last.
pub spec fn is_reason(reason: Unrated, chart: Chart, boom: Length, radius: Length) -> Bool {
  match reason {
    :boom_outside => chart.booms.is_outside(boom)
    :radius_outside => chart.radii.is_outside(radius) and not chart.booms.is_outside(boom)
    :blank(neighbors) => not is_outside(chart, boom, radius)
      and are_neighbors(neighbors, chart, boom, radius)
      and any entry in neighbors { entry.capacity is none }
  }
}

pub fn rate(chart: Chart, boom: Length, radius: Length) -> Rating {
  claim fails == (is_outside(chart, boom, radius) or needs_blank(chart, boom, radius))
  claim if fails reason { is_reason(reason, chart, boom, radius) }
  claim if succeeds { follows_chart(result, chart, boom, radius) }

  // However it's found, a capacity is never more than the chart gives for some neighbor.
  claim if succeeds {
    any entry in result.entries { entry.capacity is some(listed) and result.capacity <= listed }
  }

  columns = chart.booms.bracket(boom) else fail Unrated.boom_outside
  rows = chart.radii.bracket(radius) else fail Unrated.radius_outside
  entries = entries_in(chart, rows, columns)
  corners = corners_of(chart, rows, columns) else fail Unrated.blank(entries)

  if entries.size == 1 {
    return Rating { capacity: corners.near_short, method: :listed, entries }
  }

  match chart.interpolation {
    :forbidden => Rating { capacity: corners.lowest(), method: :lowest_neighbor, entries }
    :permitted => Rating {
      capacity: corners.interpolated(columns.position, rows.position),
      method: :interpolated,
      entries,
    }
  }
}

fn entry_at(chart: Chart, row: Int, column: Int) -> Entry {
  Entry {
    boom: chart.booms.marks[column],
    radius: chart.radii.marks[row],
    capacity: chart.rows[row][column],
  }
}

// Lists each neighbor once, in the chart's order.
fn entries_in(chart: Chart, rows: Bracket, columns: Bracket) -> List<Entry> {
  has_two_rows = rows.low != rows.high
  has_two_columns = columns.low != columns.high

  var entries: List<Entry> = [entry_at(chart, rows.low, columns.low)]
  if has_two_columns { entries.push(entry_at(chart, rows.low, columns.high)) }
  if has_two_rows { entries.push(entry_at(chart, rows.high, columns.low)) }
  if has_two_rows and has_two_columns { entries.push(entry_at(chart, rows.high, columns.high)) }
  entries
}

// Returns none if any of them is blank.
fn corners_of(chart: Chart, rows: Bracket, columns: Bracket) -> Corners? {
  Corners {
    near_short: try chart.rows[rows.low][columns.low],
    near_long: try chart.rows[rows.low][columns.high],
    far_short: try chart.rows[rows.high][columns.low],
    far_long: try chart.rows[rows.high][columns.high],
  }
}
