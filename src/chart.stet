// A load chart: the greatest weight that's allowed at each boom length and radius.
import ./axis { Axis }
import ./units { Length, WeightAmount, WeightUnit }

pub type Interpolation = forbidden | permitted

// A capacity in the chart's weight unit, or none for a blank entry.
pub type Cell = WeightAmount?

// There's a row for each radius, with a cell for each boom length.
pub type Chart {
  pub readonly name: Text,
  pub readonly weight_unit: WeightUnit,
  pub readonly interpolation: Interpolation,
  pub readonly booms: Axis,
  pub readonly radii: Axis,
  pub readonly rows: List<List<Cell>>,
}
  claim @rows.size == @radii.marks.size
  claim every row in @rows { row.size == @booms.marks.size }

  // Some makers print 0 where no lift is allowed, so it's never kept as a capacity.
  claim every row in @rows {
    every cell in row { cell != 0 }
  }

pub type LayoutError =
  | boom_out_of_order(Length)
  | radius_out_of_order(Length)
  | wrong_cell_count(expected: Size, found: Size)

pub LayoutError is Shown {
  fn text(self) -> Text {
    match self {
      :boom_out_of_order(boom) => "the boom length {boom} isn't greater than the one before it"
      :radius_out_of_order(radius) => "the radius {radius} isn't greater than the one before it"
      :wrong_cell_count(expected, found) => "expected {expected.with_noun("entry", "entries")}, one for each boom length, but found {found}"
    }
  }
}

// Starts a chart that has no rows yet. The boom lengths have to increase.
pub fn Chart.new(
  name: Str,
  weight_unit: WeightUnit,
  interpolation: Interpolation,
  boom_lengths: [Length],
) -> Chart fails LayoutError {
  claim succeeds == axis.is_increasing(boom_lengths)
  claim if succeeds {
    result.booms.marks == boom_lengths and result.rows.is_empty()
  }

  claim if succeeds {
    result.name == name
      and result.weight_unit == weight_unit
      and result.interpolation == interpolation
  }

  var booms = Axis.new()
  for boom in boom_lengths {
    if not booms.add(boom) { fail LayoutError.boom_out_of_order(boom) }
  }

  Chart { name, weight_unit, interpolation, booms, radii: Axis.new(), rows: [] }
}

// Adds the row for a radius that's greater than any so far. An entry of zero becomes a blank.
pub fn Chart.add_row(edit self, radius: Length, take cells: List<Cell>) fails LayoutError {
  claim succeeds
    == (cells.size == @booms.marks.size and axis.is_increasing(old @radii.marks + [radius]))

  claim if succeeds {
    @radii.marks == old @radii.marks + [radius]
      and @rows == old @rows + [(old cells).map(cell => if cell == 0 { none } else { cell })]
  }

  claim identical(self, Chart { ..old self, radii: @radii, rows: @rows })
  claim if fails { identical(self, old self) }

  expected = @booms.marks.size
  if cells.size != expected { fail LayoutError.wrong_cell_count(expected, cells.size) }
  if not @radii.add(radius) { fail LayoutError.radius_out_of_order(radius) }
  for edit cell in cells {
    if cell == 0 { cell = none }
  }

  @rows.push(cells)
}
