import ./helpers { feet, meters }

fn axis_of(marks: [Length]) -> Axis {
  var axis = Axis.new()
  for mark in marks { expect axis.add(mark) }
  axis
}

test "a length is on a mark, between two, or outside" {
  axis = axis_of([meters(3), meters(5), meters(8)])
  expect axis.bracket(meters(2.999)) is none
  expect axis.bracket(meters(3)) is some(Bracket { low: 0, high: 0, .. })
  expect axis.bracket(meters(3.001)) is some(Bracket { low: 0, high: 1, .. })
  expect axis.bracket(meters(7.999)) is some(Bracket { low: 1, high: 2, .. })
  expect axis.bracket(meters(8)) is some(Bracket { low: 2, high: 2, .. })
  expect axis.bracket(meters(8.001)) is none
}

test "a length in another unit isn't rounded onto a mark" {
  axis = axis_of([meters(3.048), meters(10)])
  expect axis.bracket(feet(10)) is some(Bracket { low: 0, high: 0, .. })
  expect axis.bracket(feet(9.999)) is none
  expect axis.bracket(feet(32.808)) is some(Bracket { low: 0, high: 1, .. })
  expect axis.bracket(feet(32.809)) is none
}

test "everything is outside an empty axis" { expect Axis.new().bracket(meters(0)) is none }

test "a mark that's repeated or out of order is refused" {
  var axis = axis_of([meters(3.048)])
  expect not axis.add(each(meters(3), meters(3.048), feet(10)))
  expect axis.marks == [meters(3.048)]
}

test "a position is the exact fraction of the way between two marks" {
  found = axis_of([meters(3), meters(5)]).bracket(feet(10))
  expect found?.position == Position { offset: 480_000, span: 20_000_000 }
}
