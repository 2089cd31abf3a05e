import ./helpers { meters }

fn two_booms() -> Chart { Chart.new("test", :t, :forbidden, [meters(10), meters(20)]) }

test "a chart is built a row at a time" {
  var chart = two_booms()
  chart.add_row(meters(3), [50, none])
  chart.add_row(meters(5), [30, 25])
  expect chart.radii.marks == [meters(3), meters(5)]
  expect chart.rows[0][1] is none and chart.rows[1][1] == 25
}

test "boom lengths have to increase" {
  second = meters(each(9, 10))
  expect Chart.new("test", :t, :forbidden, [meters(10), second]) fails :boom_out_of_order(_)
}

test "a row that's too short, too long or out of order is refused" {
  var chart = two_booms()
  chart.add_row(meters(3), [50, 40])
  expect chart.add_row(meters(5), [30]) fails :wrong_cell_count(2, 1)
  expect chart.add_row(meters(5), [30, 25, none]) fails :wrong_cell_count(2, 3)
  expect chart.add_row(meters(3), [30, 25]) fails :radius_out_of_order(_)
  expect chart.rows.size == 1
}
