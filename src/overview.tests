import ./herds { scale_pen, steady_herd, today }

test "the pens that dropped are shown with their depth, the latest first" {
  var herd = steady_herd()
  scale_pen(edit herd, 0, today - 27, today - 27, 60)
  scale_pen(edit herd, 1, today - 28, today - 28, 60)
  scale_pen(edit herd, 2, today - 1, today, 83)
  report = Report.new(herd, :kg)
  expect dropped_pens(report).map(row => (row.pen, row.last_drop())) == [(2, 27), (0, 0)]

  panel = Html.join(pens(report, 700.0))
  expect panel.text().count(">17<") == 2 and panel.text().count(">40<") == 1
}

test "a steady herd has no pen drop, and a curve for its one age group" {
  report = Report.new(steady_herd(), :kg)
  expect Html.join(pens(report, 700.0)).text().contains("No pen drop was found.")

  groups = Html.join(age_groups(report, 5000))
  expect groups.text().contains("peak 35 kg, median of 30")
  expect groups.text().count("no cow has a curve") == 2
}
