import ./routines { Setting }

// Pen 0 is milked three times a day, and pen 1 twice.
const by_pen: List<Routine> = [Routine { highest: 3 }, Routine { highest: 2 }]

fn row(
  date: DayNumber,
  milking: Milking,
  milk: Reading?,
  pen: PenId = 0,
  line: Size = 0,
) -> Record {
  Record { date, milking, pen, milk, line }
}

fn totals(take records: List<Record>) -> List<DayMilk?> {
  from_records(records, by_pen).map(day => day.milk)
}

test "a day's milkings are added up, in whatever order they come" {
  expect totals([
    row(2, 3, 5),
    row(1, 2, 20),
    row(2, 1, 6),
    row(1, 1, 10),
    row(2, 2, 7),
    row(1, 3, 30),
  ]) == [60, 18]
}

test "a day with a blank reading or an absent row has no total" {
  var records: List<Record> = [row(1, 1, 10), row(1, 2, 20), row(1, 3, 30)]
  missed = each(0..3)
  if each(true, false) { records[missed].milk = none } else { _ = records.remove(missed) }
  expect totals(records) == [none]
}

test "each pen has its own number of milkings" {
  expect totals([row(1, 1, 10, pen: 1), row(1, 2, 20, pen: 1)]) == [30]
  expect totals([row(1, 1, 10, pen: 1), row(1, 2, 20, pen: 1), row(1, 3, 5, pen: 1)]) == [35]
}

test "a cow who moves is held to the busier pen's milkings, and counted in her new pen" {
  expect from_records([row(1, 1, 10), row(1, 2, 20, pen: 1)], by_pen)
    == [Day { date: 1, pen: 1, milk: none }]
}

test "a repeated row counts once, and a contradiction is refused" {
  expect totals([row(1, 1, 10, pen: 1), row(1, 2, 20, pen: 1), row(1, 1, 10, pen: 1)]) == [30]
  expect totals([row(1, 1, 10, line: 4), row(1, 1, 11, line: 9)]) fails Conflict {
    first_line: 4,
    second_line: 9,
  }
}

test "on the day that she moves, each pen's milkings are those of that day" {
  changed = [
    Routine { own: [Setting { from: 2, milkings: 2 }], highest: 3 },
    Routine { highest: 2 },
  ]
  records = [1, 2].flat_map(date => [row(date, 1, 10), row(date, 2, 20, pen: 1)])
  expect from_records(records, changed).map(day => day.milk) == [none, 30]
}
