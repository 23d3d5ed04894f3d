fn dates_by_calving(calving_dates: [DayNumber], dates: [DayNumber]) -> List<List<DayNumber>> {
  calvings = calving_dates.map(date => Calving { date, number: 1 })
  days = dates.map(date => Day { date, pen: 0, milk: 3000 })
  split("7", calvings, days).map(lactation => lactation.days.map(day => day.date))
}

test "the day of a calving starts the new lactation" {
  expect dates_by_calving([10, 400], [10, 11, 399, 400, 401]) == [[10, 11, 399], [400, 401]]
}

test "a day before any calving is in no lactation" {
  expect dates_by_calving([10], [9, 10]) == [[10]]
  expect dates_by_calving([], [9, 10]).is_empty()
}

test "only the latest calving is current, even if it has no records yet" {
  calvings: Calvings = [Calving { date: 10, number: 1 }, Calving { date: 400, number: 2 }]
  found = split("7", calvings, [Day { date: 20, pen: 0, milk: none }])
  expect found.map(lactation => (lactation.is_current, lactation.days.size))
    == [(false, 1), (true, 0)]
}

expect age_group(1) == :first and age_group(2) == :second
expect age_group(3) == :mature and age_group(9) == :mature
