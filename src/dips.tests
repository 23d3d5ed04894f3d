// Each number is a day's milk as a percentage of her curve, and 0 is a missed day.
fn outcomes_of(percents: [Int], pen_level: losses.Level = 10_000) -> List<Outcome> {
  var outcomes = List<Outcome>()
  for date, percent in percents {
    if percent > 0 {
      outcomes.push(Outcome { date, milk: percent * 40, expected: 4000, pen_level })
    }
  }

  outcomes
}

// Returns the first and last date of each dip.
fn spans(percents: [Int], pen_level: losses.Level = 10_000) -> List<(Int, Int)> {
  outcomes = outcomes_of(percents, pen_level)
  find(outcomes).map(dip => (Int(outcomes[dip.from].date), Int(outcomes[dip.to - 1].date)))
}

test "a dip has to cost half a day's milk" {
  expect spans([100, 75, 75, 100]) == [(1, 2)] and spans([100, 75, 76, 100]).is_empty()
  expect spans([90, 90, 90, 90, 90]) == [(0, 4)] and spans([90, 90, 90, 90]).is_empty()
  expect spans([100, 50]) == [(1, 1)] and spans([]).is_empty()
}

test "missed days are no dip, and only a week of them ends one" {
  expect spans([100, 0, 0, 0, 100]).is_empty()
  expect spans([70, 0, 0, 0, 0, 0, 0, 70]) == [(0, 7)]
  expect spans([70, 0, 0, 0, 0, 0, 0, 0, 70]).is_empty()
}

test "falling with her pen is no dip, but falling further is" {
  expect spans([70, 70, 70], pen_level: 7000).is_empty()
  expect spans([70, 40, 40], pen_level: 7000) == [(1, 2)]
}

table Yield | percent: Int {
  normal    | 100
  nearly    | 93
  low       | 92
  poor      | 75
  crash     | 40
}

test "a day is in a dip just when the low days around it add up to one" (yields: List<Yield>) {
  percents = yields.map(each => each.percent)
  dips = find(outcomes_of(percents))
  for day, percent in percents {
    var lost = 0
    for other in 0..percents.size {
      if percents[min(day, other)..max(day, other) + 1].all(each => each <= 92) {
        lost += 100 - percents[other]
      }
    }

    expect dips.any(dip => dip.has(day)) == (percent <= 92 and lost >= 50)
  }
}
