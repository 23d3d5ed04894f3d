import ./days { Day }
import ./lactations { Calving }
import ./losses { Outcome }

// A day is 10 wide, and a kg is 1 tall.
const frame = Frame {
  left: 0.0,
  top: 0.0,
  width: 50.0,
  height: 50.0,
  first_day: 0,
  last_day: 4,
  top_milk: 5000,
}

fn cow(take her_days: List<Day>) -> Lactation {
  Lactation { cow: "7", calving: Calving { date: 0, number: 1 }, is_current: true, days: her_days }
}

test "a missed day is a gap in the line, and never a fall to zero" {
  lactation = cow([
    Day { date: 0, pen: 0, milk: 3000 },
    Day { date: 1, pen: 0, milk: 4000 },
    Day { date: 2, pen: 0, milk: none },
    Day { date: 3, pen: 0, milk: 4000 },
  ])
  expect frame.milk(lactation, false).text()
    == `<path class="missed" d="M20 52H30V55H20zM40 52H50V55H40z"/>`
      + `<path class="milk" d="M5 20h0L15 10M35 10h0"/>`
}

test "the shading is as tall as each loss, and leaves out a low day that's in no dip" {
  finding = Finding.of([
    Outcome { date: 0, milk: 3500, expected: 4000, pen_level: 10_000 },
    Outcome { date: 1, milk: 4000, expected: 4000, pen_level: 10_000 },
    Outcome { date: 2, milk: 1000, expected: 4000, pen_level: 7500 },
  ])

  expect frame.losses(cow([]), finding).text()
    == `<path class="pen-loss" d="M20 10H30V20H20z"/><path class="own-loss" d="M20 20H30V40H20z"/>`
}
