import ./days { Day }
import ./herds { cut_milk, cut_pen, read_dairy, steady_herd, today }
import ./sample { Dairy }

test "sound records give no warning" {
  expect find(steady_herd()).is_empty() and find(read_dairy(Dairy { cows: 20 })).is_empty()
}

test "a pen that's mostly unread is named" {
  var herd = steady_herd()
  cut_pen(edit herd, 1, 0, today - 10, 0)
  expect find(herd) == [
    "Most days lack a reading in pen B. If that's because it's milked less often, pass --milkings.",
  ]
}

test "milk after a dry period suggests a missing calving" {
  var herd = steady_herd()
  for cow in 26..30 {
    herd.lactations[cow].days.retain(day => not (968 <= day.date < 998))
  }

  expect find(herd) == [
    "A calving may be missing for cow c26, c27, c28 and 1 more: milking starts again after a month's break.",
  ]
}

test "a stray date far in the future is pointed out" {
  var herd = steady_herd()
  herd.today = 20_000
  herd.lactations[0].days.push(Day { date: herd.today, pen: 0, milk: 3000 })
  expect find(herd)
    == ["Most cows have no record after 1972-09-27. To report on that day, pass it as --as-of."]
}

test "a dry period that's recorded as zeros suggests a missing calving too" {
  var herd = steady_herd()
  cut_milk(edit herd, 29, 950, 995, 0)
  expect find(herd)
    == ["A calving may be missing for cow c29: milking starts again after a month's break."]
}

type LastDay = Int where 145 <= it <= 155
type BreakDays = Int where 25 <= it <= 60

// Cow 29 is 205 days in milk, so the longer breaks haven't ended.
test "milk after a month's break from day 150 is noticed, whether the days are blank or absent" (
  last_day: LastDay,
  length: BreakDays,
) {
  var herd = steady_herd()
  from = herd.lactations[29].calving.date + last_day + 1
  if each(true, false) {
    cut_milk(edit herd, 29, from, from + length - 1, 0)
  } else {
    herd.lactations[29].days.retain(day => not (from <= day.date < from + length))
  }

  expect (missing_calvings(herd) is not none)
    == (last_day >= 150 and length >= 30 and from + length <= today)
}
