import random
import ./days { Day }
import ./herds { end_records, miss_days, miss_pen_days, move_cow, read_dairy, steady_herd, today }
import ./report { Report }
import ./sample { Dairy }

test "sound records give no warning" {
  expect find(steady_herd()).is_empty() and find(read_dairy(Dairy { cows: 20 })).is_empty()
}

test "a pen that's mostly unread is named" {
  var herd = steady_herd()
  miss_pen_days(edit herd, 1, 0, today - 10)
  expect find(herd) == [
    "Most days lack a reading in pen B. If that's because it's milked less often, pass --milkings.",
  ]
}

test "milk after a dry period suggests a missing calving" {
  var herd = steady_herd()
  for cow in 26..30 {
    herd.lactations[cow].days.retain(day => not (968 <= day.date < 998))
  }

  expect find(herd) == [
    "A calving may be missing for cow c26, c27, c28 and 1 more: milking starts again after a month's break.",
  ]
}

test "a stray date far in the future is pointed out" {
  var herd = steady_herd()
  herd.today = 20_000
  herd.lactations[0].days.push(Day { date: herd.today, pen: 0, milk: 3000 })
  expect find(herd) == [
    "Most cows have no record after 1972-09-27. To report on that day, pass it as --as-of.",
    "Cows have gone unread in pen B (10 cows), C (10 cows). Check the meters, unless they were dried off.",
  ]
}

test "a dry period that's recorded as zeros suggests a missing calving too" {
  var herd = steady_herd()
  miss_days(edit herd, 29, 950, 995)
  expect find(herd)
    == ["A calving may be missing for cow c29: milking starts again after a month's break."]
}

type LastDay = Int where 145 <= it <= 155
type BreakDays = Int where 25 <= it <= 60

// Cow 29 is 205 days in milk, so the longer breaks haven't ended.
test "milk after a month's break from day 150 is noticed, whether the days are blank or absent" (
  last_day: LastDay,
  length: BreakDays,
) {
  var herd = steady_herd()
  from = herd.lactations[29].calving.date + last_day + 1
  if each(true, false) {
    miss_days(edit herd, 29, from, from + length - 1)
  } else {
    herd.lactations[29].days.retain(day => not (from <= day.date < from + length))
  }

  expect (missing_calvings(herd) is not none)
    == (last_day >= 150 and length >= 30 and from + length <= today)
}

// Each cow's rows stop, or turn blank, around one of the limits. A few are moved on their last day,
// and a few have since calved again.
fn partly_unread_herd(seed: Int) -> Herd {
  var herd = steady_herd(), rng = random.new(seed)
  herd.pens = ["E", "D", "C", "B", "A"]
  pens = rng.between(2, 5)
  stops = List.filled_by(pens, _ => today - [0, 0, 2, 3, 14, 40][rng.below(6)])
  for cow in 0..herd.lactations.size {
    move_cow(edit herd, cow, 0, today, cow % pens)
    last = stops[cow % pens] - [0, 0, 0, 1, 13, 14][rng.below(6)]
    end_records(edit herd, cow, last)
    miss_days(edit herd, cow, last + 1 - [0, 0, 2, 3, 20][rng.below(5)], last)
    if rng.chance(0.03) { move_cow(edit herd, cow, last, last, rng.below(pens)) }
    if rng.chance(0.1) { herd.lactations[cow].is_current = false }
  }

  herd
}

// Returns how the warning should name a pen, or none if it hasn't gone unread.
fn model_unread(herd: Herd, pen: Size) -> Text? {
  records = herd.lactations.flat_map(each => each.days).filter(day => day.pen == pen)
  cows = herd.lactations.filter(cow => {
    last = cow.days[cow.days.size - 1]
    cow.is_current and last.pen == pen and records.all(day => day.date < last.date + 14)
  })

  unread = cows.count(cow => cow.days.all(day => day.date < today - 2 or day.milk is none))
  if unread >= 4 and unread > cows.size - unread {
    "{herd.pens[pen]} ({unread} cows)"
  } else {
    none
  }
}

test "one warning names just the pens that have gone unread, each with its unread cows" (
  seed: u32,
) {
  herd = partly_unread_herd(seed)
  pens = [4, 3, 2, 1, 0].filter_map(pen => model_unread(herd, pen))
  found = find(herd).filter(warning => warning.contains("gone unread"))
  expect found.size == Int(not pens.is_empty())
  expect found.all(warning => warning.contains(" pen {pens.join(", ")}. "))
}

// Returns how the warning should name a pen, or none if the alert could check it.
fn model_unchecked(report: Report, pen: Size) -> Text? {
  cows = report.entries.filter(entry => entry.pen == pen)
  unseen = cows.count(cow => {
    report.herd.lactations[cow.lactation].days.all(day => day.date != today or day.milk is none)
  })

  if unseen >= 4 and unseen > cows.size - unseen {
    "{report.herd.pens[pen]} ({unseen} cows)"
  } else {
    none
  }
}

test "with an alert, one warning names just the pens that it couldn't check" (seed: u32) {
  set_time_limit(120s)
  herd = partly_unread_herd(seed)
  (plain, alerted) = (Report.new(herd, :kg), Report.new(herd, :kg, alert: 20))
  pens = [4, 3, 2, 1, 0].filter_map(pen => model_unchecked(alerted, pen))
  found = alerted.warnings.filter(warning => warning.contains("not checked"))
  expect found.size == Int(not pens.is_empty())
  expect found.all(warning => warning.contains(" pen {pens.join(", ")}, since "))
  expect alerted.warnings.filter(warning => not found.has(warning)) == plain.warnings
}
