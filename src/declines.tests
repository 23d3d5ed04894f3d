import random

// Her days from 0, when every 30 of them take `percent` of her milk.
fn steady(days: Size, percent: F64) -> List<Point> {
  List.filled_by(days, day => Point {
    day,
    offset: (2000.0 * (1.0 - percent / 100.0).pow(F64(day) / 30.0)).ln(),
  })
}

fn times(take points: List<Point>, from: Size, to: Size, factor: F64) -> List<Point> {
  for edit point in points[from..to] { point.offset += factor.ln() }
  points
}

fn noisy(take points: List<Point>, seed: Int) -> List<Point> {
  var rng = random.new(seed)
  for edit point in points { point.offset += 0.04 * rng.normal() }
  points
}

fn tenths_of(points: [Point]) -> Int { fit(points)?.tenths() else panic("she has enough days") }

test "a steady decline is found exactly" (tenths: Tenths) {
  expect tenths_of(steady(each(46, 300), F64(tenths) / 10.0)) == tenths
}

test "a decline is held between -8 and 8" {
  expect [-30.0, -8.1, 8.1, 60.0].map(percent => tenths_of(steady(90, percent)))
    == [-80, -80, 80, 80]
}

test "a decline needs 30 days, the first and last 45 apart" {
  days = steady(46, 3.0)
  expect tenths_of(days[..29] + days[45..]) == 30
  expect fit(days[..28] + days[45..]) is none
  expect fit(days[..45]) is none and fit([]) is none
}

test "a decline applies only from her first day to her last, with no jump" {
  decline = fit(steady(101, 5.0)[40..]) else panic("she has enough days")
  kept = [0, 40, 70, 100, 300].map(day => (decline.log_height(day) - decline.log_height(40)).exp())
  expect kept.map(part => part.to_fixed(4)) == ["1.0000", "1.0000", "0.9500", "0.9025", "0.9025"]
}

test "one wild reading doesn't sway it, wherever it is" (tenths: Tenths) {
  at = each(0, 1, 20, 44, 45)
  expect tenths_of(times(steady(46, F64(tenths) / 10.0), at, at + 1, each(0.01, 0.9, 3.0)))
    == tenths
}

type Place = Int where 0 <= it <= 120
type Percent = Int where 30 <= it <= 200

test "a step or a spell, up or down, is no part of a decline" (
  tenths: Tenths,
  from: Place,
  to: Place,
  percent: Percent,
) {
  days = times(steady(120, F64(tenths) / 10.0), min(from, to), max(from, to), F64(percent) / 100.0)
  expect tenths_of(days) == tenths
}

test "when days vary by 4%, a decline is found to within chance, with or without a step" {
  (tenths, factor, from) = (each(0, 60), each(1.0, 0.85), each(40, 75, 130))
  errors = List.filled_by(200, seed => {
    tenths_of(noisy(times(steady(150, F64(tenths) / 10.0), from, 150, factor), seed)) - tenths
  })

  // Chance gives a standard error of 4.5 tenths with the step in the middle. A line would be 49
  // out.
  expect errors.sum().abs() <= 200 and errors.sum(error => error * error) <= 200 * 25
}

test "a few low days long after the rest don't tilt it" (seed: u8) {
  days = times(steady(160, 0.0), 60, 160, 0.9)
  well = noisy(copy days[..60], seed)
  expect tenths_of(well + days[110..111] + days[157..]) == tenths_of(well)
}

test "days that are all far apart, or that come in pairs, still give a decline" {
  (days, together) = (steady(400, 4.0), each(1, 2))
  expect tenths_of(days.filter(point => point.day % 10 < together)) == 40
}

type Gap = Int where 1 <= it <= 20

test "any readings give a decline within the limits" (readings: List<(Gap, u8)>) {
  var points = List<Point>(), day = 0
  for _ in 0..46 {
    for (gap, milk) in readings.first_items(9) + [(1, 0)] {
      day += gap
      points.push(Point { day, offset: F64(Int(milk) + 1).ln() })
    }
  }

  expect tenths_of(points).abs() <= 80
}

test "days on one of her pen's stairs are only compared with one another" (seed: u8) {
  days = noisy(steady(120, 3.0), seed)
  drop = [Span { first: 50, last: 119 }]
  expect (fit(times(days, 50, 120, 0.97), drop)?.tenths() else 80)
      - (fit(days, drop)?.tenths() else 0)
    is -3..=3
}

test "the first guess goes by her days outside a drop that fades, if there are enough" {
  var days = steady(140, 3.0)
  for day in 40..140 {
    days = times(days, day, day + 1, 0.7 + 0.002 * F64(day - 40))
  }

  expect guess(days, [Span { first: 40, last: 139 }])?.tenths() == 30
  expect guess(days[37..], [Span { first: 40, last: 139 }])
    == fit(days[37..], [Span { first: 40, last: 139 }])
}

test "only a step that's high enough is given" {
  days = times(times(steady(120, 3.0), 40, 120, 0.96), 80, 120, 0.99)
  expect steps(days, min_height: 0.025) == [40]
  expect steps(days[30..59], min_height: 0.025).is_empty()
}

type FadingDays = Int where 2 <= it <= 14

test "the last days of an illness that fades are no part of a decline" (
  tenths: Tenths,
  from: Place,
  count: FadingDays,
) {
  var days = steady(140, F64(tenths) / 10.0)
  for at in 0..count {
    days = times(days, from + at, from + at + 1, 0.92 + 0.08 * F64(at) / F64(count))
  }

  expect tenths_of(days) == tenths
}

test "nor are those just after a gap, though they pull hardest" {
  var days = steady(146, 2.1)
  for from in [55, 112] {
    for at in 0..4 {
      days = times(days, from + at, from + at + 1, 0.935 + 0.016 * F64(at))
    }
  }

  expect tenths_of(days[..23] + days[55..83] + days[112..]) == 21
}

test "a small milker's readings in whole units aren't taken for steps" (seed: u8) {
  var days = noisy(steady(200, 4.0), seed)
  for edit point in days { point.offset = (point.offset.exp() / 200.0).round().ln() }
  expect (tenths_of(days) - 40).abs() <= 10
}
