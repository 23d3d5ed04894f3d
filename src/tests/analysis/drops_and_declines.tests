// A pen's drop is no part of a cow's own decline.
import /src/declines { Tenths }
import /src/herd { Herd }
import /src/herds { large_herd, lone_cow, move_cow, recorded_from, scale_pen, today }
import ./helpers {
  Change, DaysBack, Layout, ShallowPercent, declining_cow, dips_despite_level, dips_in, long_drop,
  patchy_herd, tenths_in, with_change, with_declines,
}

// Four cows in one pen, who calved ten days apart.
fn declining_pen(tenths: [Int], days_in_milk: Size, noise: F64 = 0.0, seed: Int = 1) -> Herd {
  var herd = lone_cow(0)
  herd.lactations = List.filled_by(4, cow => {
    declining_cow(days_in_milk + 10 * cow, tenths[cow], noise, 4 * seed + cow).lactations[0]
  })

  herd
}

type DropDays = Int where 1 <= it <= 140
type DropPercent = Int where 30 <= it <= 97

test "a pen's drop is nobody's own decline, however long or deep, and hides none" (
  tenths: [Tenths; 4],
  days: DropDays,
  days_back: DaysBack,
  percent: DropPercent,
) {
  set_time_limit(120s)
  var herd = declining_pen(tenths.map(each => Int(each)), 170)
  scale_pen(edit herd, 0, today - days_back - days + 1, today - days_back, percent)
  found = with_declines(herd)
  expect dips_in(found).is_empty()
  for cow, each in tenths_in(found) { expect each == tenths[cow] }
}

test "a pen's drop that fades away is no decline either" {
  var herd = declining_pen([0, 0, 0, 0], 130)
  for ago in 0..100 {
    scale_pen(edit herd, 0, today - ago, today - ago, 99 - ago / 5)
  }

  expect tenths_in(with_declines(herd)).all(tenths => (tenths else 80).abs() <= 10)
}

// How far the drop moves the own decline of the median cow in its pen, in tenths.
fn shift_by(drop: Change, herd: Herd) -> Int {
  (before, after) = (with_declines(herd), with_declines(with_change(herd, drop)))
  var shifts = List<Int>()
  for cow, tenths in tenths_in(before) {
    if herd.lactations[cow].days[0].pen != drop.pen { continue }
    shifts.push((tenths_in(after)[cow] else panic("she has enough days")) - (tenths else 0))
  }

  shifts.sorted()[shifts.size / 2]
}

// A line through a drop of 6% like these would be about 20 tenths.
test "on uneven days, a pen's drop is no decline, even if it's too shallow to be added back" (
  percent: ShallowPercent,
  seed: u8,
) {
  set_time_limit(120s)
  var herd = recorded_from(large_herd(noise: 0.04, seed: seed), today - 119)
  for cow in 0..90 by 3 { move_cow(edit herd, cow, 0, today, 1) }
  expect shift_by(Change { pen: 1, from: today - 45, to: today, percent }, herd).abs() <= 10
}

test "a shallow drop in the whole herd is no part of its shape, so no decline makes up for it" (
  seed: u8,
) {
  set_time_limit(120s)
  herd = recorded_from(large_herd(noise: 0.04, seed: seed), today - 69)
  expect shift_by(Change { pen: 0, from: today - 32, to: today, percent: 94 }, herd).abs() <= 10
}

test "a long drop that takes two weeks to set in is still the whole herd's, and no decline" {
  var herd = large_herd(noise: 0.0, seed: 1)
  herd.lactations.retain(lactation => lactation.calving.date < today - 107)
  for day in 0..101 {
    scale_pen(edit herd, 0, today - 100 + day, today - 100 + day, 100 - 2 * min(day + 1, 14))
  }

  found = with_declines(herd)
  expect dips_in(found).is_empty()
  expect tenths_in(found).all(tenths => (tenths else 80).abs() <= 10)
}

test "with own declines, a pen's drop of up to 110 days is still nobody's dip" (
  layout: Layout,
  seed: u8,
) {
  set_time_limit(120s)
  herd = patchy_herd(layout, seed)
  expect dips_despite_level(herd, long_drop(110, seed), has_declines: true).is_empty()
}
