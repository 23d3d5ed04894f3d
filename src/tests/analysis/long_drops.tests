// A pen's drop is never her own, even if it lasts long enough to pull the curves down.
import random
import /src/analysis { analyze }
import /src/herd { Herd }
import /src/herds {
  large_herd, move_cow, recorded_from, scale_milk, scale_pen, start_records, steady_herd, today,
}
import /src/ranking { rank }
import /src/study { Study }
import ./helpers {
  Change, DaysBefore, Layout, after_trials, all_dips, calve_on, cows_read, dips_despite_level,
  dips_in, long_drop, miss_readings, patchy_herd, with_change,
}

test "a pen's drop of up to six weeks is nobody's dip" (layout: Layout, seed: u8) {
  set_time_limit(120s)
  expect all_dips(with_change(patchy_herd(layout, seed), long_drop(42, seed))).is_empty()
}

// Most of the pen's cows calved before any of these drops.
test "a pen's drop of up to 110 days is nobody's dip" (layout: Layout, seed: u8) {
  set_time_limit(120s)
  expect dips_despite_level(patchy_herd(layout, seed), long_drop(110, seed)).is_empty()
}

test "a deep drop is each cow's own on a day that only three were read" {
  herd = patchy_herd(:mixed, seed: 81)
  expect cows_read(herd, 1, 901) == 3
  expect all_dips(with_change(herd, long_drop(110, seed: 81)))
    == [(19, 901, 901), (22, 901, 901), (25, 901, 901)]
}

fn has_any_fall(herd: Herd) -> Bool {
  after_trials(Study.new(herd.lactations)).falls.any(fall => fall is not none)
}

test "a pen's drop of up to three months is nobody's sharp fall" (layout: Layout, seed: u8) {
  set_time_limit(120s)
  expect not has_any_fall(with_change(patchy_herd(layout, seed), long_drop(90, seed)))
}

test "the trials go on until a long drop has worked out of a small herd's shape" {
  six_weeks = Change { pen: 1, from: 959, to: today, percent: 57 }
  expect all_dips(with_change(patchy_herd(:whole_herd, seed: 8), six_weeks)).is_empty()

  four_months = Change { pen: 1, from: 877, to: today, percent: 33 }
  expect not has_any_fall(with_change(patchy_herd(:whole_herd, seed: 224), four_months))
}

test "a drop of eleven weeks in a whole small herd bends no shape, and is nobody's dip" {
  var herd = steady_herd(noise: 0.02)
  for pen in 0..3 { scale_pen(edit herd, pen, today - 79, today, 70) }
  expect all_dips(herd).is_empty()
  expect (analyze(herd.lactations).fit.curves[29]?.shape.decline else 0.0) < 0.0043
}

// Every seventh cow falls by half early in her lactation, and never recovers.
fn healthy_cows_with_dips(seed: Int) -> List<(Int, Int, Int)> {
  var herd = patchy_herd(:whole_herd, seed), rng = random.stream(seed, 6)
  for cow in 6..30 by 7 {
    scale_milk(edit herd, cow, herd.lactations[cow].calving.date + rng.between(15, 50), today, 50)
  }

  dips_despite_level(herd, long_drop(110, seed)).filter(dip => dip.0 % 7 != 6)
}

test "cows who stay ill through a long drop bend no shape for the others" {
  expect healthy_cows_with_dips(seed: 3).is_empty()
}

test "a drop of up to 110 days gives no healthy cow a dip, though others are ill" (seed: u8) {
  set_time_limit(120s)
  expect healthy_cows_with_dips(seed).is_empty()
}

test "a drop over the last 23 of 30 days of records is nobody's dip" {
  var herd = recorded_from(large_herd(noise: 0.03, seed: 1), today - 29)
  miss_readings(edit herd, seed: 1)
  scale_pen(edit herd, 0, today - 22, today, 70)
  expect all_dips(herd).is_empty()
}

type Latecomers = Int where 0 <= it <= 40

// Of 90 cows, the latecomers calve during the drop, and the last 5 have records from long before
// it. Cow 89 falls by half again on its last 6 days.
test "if most of a pen had 5 days before its drop, just a cow who fell further has a dip" (
  days_before: DaysBefore,
  latecomers: Latecomers,
  seed: u8,
) {
  set_time_limit(120s)
  var herd = large_herd(noise: 0.01, seed: seed), rng = random.stream(seed, 5)
  to = today - rng.below(2) * rng.below(10)
  drop = Change { pen: 0, from: to - rng.between(10, 45), to, percent: rng.between(40, 90) }
  for cow in 0..latecomers { calve_on(edit herd, cow, rng.between(drop.from, drop.to)) }
  for cow in 0..85 { start_records(edit herd, cow, drop.from - days_before) }
  scale_milk(edit herd, 89, to - 5, to, 50)
  dropped = with_change(herd, drop)
  found = analyze(dropped.lactations)
  expect dips_in(found) == [(89, to - 5, to)]
  expect not rank(dropped, found, alert: 10).any(entry => entry.is_down_today)
}

// Each cow is in pen 1 for `stay` days from her day 50.
fn passing_through(take herd: Herd, stay: Int) -> Herd {
  for cow in 0..herd.lactations.size {
    came = herd.lactations[cow].calving.date + 50
    move_cow(edit herd, cow, 0, today, 0)
    move_cow(edit herd, cow, came, came + stay - 1, 1)
  }

  herd
}

test "a pen's drop is nobody's dip, though it outlasts the cows who were there when it began" {
  var herd = passing_through(steady_herd(), stay: 30)
  scale_pen(edit herd, 1, today - 27, today, 75)
  expect all_dips(herd).is_empty()
}

type DaysInPen = Int where 30 <= it <= 60

test "in a pen whose cows come and go, a drop of up to three months is the pen's and nobody's own" (
  stay: DaysInPen,
  seed: u8,
) {
  set_time_limit(120s)
  var herd = passing_through(large_herd(noise: 0.02, seed: seed), stay)
  miss_readings(edit herd, seed)
  drop = long_drop(90, seed)
  for cow, finding in analyze(with_change(herd, drop).lactations).findings {
    expect finding.dips.is_empty()
    for at, day in herd.lactations[cow].days.filter(day => day.milk is not none) {
      is_dropped = day.pen == drop.pen and drop.from <= day.date <= drop.to
      expect (finding.outcomes[at].pen_loss() > 0) == is_dropped
    }
  }
}
