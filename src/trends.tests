import random
import ./herd { Herd }
import ./herds { decline, large_herd, move_cow, recorded_from, scale_milk, scale_pen, today }

// The older half of the cows are in pen 1, and there are 100 days of records.
fn two_pens(noise: F64) -> Herd {
  var herd = recorded_from(large_herd(noise, seed: 1), today - 99)
  for cow in 0..90 {
    if cow % 30 >= 15 { move_cow(edit herd, cow, 0, today, 1) }
  }

  herd
}

// Returns how far pen 1 has risen beside pen 0, and the standard error of that.
fn last_gap(herd: Herd, shape: Shape = Shape { rise: 0.22, decline: 0.004 }) -> (F64, F64) {
  trends = Trends.find(herd.lactations, List.filled(3, shape), Set())
  (late, early) = (trends.of(1)[99], trends.of(0)[99])
  (late.height - early.height, (late.variance + early.variance).sqrt())
}

type Hundredths = Int where 0 <= it <= 40

test "a slide is found in full, however the shape is bent, and whoever is ill" (
  percent: Hundredths,
  rise: Hundredths,
) {
  set_time_limit(120s)
  var herd = two_pens(noise: 0.0)
  for ago in 0..80 {
    scale_pen(edit herd, 1, today - ago, today - ago, 100 - percent * (80 - ago) / 80)
  }

  scale_milk(edit herd, 20, today - 30, today, 60)
  (gap, error) = last_gap(herd, Shape { rise: F64(rise) / 100.0, decline: 0.006 })
  expect (gap - (1.0 - F64(percent) / 100.0).ln()).abs() < 0.01 and error < 0.01
}

// Over 100 days, rates that vary by 3% a month put two pens of 45 about 2% apart.
test "the cows' own declines make a pen's height unsure, but uneven days don't" {
  var herd = two_pens(noise: 0.04), rng = random.new(1)
  expect last_gap(herd).1 < 0.007
  for cow in 0..90 { decline(edit herd, cow, 3.0 * rng.normal()) }
  expect 0.015 < last_gap(herd).1 < 0.03
}

test "a hospital has no heights" {
  trends = Trends.find(
    two_pens(0.0).lactations,
    List.filled(3, Shape { rise: 0.2, decline: 0.004 }),
    Set.of([1]),
  )
  expect trends.of(1).is_empty() and trends.of(0).size == 100
}
