// After a sharp fall, her dip lasts and her curve keeps to her well days.
import random
import /src/analysis { analyze }
import /src/herds { end_records, lone_cow, miss_days, scale_milk, scale_pen, steady_herd, today }
import ./helpers { DaysBack, FallenPercent, all_dips, expect_same_curves, patchy_herd }

type HerdSize = Int where 6 <= it <= 30
type WellDays = Int where 12 <= it <= 40

// The last cow is the furthest on, so in a small herd her days weigh most on the shape.
fn expect_lasting_dip(cows: Size, well_days: Int, percent: Int, days_back: Int, seed: Int) {
  var ill = steady_herd(noise: 0.01, seed: seed)
  ill.lactations.truncate(cows)
  var unread = copy ill
  cow = cows - 1
  (from, to) = (ill.lactations[cow].calving.date + well_days, today - days_back)
  scale_milk(edit ill, cow, from, to, percent)
  miss_days(edit unread, cow, from, to)
  expect all_dips(ill) == [(cow, from, to)]
  expect_same_curves(ill, unread)
}

test "a sharp fall is one dip, and moves no curve, however long it lasts" (
  cows: HerdSize,
  well_days: WellDays,
  percent: FallenPercent,
  days_back: DaysBack,
  seed: u8,
) {
  set_time_limit(120s)
  expect_lasting_dip(cows, well_days, percent, days_back, seed)
}

test "a cow who all but dries up leaves no trace in a small herd's shape" {
  expect_lasting_dip(cows: 14, well_days: 23, percent: 5, days_back: 0, seed: 147)
}

test "after a spell of high readings, a long fall is measured from her usual level" {
  var ill = steady_herd(), unread = copy ill
  calved = ill.lactations[29].calving.date
  scale_milk(edit ill, 29, calved + 15, calved + 20, 145)
  scale_milk(edit ill, 29, calved + 21, today, 55)
  miss_days(edit unread, 29, calved + 15, today)
  expect all_dips(ill) == [(29, calved + 21, today)]
  milks = [ill, unread].map(herd => analyze(herd.lactations).fit.curves[29]?.milk(100) else 0)
  expect (milks[0] - milks[1]).abs() * 100 < milks[1]
}

test "a cow who only comes part of the way back keeps her curve, though some days look normal" {
  var ill = steady_herd(noise: 0.04, seed: each(1, 2, 3)), unread = copy ill
  from = ill.lactations[29].calving.date + 12
  scale_milk(edit ill, 29, from, from + 9, 55)
  scale_milk(edit ill, 29, from + 10, today, 85)
  miss_days(edit unread, 29, from, today)
  milks = [ill, unread].map(herd => analyze(herd.lactations).fit.curves[29]?.milk(100) else 0)
  expect (milks[0] - milks[1]).abs() * 100 < milks[1]
}

test "a cow who stays ill is in her dip on each later report, through a pen drop and missed days" (
  seed: u8,
) {
  set_time_limit(120s)
  var herd = patchy_herd(:oldest, seed), rng = random.stream(seed, 2)
  cow = 22
  fell_on = herd.lactations[cow].calving.date + rng.between(15, 30)
  scale_milk(edit herd, cow, fell_on, today, rng.between(40, 65))

  // The drop may start before her fall, but doesn't end then, since that may leave it not sharp.
  drop_from = fell_on + rng.between(-5, 120)
  drop_to = max(drop_from, fell_on) + rng.between(2, 20)
  scale_pen(edit herd, 1, drop_from, drop_to, rng.between(70, 90))
  for as_of in [today, today - 50, today - 100, fell_on + 10] {
    for each in 0..30 { end_records(edit herd, each, as_of) }
    finding = analyze(herd.lactations).findings[cow]
    expect finding.dips.size == 1
    expect finding.outcomes.all(day => finding.is_in_dip(day.date) == (day.date >= fell_on))
  }
}

// Her poor start and her milk since the fall are alike, so all between could pass for a spell.
test "a sharp fall from most of her days until then is still a fall, however long it lasts" {
  var herd = lone_cow(200)
  scale_milk(edit herd, 0, 0, today - 181, 70)
  scale_milk(edit herd, 0, today - 150, today, 70)
  as_of = each(today - 140, today)
  end_records(edit herd, 0, as_of)
  expect all_dips(herd).has((0, today - 150, as_of))
}
