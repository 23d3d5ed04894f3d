// Her own decline is found, and neither makes a dip nor ends one.
import random
import /src/analysis { analyze }
import /src/days { Day, PenId, Reading }
import /src/declines { Tenths }
import /src/findings { Analysis }
import /src/herds {
  decline, end_records, lone_cow, miss_days, move_cow, scale_milk, steady_herd, today,
}
import /src/study { Study }
import ./helpers {
  FallenPercent, ShallowPercent, after_trials, all_dips, declining_cow, dips_in, tenths_in,
  with_declines,
}

type DaysInMilk = Int where 45 <= it <= 500

test "a steady decline is her own, and is no dip and no sharp fall" (
  tenths: Tenths,
  days: DaysInMilk,
) {
  herd = declining_cow(days, tenths)
  found = with_declines(herd)
  expect dips_in(found).is_empty() and tenths_in(found) == [tenths]
  expect after_trials(Study.new(herd.lactations, Set<PenId>(), has_declines: true)).falls[0] is none
}

test "a slide that's much steeper than the limit still becomes a dip" {
  found = with_declines(declining_cow(200, tenths: each(140, 300)))
  expect dips_in(found).any(dip => dip.2 == today)
}

type StepDay = Int where 5 <= it <= 196

test "a step keeps the dip that it has without own declines" (
  day: StepDay,
  percent: ShallowPercent,
) {
  var herd = lone_cow(200)
  scale_milk(edit herd, 0, today - 200 + day, today, percent)
  found = with_declines(herd)
  expect dips_in(found) == all_dips(herd) and (tenths_in(found)[0] else 0) == 0
}

test "neither how deep a dip goes nor a missed reading makes any difference to her decline" (
  tenths: Tenths,
  percent: FallenPercent,
  seed: u8,
) {
  var ill = declining_cow(200, tenths, noise: 0.01, seed: seed), unread = copy ill
  scale_milk(edit ill, 0, today - 100, today - 80, percent)
  miss_days(edit unread, 0, today - 100, today - 80)
  expect tenths_in(with_declines(ill)) == tenths_in(with_declines(unread))
}

type FallDay = Int where 10 <= it <= 150

// In a longer dip, the steepest decline would take her low line down by a whole sharp fall.
type DaysIll = Int where 3 <= it <= 70

test "a cow who comes back from a sharp fall to her own decline is well again" (
  tenths: Tenths,
  fall_day: FallDay,
  days_ill: DaysIll,
  percent: FallenPercent,
) {
  var herd = declining_cow(300, tenths)
  from = today - 300 + fall_day
  scale_milk(edit herd, 0, from, from + days_ill - 1, percent)
  found = with_declines(herd)
  expect dips_in(found) == [(0, from, from + days_ill - 1)] and tenths_in(found) == [tenths]
}

type FastTenths = Int where 0 <= it <= 80

// A decline that was carried on from before her fall, or back from after it, would reach her.
test "a dip from a sharp fall lasts, however she declined before it or has since" (
  before: Tenths,
  since: FastTenths,
  fall_day: FallDay,
  seed: u8,
) {
  var herd = lone_cow(500, noise: each(0.0, 0.03), seed: seed)
  from = today - 500 + fall_day
  decline(edit herd, 0, F64(before) / 10.0, to: from)
  decline(edit herd, 0, F64(since) / 10.0, from: from)

  // While her milk is still rising fast, it takes a deeper cut to fall by a quarter.
  scale_milk(edit herd, 0, from, today, if fall_day < 20 { 60 } else { 65 })
  for as_of in [today, today - 150, today - 300, from + 5] {
    end_records(edit herd, 0, as_of)
    expect dips_in(with_declines(herd)).map(dip => dip.2) == [as_of]
  }
}

type DaysLater = Int where 5 <= it <= 150

test "neither a wild reading nor a part of a recovery carries her decline through her dip" (
  tenths: FastTenths,
  later: DaysLater,
) {
  var herd = lone_cow(300)
  from = today - 200
  decline(edit herd, 0, F64(tenths) / 10.0, to: from - 1)
  scale_milk(edit herd, 0, from, today, 60)
  (to, percent) = each((from + later, 300), (today, 120))
  scale_milk(edit herd, 0, from + later, to, percent)
  last = with_declines(herd).findings[0].outcomes.last() else panic("she has a curve")
  expect last.own_loss() * 100 >= last.expected * 8
}

test "a long spell of missed readings ends no dip from a sharp fall" (
  tenths: FastTenths,
  missed: DaysLater,
) {
  var herd = lone_cow(300)
  from = today - 200
  decline(edit herd, 0, F64(tenths) / 10.0, to: from - 1)
  scale_milk(edit herd, 0, from, today, 72)
  miss_days(edit herd, 0, from + 4, from + 3 + missed)
  expect with_declines(herd).findings[0].is_in_dip(today)
}

test "after a sharp fall, she can still come back from a later dip that's shallow and long" {
  var herd = declining_cow(264, tenths: 65)
  scale_milk(edit herd, 0, today - 244, today - 219, 68)
  scale_milk(edit herd, 0, today - 159, today - 131, 88)
  expect dips_in(with_declines(herd))
    == [(0, today - 244, today - 219), (0, today - 159, today - 131)]
}

type HerdTenths = Int where -40 <= it <= 40

// Their declines are measured from their group's, which is about the average of theirs.
test "cows who decline at different rates bend no shape in a small herd" (tenths: [HerdTenths; 6]) {
  set_time_limit(120s)
  var herd = steady_herd()
  herd.lactations = List.filled_by(6, cow => herd.lactations[5 * cow])
  for cow, each in tenths { decline(edit herd, cow, F64(each) / 10.0) }
  found = with_declines(herd)
  expect dips_in(found).is_empty()
  if found.fit.groups[1].source is :group {
    expect ((found.fit.curves[0]?.shape.rise else 0.0) - 0.22).abs() < 0.01
  }
}

// Returns how many well cows, and how many ill ones, are in a dip today.
fn open_dips(analysis: Analysis) -> (Int, Int) {
  open = dips_in(analysis).filter(dip => dip.2 == today)
  (open.count(dip => dip.0 % 11 != 0), open.count(dip => dip.0 % 11 == 0))
}

// The rates vary by 3% a month, and the days by 4%. One cow in 11 has been 20% down for a week.
test "in a herd of 720 with uneven days and declines, the well cows aren't in a dip, and the ill ones are" {
  set_time_limit(120s)
  var herd = steady_herd(), rng = random.new(1)
  herd.lactations =
    List.filled_by(24, seed => seed).flat_map(seed => steady_herd(0.04, seed).lactations)
  for cow in 0..720 {
    decline(edit herd, cow, 3.0 * rng.normal())
    if cow % 11 == 0 { scale_milk(edit herd, cow, today - 6, today, 80) }
  }

  (well, ill) = open_dips(with_declines(herd))
  (well_without, ill_without) = open_dips(analyze(herd.lactations))
  expect well <= 2 and well_without * 50 > 720
  expect ill >= 64 and ill >= ill_without
}

type FewCows = Int where 1 <= it <= 6

// Some days in a row, after a gap, on which the first `cows` gave the same milk.
data OddRun { gap: u8, days: u8, cows: FewCows, milk: Reading? }

test "any odd herd gets declines within the limits, on days that were read" (runs: List<OddRun>) {
  set_time_limit(120s)
  var herd = steady_herd(), date = today + 1
  herd.lactations.truncate(6)
  for cow in 0..6 { move_cow(edit herd, cow, 0, today, 0) }
  for run in runs.first_items(6) {
    date += Int(run.gap) * Int(run.gap) / 64
    for _ in 0..Int(run.days) / 4 {
      for edit lactation in herd.lactations[..run.cows] {
        lactation.days.push(Day { date, pen: 0, milk: run.milk.map(milk => Int(milk)) })
      }

      date += 1
    }
  }

  found = with_declines(herd)
  for cow, curve in found.fit.curves {
    own = curve?.own_decline else continue
    last = herd.lactations[cow].calving.date + own.span.last
    expect own.tenths().abs() <= 80 and not found.findings[cow].is_in_dip(last)
    expect found.findings[cow].outcomes.any(day => day.date == last)
  }
}
