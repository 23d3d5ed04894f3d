import random
import ./days { Day, PenId, Reading }
import ./declines { Tenths }
import ./findings { Analysis }
import ./herd { Herd }
import ./herds {
  decline, end_records, large_herd, lone_cow, miss_days, move_cow, recorded_from, scale_milk,
  scale_pen, start_records, steady_herd, today,
}
import ./study { Study }
import ./tests/analysis/helpers {
  Change, DaysBack, DaysBefore, FallenPercent, Layout, ShallowPercent, SlidePercent, after_trials,
  all_dips, declining_cow, dips_despite_level, dips_in, long_drop, patchy_herd, some_drop,
  tenths_in, with_change, with_declines,
}

// Each cow has had one short, deep illness.
fn once_ill(take herd: Herd, seed: Int) -> Herd {
  var rng = random.stream(seed, 4)
  for cow in 0..herd.lactations.size {
    from = rng.between(herd.lactations[cow].calving.date + 10, today - 10)
    scale_milk(edit herd, cow, from, from + rng.between(4, 10), rng.between(40, 65))
  }

  herd
}

// Expects the median cow's curve to be within 3% of what she gives when she's well.
fn expect_true_curves(herd: Herd) {
  truth = large_herd(noise: 0.0, seed: 0).lactations
  found = analyze(herd.lactations).fit.curves
  for day in [20, 60] {
    ratios = List.filled_by(truth.size, cow => {
      expected = found[cow]?.milk(day) else panic("she has a curve")
      F64(expected) / F64(truth[cow].days[day].milk else panic("none was missed"))
    })

    expect (ratios.sorted()[ratios.size / 2] - 1.0).abs() < 0.03
  }
}

test "a pen's curves stay true though all of its cows have had a sharp fall" {
  expect_true_curves(once_ill(large_herd(noise: 0.1, seed: 1), seed: 1))
}

type NoisePercent = Int where 0 <= it <= 15

// Days that vary by more can still lift the curves. README.md gives that limit.
test "the curves are what the cows give when well, through illness, a drop and uneven days" (
  noise: NoisePercent,
  has_drop: Bool,
  seed: u8,
) {
  set_time_limit(120s)
  herd = once_ill(large_herd(noise: F64(noise) / 100.0, seed: seed), seed)
  expect_true_curves(if has_drop { with_change(herd, some_drop(herd, "A", seed)) } else { herd })
}

// The new cows' curves start out sunk to the drop, so the pen's share jumps when they come.
test "cows whose records start 5 days before a deep drop give their pen no spell" {
  var herd = large_herd(noise: 0.01, seed: 184)
  for cow in 0..85 { start_records(edit herd, cow, today - 30) }
  scale_milk(edit herd, 89, today - 6, today - 1, 50)
  scale_pen(edit herd, 0, today - 25, today - 1, 45)
  expect all_dips(herd) == [(89, today - 6, today - 1)]
}

type DaysInMilk = Int where 45 <= it <= 500

test "a steady decline is her own, and is no dip and no sharp fall" (
  tenths: Tenths,
  days: DaysInMilk,
) {
  herd = declining_cow(days, tenths)
  found = with_declines(herd)
  expect dips_in(found).is_empty() and tenths_in(found) == [tenths]
  expect after_trials(Study.new(herd.lactations, Set<PenId>(), has_declines: true)).falls[0] is none
}

test "a slide that's much steeper than the limit still becomes a dip" {
  found = with_declines(declining_cow(200, tenths: each(140, 300)))
  expect dips_in(found).any(dip => dip.2 == today)
}

type FallDay = Int where 10 <= it <= 150

// In a longer dip, the steepest decline would take her low line down by a whole sharp fall.
type DaysIll = Int where 3 <= it <= 70

test "a cow who comes back from a sharp fall to her own decline is well again" (
  tenths: Tenths,
  fall_day: FallDay,
  days_ill: DaysIll,
  percent: FallenPercent,
) {
  var herd = declining_cow(300, tenths)
  from = today - 300 + fall_day
  scale_milk(edit herd, 0, from, from + days_ill - 1, percent)
  found = with_declines(herd)
  expect dips_in(found) == [(0, from, from + days_ill - 1)] and tenths_in(found) == [tenths]
}

type FastTenths = Int where 0 <= it <= 80

// A decline that was carried on from before her fall, or back from after it, would reach her.
test "a dip from a sharp fall lasts, however she declined before it or has since" (
  before: Tenths,
  since: FastTenths,
  fall_day: FallDay,
  seed: u8,
) {
  var herd = lone_cow(500, noise: each(0.0, 0.03), seed: seed)
  from = today - 500 + fall_day
  decline(edit herd, 0, F64(before) / 10.0, to: from)
  decline(edit herd, 0, F64(since) / 10.0, from: from)

  // While her milk is still rising fast, it takes a deeper cut to fall by a quarter.
  scale_milk(edit herd, 0, from, today, if fall_day < 20 { 60 } else { 65 })
  for as_of in [today, today - 150, today - 300, from + 5] {
    end_records(edit herd, 0, as_of)
    expect dips_in(with_declines(herd)).map(dip => dip.2) == [as_of]
  }
}

type DaysLater = Int where 5 <= it <= 150

test "neither a wild reading nor a part of a recovery carries her decline through her dip" (
  tenths: FastTenths,
  later: DaysLater,
) {
  var herd = lone_cow(300)
  from = today - 200
  decline(edit herd, 0, F64(tenths) / 10.0, to: from - 1)
  scale_milk(edit herd, 0, from, today, 60)
  (to, percent) = each((from + later, 300), (today, 120))
  scale_milk(edit herd, 0, from + later, to, percent)
  last = with_declines(herd).findings[0].outcomes.last() else panic("she has a curve")
  expect last.own_loss() * 100 >= last.expected * 8
}

// Four cows in one pen, who calved ten days apart.
fn declining_pen(tenths: [Int], days_in_milk: Size, noise: F64 = 0.0, seed: Int = 1) -> Herd {
  var herd = lone_cow(0)
  herd.lactations = List.filled_by(4, cow => {
    declining_cow(days_in_milk + 10 * cow, tenths[cow], noise, 4 * seed + cow).lactations[0]
  })

  herd
}

type DropDays = Int where 1 <= it <= 140
type DropPercent = Int where 30 <= it <= 97

test "a pen's drop is nobody's own decline, however long or deep, and hides none" (
  tenths: [Tenths; 4],
  days: DropDays,
  days_back: DaysBack,
  percent: DropPercent,
) {
  set_time_limit(120s)
  var herd = declining_pen(tenths.map(each => Int(each)), 170)
  scale_pen(edit herd, 0, today - days_back - days + 1, today - days_back, percent)
  found = with_declines(herd)
  expect dips_in(found).is_empty()
  for cow, each in tenths_in(found) { expect each == tenths[cow] }
}

test "a pen's drop that fades away is no decline either" {
  var herd = declining_pen([0, 0, 0, 0], 130)
  for ago in 0..100 {
    scale_pen(edit herd, 0, today - ago, today - ago, 99 - ago / 5)
  }

  expect tenths_in(with_declines(herd)).all(tenths => (tenths else 80).abs() <= 10)
}

// How far the drop moves the own decline of the median cow in its pen, in tenths.
fn shift_by(drop: Change, herd: Herd) -> Int {
  (before, after) = (with_declines(herd), with_declines(with_change(herd, drop)))
  var shifts = List<Int>()
  for cow, tenths in tenths_in(before) {
    if herd.lactations[cow].days[0].pen != drop.pen { continue }
    shifts.push((tenths_in(after)[cow] else panic("she has enough days")) - (tenths else 0))
  }

  shifts.sorted()[shifts.size / 2]
}

// A line through a drop of 6% like these would be about 20 tenths.
test "on uneven days, a pen's drop is no decline, even if it's too shallow to be added back" (
  percent: ShallowPercent,
  seed: u8,
) {
  set_time_limit(120s)
  var herd = recorded_from(large_herd(noise: 0.04, seed: seed), today - 119)
  for cow in 0..90 by 3 { move_cow(edit herd, cow, 0, today, 1) }
  expect shift_by(Change { pen: 1, from: today - 45, to: today, percent }, herd).abs() <= 10
}

type HerdTenths = Int where -40 <= it <= 40

// Their declines are measured from their group's, which is about the average of theirs.
test "cows who decline at different rates bend no shape in a small herd" (tenths: [HerdTenths; 6]) {
  set_time_limit(120s)
  var herd = steady_herd()
  herd.lactations = List.filled_by(6, cow => herd.lactations[5 * cow])
  for cow, each in tenths { decline(edit herd, cow, F64(each) / 10.0) }
  found = with_declines(herd)
  expect dips_in(found).is_empty()
  if found.fit.groups[1].source is :group {
    expect ((found.fit.curves[0]?.shape.rise else 0.0) - 0.22).abs() < 0.01
  }
}

test "a shallow drop in the whole herd is no part of its shape, so no decline makes up for it" (
  seed: u8,
) {
  set_time_limit(120s)
  herd = recorded_from(large_herd(noise: 0.04, seed: seed), today - 69)
  expect shift_by(Change { pen: 0, from: today - 32, to: today, percent: 94 }, herd).abs() <= 10
}

test "a long drop that takes two weeks to set in is still the whole herd's, and no decline" {
  var herd = large_herd(noise: 0.0, seed: 1)
  herd.lactations.retain(lactation => lactation.calving.date < today - 107)
  for day in 0..101 {
    scale_pen(edit herd, 0, today - 100 + day, today - 100 + day, 100 - 2 * min(day + 1, 14))
  }

  found = with_declines(herd)
  expect dips_in(found).is_empty()
  expect tenths_in(found).all(tenths => (tenths else 80).abs() <= 10)
}

test "after a sharp fall, she can still come back from a later dip that's shallow and long" {
  var herd = declining_cow(264, tenths: 65)
  scale_milk(edit herd, 0, today - 244, today - 219, 68)
  scale_milk(edit herd, 0, today - 159, today - 131, 88)
  expect dips_in(with_declines(herd))
    == [(0, today - 244, today - 219), (0, today - 159, today - 131)]
}

type StepDay = Int where 5 <= it <= 196

test "a step keeps the dip that it has without own declines" (
  day: StepDay,
  percent: ShallowPercent,
) {
  var herd = lone_cow(200)
  scale_milk(edit herd, 0, today - 200 + day, today, percent)
  found = with_declines(herd)
  expect dips_in(found) == all_dips(herd) and (tenths_in(found)[0] else 0) == 0
}

test "with own declines, a pen's drop of up to 110 days is still nobody's dip" (
  layout: Layout,
  seed: u8,
) {
  set_time_limit(120s)
  herd = patchy_herd(layout, seed)
  expect dips_despite_level(herd, long_drop(110, seed), has_declines: true).is_empty()
}

test "neither how deep a dip goes nor a missed reading makes any difference to her decline" (
  tenths: Tenths,
  percent: FallenPercent,
  seed: u8,
) {
  var ill = declining_cow(200, tenths, noise: 0.01, seed: seed), unread = copy ill
  scale_milk(edit ill, 0, today - 100, today - 80, percent)
  miss_days(edit unread, 0, today - 100, today - 80)
  expect tenths_in(with_declines(ill)) == tenths_in(with_declines(unread))
}

// The rates vary by 3% a month, and the days by 4%. One cow in 11 has been 20% down for a week.
test "in a herd of 720 with uneven days and declines, the well cows aren't in a dip, and the ill ones are" {
  set_time_limit(120s)
  var herd = steady_herd(), rng = random.new(1)
  herd.lactations =
    List.filled_by(24, seed => seed).flat_map(seed => steady_herd(0.04, seed).lactations)
  for cow in 0..720 {
    decline(edit herd, cow, 3.0 * rng.normal())
    if cow % 11 == 0 { scale_milk(edit herd, cow, today - 6, today, 80) }
  }

  (well, ill) = open_dips(with_declines(herd))
  (well_without, ill_without) = open_dips(analyze(herd.lactations))
  expect well <= 2 and well_without * 50 > 720
  expect ill >= 64 and ill >= ill_without
}

// Returns how many well cows, and how many ill ones, are in a dip today.
fn open_dips(analysis: Analysis) -> (Int, Int) {
  open = dips_in(analysis).filter(dip => dip.2 == today)
  (open.count(dip => dip.0 % 11 != 0), open.count(dip => dip.0 % 11 == 0))
}

// Some days in a row, after a gap, on which the first `cows` gave the same milk.
data OddRun { gap: u8, days: u8, cows: FewCows, milk: Reading? }

type FewCows = Int where 1 <= it <= 6

test "any odd herd gets declines within the limits, on days that were read" (runs: List<OddRun>) {
  set_time_limit(120s)
  var herd = steady_herd(), date = today + 1
  herd.lactations.truncate(6)
  for cow in 0..6 { move_cow(edit herd, cow, 0, today, 0) }
  for run in runs.first_items(6) {
    date += Int(run.gap) * Int(run.gap) / 64
    for _ in 0..Int(run.days) / 4 {
      for edit lactation in herd.lactations[..run.cows] {
        lactation.days.push(Day { date, pen: 0, milk: run.milk.map(milk => Int(milk)) })
      }

      date += 1
    }
  }

  found = with_declines(herd)
  for cow, curve in found.fit.curves {
    own = curve?.own_decline else continue
    last = herd.lactations[cow].calving.date + own.span.last
    expect own.tenths().abs() <= 80 and not found.findings[cow].is_in_dip(last)
    expect found.findings[cow].outcomes.any(day => day.date == last)
  }
}

test "a long spell of missed readings ends no dip from a sharp fall" (
  tenths: FastTenths,
  missed: DaysLater,
) {
  var herd = lone_cow(300)
  from = today - 200
  decline(edit herd, 0, F64(tenths) / 10.0, to: from - 1)
  scale_milk(edit herd, 0, from, today, 72)
  miss_days(edit herd, 0, from + 4, from + 3 + missed)
  expect with_declines(herd).findings[0].is_in_dip(today)
}

// A spell of 10% to 30% more milk, over under half of the last 100 days and none of their first 10.
// It may still be going on.
fn some_spell(seed: Int) -> Change {
  var rng = random.stream(seed, 8)
  days = rng.between(5, 47)
  to = today - rng.below(2) * rng.below(90 - days)
  Change { pen: 0, from: to - days + 1, to, percent: rng.between(110, 130) }
}

// Expects each cow to lose what she does in `plain`, to within 2% of her curve on each day.
fn expect_same_losses(found: Analysis, plain: Analysis) {
  expect dips_in(found) == dips_in(plain)
  for cow, finding in found.findings {
    for at, day in finding.outcomes {
      was = plain.findings[cow].outcomes[at]
      expect day.pen_loss() == 0
      if finding.is_in_dip(day.date) {
        expect (day.own_loss() - was.own_loss()).abs() * 50 <= was.expected
      }
    }
  }
}

// She's ill just before the spell, or just after it, or not at all.
fn ill_beside(take herd: Herd, cow: Size, spell: Change, seed: Int) -> Herd {
  var rng = random.stream(seed, 9)
  from = [spell.from - 4, spell.to + 1, today + 1][rng.below(3)]
  scale_milk(edit herd, cow, from, from + 3, rng.between(50, 80))
  herd
}

test "a rise over under half of her days changes none of her losses" (
  has_declines: Bool,
  seed: u8,
) {
  set_time_limit(120s)
  spell = some_spell(seed)
  plain = ill_beside(recorded_from(steady_herd(0.01, seed), today - 99), 20, spell, seed)
  var risen = copy plain
  scale_milk(edit risen, 20, spell.from, spell.to, spell.percent)
  expect_same_losses(
    analyze(risen.lactations, none, has_declines),
    analyze(plain.lactations, none, has_declines),
  )
}

type FirstDays = Int where 3 <= it <= 20
type LowDays = Int where 10 <= it <= 60
type LowPercent = Int where 50 <= it <= 85

test "a cow who fell first keeps her dip, though her recovery covers under half of her days" (
  first: FirstDays,
  low: LowDays,
  percent: LowPercent,
) {
  var herd = lone_cow(99, noise: 0.01)
  from = today - 99 + first
  scale_milk(edit herd, 0, from, from + low - 1, percent)
  expect all_dips(herd) == [(0, from, from + low - 1)]
}

// The pen is a third of the herd, or all of it, and then its spell tilts the shape. Its cow 22 may
// be ill, cow 25 may not share the rise, and cows 1 and 4 calve during these days.
test "a rise over under half of a pen's days changes nobody's losses" (
  is_whole_herd: Bool,
  has_declines: Bool,
  seed: u8,
) {
  set_time_limit(120s)
  spell = Change { ..some_spell(seed), pen: 1 }
  var plain = ill_beside(recorded_from(steady_herd(0.01, seed), today - 99), 22, spell, seed)
  if is_whole_herd {
    for cow in 0..30 { move_cow(edit plain, cow, 0, today, 1) }
  }

  var risen = with_change(plain, spell)
  if seed % 2 == 0 { risen.lactations[25] = plain.lactations[25] }
  expect_same_losses(
    analyze(risen.lactations, none, has_declines),
    analyze(plain.lactations, none, has_declines),
  )
}

test "a pen that fell first keeps its drop, though its recovery covers under half of its days" (
  first: DaysBefore,
  low: LowDays,
  percent: LowPercent,
) {
  set_time_limit(120s)
  drop = Change { pen: 1, from: today - 99 + first, to: today - 100 + first + low, percent }
  found = analyze(with_change(recorded_from(steady_herd(0.01), today - 99), drop).lactations)
  for day in found.findings[22].outcomes {
    expect (day.pen_loss() > 0) == (drop.from <= day.date <= drop.to)
  }
}

// A year of 200 cows in two pens, who calved in the `calving_days` before it. Each falls ill about
// every 100 days, by 20% to 55%, and mends over 3 to 14 days. No pen drops.
fn sickly_herd(noise: F64, calving_days: Size, seed: Int) -> Herd {
  var herd = lone_cow(0), rng = random.stream(seed, 10)
  herd.lactations = List.filled_by(200, cow => {
    lone_cow(364 + rng.between(0, calving_days), noise, 200 * seed + cow).lactations[0]
  })

  for cow in 0..200 {
    move_cow(edit herd, cow, 0, today, cow % 2)
    for from in today - 364..=today {
      if not rng.chance(0.01) { continue }
      (lost, days) = (rng.between(20, 55), rng.between(3, 14))
      for day in 0..days {
        scale_milk(edit herd, cow, from + day, from + day, 100 - lost * (days - day) / days)
      }
    }
  }

  recorded_from(herd, today - 364)
}

// A chance day costs a pen about 150 kg, so this allows for some twenty of its 730.
fn expect_only_chance_drops(found: Analysis) {
  expect found.findings.sum(finding => finding.outcomes.sum(day => day.pen_loss())) <= 300_000
}

test "a year of illness and very uneven days makes no pen drop" {
  set_time_limit(120s)
  expect_only_chance_drops(
    analyze(sickly_herd(0.15, calving_days: 200, seed: each(1, 2, 3, 4)).lactations)
  )
}

test "however uneven their days, ill cows make no pen drop, and are still found" {
  set_time_limit(120s)
  noise = each(0.1, 0.13, 0.16)
  var herd = sickly_herd(noise, calving_days: each(0, 200), seed: 5)
  for cow in 0..200 by 10 { scale_milk(edit herd, cow, today - 3, today, 55) }
  found = analyze(herd.lactations, none, has_declines: each(false, true))
  expect_only_chance_drops(found)
  expect dips_in(found).count(dip => dip.0 % 10 == 0 and dip.2 == today) >= 19
}

// Her curve takes in the slide, so the recovery is a sudden rise above it.
test "the whole herd's recovery from a slow slide is no spell that hides a dip" (
  percent: SlidePercent,
  has_declines: Bool,
  seed: u8,
) {
  set_time_limit(120s)
  var herd = recorded_from(large_herd(noise: 0.01, seed: seed), today - 99)
  for day in 0..80 {
    scale_pen(edit herd, 0, today - 85 + day, today - 85 + day, 100 - percent * day / 80)
  }

  scale_milk(edit herd, 89, today - 4, today, 65)
  expect dips_in(analyze(herd.lactations, none, has_declines)).has((89, today - 4, today))
}
