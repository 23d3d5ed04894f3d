// Once the hospitals are named, a moved cow is allowed for her new pen's slow slide.
import random
import /src/analysis { analyze }
import /src/days { PenId }
import /src/herd { Herd }
import /src/herds { large_herd, move_cow, recorded_from, scale_milk, scale_pen, steady_herd, today }
import /src/ranking { rank }
import ./helpers { SlidePercent, calve_on, dips_in }

// Pen 1 has every other cow, or the older half, or each cow from her day 150.
type Penning = by_turns | by_age | by_stage

type SlideDays = Int where 1 <= it <= 90

// Some cows are moved in at any time, and some of those go back. Cow 40 came 5 days ago, and has
// fallen by 30% more.
test "once the hospitals are named, no move makes a pen's slide her own, however slow" (
  penning: Penning,
  percent: SlidePercent,
  days: SlideDays,
  has_declines: Bool,
  seed: u8,
) {
  set_time_limit(120s)
  var herd = recorded_from(large_herd(noise: 0.01, seed: seed), today - 99)
  var rng = random.stream(seed, 11)
  for cow in 0..90 {
    late = herd.lactations[cow].calving.date + 150
    from = match penning {
      :by_turns => if cow % 2 == 1 { 0 } else { today + 1 }
      :by_age => if cow % 30 >= 15 { 0 } else { today + 1 }
      :by_stage => if cow % 30 >= 26 { 0 } else { late }
    }

    move_cow(edit herd, cow, from, today, 1)
    if cow % 8 == 4 {
      came = today - rng.below(60)
      move_cow(edit herd, cow, came, came + rng.between(1, 90), 1)
    }
  }

  move_cow(edit herd, 40, today - 4, today, 1)
  scale_milk(edit herd, 40, today - 4, today, 70)
  began = today - rng.between(days, 90)
  for date in began..=today {
    scale_pen(edit herd, 1, date, date, 100 - percent * min(date - began, days) / days)
  }

  found = analyze(herd.lactations, Set<PenId>(), has_declines)
  moved = dips_in(found).filter(dip => herd.lactations[dip.0].days[0].pen == 0)
  expect moved == [(40, today - 4, today)]
  expect not rank(herd, found, alert: 10).any(entry => entry.is_down_today)
}

test "a cow who falls as she's moved into a steady pen has her whole dip" (
  has_declines: Bool,
  seed: u8,
) {
  set_time_limit(120s)
  var herd = steady_herd(noise: 0.01, seed: seed), rng = random.stream(seed, 11)
  from = today - rng.between(4, 40)
  move_cow(edit herd, 21, from, today, 1)
  scale_milk(edit herd, 21, from, today, rng.between(50, 85))
  found = analyze(herd.lactations, Set<PenId>(), has_declines)
  expect dips_in(found) == [(21, from, today)]
  expect found.findings[21].outcomes.all(day => day.pen_loss() == 0)
}

// Each cow has her first 3 weeks in pen 0, and then goes to pen 1. Her milk rises to a hump that no
// shape has, so in pen 0 every cow gains on her curve, and they keep coming.
fn fresh_pen_herd(hump: F64, seed: Int) -> Herd {
  var herd = large_herd(noise: 0.02, seed: seed)
  for cow in 0..90 {
    if cow < 60 { calve_on(edit herd, cow, today - 6 - 2 * cow) }
    calved = herd.lactations[cow].calving.date
    move_cow(edit herd, cow, calved + 21, today, 1)
    for day in 0..70 {
      more = hump * ((-(F64(day - 35) / 20.0).powi(2)).exp() - (-F64(day) / 12.0).exp())
      scale_milk(
        edit herd,
        cow,
        calved + day,
        calved + day,
        100 + (100.0 * more).round().to_int_clamped(-99, 99),
      )
    }
  }

  herd.lactations.retain(lactation => lactation.days.last()?.date == today)
  recorded_from(herd, today - 119)
}

type FewSeeds = Int where 0 <= it <= 31

test "cows who pass through a fresh pen are allowed their next pen's slide, and nothing else" (
  has_declines: Bool,
  seed: FewSeeds,
) {
  set_time_limit(120s)
  var herd = fresh_pen_herd(hump: each(0.0, 0.06), seed: seed)
  found = analyze(herd.lactations, Set<PenId>(), has_declines)
  expect found.findings.all(finding => finding.outcomes.all(day => day.pen_level > 9000))

  for ago in 0..80 {
    scale_pen(edit herd, 1, today - ago, today - ago, 80 + ago / 4)
  }

  expect not dips_in(analyze(herd.lactations, Set<PenId>(), has_declines))
    .any(dip => dip.2 == today)
}
