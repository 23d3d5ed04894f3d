// A spell of high readings makes no loss of her normal days, and hides no dip.
import random
import /src/analysis { analyze }
import /src/findings { Analysis }
import /src/herd { Herd }
import /src/herds {
  large_herd, lone_cow, move_cow, recorded_from, scale_milk, scale_pen, start_records, steady_herd,
  today,
}
import ./helpers { Change, DaysBefore, SlidePercent, all_dips, dips_in, with_change }

// A spell of 10% to 30% more milk, over under half of the last 100 days and none of their first 10.
// It may still be going on.
fn some_spell(seed: Int) -> Change {
  var rng = random.stream(seed, 8)
  days = rng.between(5, 47)
  to = today - rng.below(2) * rng.below(90 - days)
  Change { pen: 0, from: to - days + 1, to, percent: rng.between(110, 130) }
}

// Expects each cow to lose what she does in `plain`, to within 2% of her curve on each day.
fn expect_same_losses(found: Analysis, plain: Analysis) {
  expect dips_in(found) == dips_in(plain)
  for cow, finding in found.findings {
    for at, day in finding.outcomes {
      was = plain.findings[cow].outcomes[at]
      expect day.pen_loss() == 0
      if finding.is_in_dip(day.date) {
        expect (day.own_loss() - was.own_loss()).abs() * 50 <= was.expected
      }
    }
  }
}

// She's ill just before the spell, or just after it, or not at all.
fn ill_beside(take herd: Herd, cow: Size, spell: Change, seed: Int) -> Herd {
  var rng = random.stream(seed, 9)
  from = [spell.from - 4, spell.to + 1, today + 1][rng.below(3)]
  scale_milk(edit herd, cow, from, from + 3, rng.between(50, 80))
  herd
}

test "a rise over under half of her days changes none of her losses" (
  has_declines: Bool,
  seed: u8,
) {
  set_time_limit(120s)
  spell = some_spell(seed)
  plain = ill_beside(recorded_from(steady_herd(0.01, seed), today - 99), 20, spell, seed)
  var risen = copy plain
  scale_milk(edit risen, 20, spell.from, spell.to, spell.percent)
  expect_same_losses(
    analyze(risen.lactations, none, has_declines),
    analyze(plain.lactations, none, has_declines),
  )
}

type FirstDays = Int where 3 <= it <= 20
type LowDays = Int where 10 <= it <= 60
type LowPercent = Int where 50 <= it <= 85

test "a cow who fell first keeps her dip, though her recovery covers under half of her days" (
  first: FirstDays,
  low: LowDays,
  percent: LowPercent,
) {
  var herd = lone_cow(99, noise: 0.01)
  from = today - 99 + first
  scale_milk(edit herd, 0, from, from + low - 1, percent)
  expect all_dips(herd) == [(0, from, from + low - 1)]
}

// The pen is a third of the herd, or all of it, and then its spell tilts the shape. Its cow 22 may
// be ill, cow 25 may not share the rise, and cows 1 and 4 calve during these days.
test "a rise over under half of a pen's days changes nobody's losses" (
  is_whole_herd: Bool,
  has_declines: Bool,
  seed: u8,
) {
  set_time_limit(120s)
  spell = Change { ..some_spell(seed), pen: 1 }
  var plain = ill_beside(recorded_from(steady_herd(0.01, seed), today - 99), 22, spell, seed)
  if is_whole_herd {
    for cow in 0..30 { move_cow(edit plain, cow, 0, today, 1) }
  }

  var risen = with_change(plain, spell)
  if seed % 2 == 0 { risen.lactations[25] = plain.lactations[25] }
  expect_same_losses(
    analyze(risen.lactations, none, has_declines),
    analyze(plain.lactations, none, has_declines),
  )
}

test "a pen that fell first keeps its drop, though its recovery covers under half of its days" (
  first: DaysBefore,
  low: LowDays,
  percent: LowPercent,
) {
  set_time_limit(120s)
  drop = Change { pen: 1, from: today - 99 + first, to: today - 100 + first + low, percent }
  found = analyze(with_change(recorded_from(steady_herd(0.01), today - 99), drop).lactations)
  for day in found.findings[22].outcomes {
    expect (day.pen_loss() > 0) == (drop.from <= day.date <= drop.to)
  }
}

// The new cows' curves start out sunk to the drop, so the pen's share jumps when they come.
test "cows whose records start 5 days before a deep drop give their pen no spell" {
  var herd = large_herd(noise: 0.01, seed: 184)
  for cow in 0..85 { start_records(edit herd, cow, today - 30) }
  scale_milk(edit herd, 89, today - 6, today - 1, 50)
  scale_pen(edit herd, 0, today - 25, today - 1, 45)
  expect all_dips(herd) == [(89, today - 6, today - 1)]
}

// Her curve takes in the slide, so the recovery is a sudden rise above it.
test "the whole herd's recovery from a slow slide is no spell that hides a dip" (
  percent: SlidePercent,
  has_declines: Bool,
  seed: u8,
) {
  set_time_limit(120s)
  var herd = recorded_from(large_herd(noise: 0.01, seed: seed), today - 99)
  for day in 0..80 {
    scale_pen(edit herd, 0, today - 85 + day, today - 85 + day, 100 - percent * day / 80)
  }

  scale_milk(edit herd, 89, today - 4, today, 65)
  expect dips_in(analyze(herd.lactations, none, has_declines)).has((89, today - 4, today))
}
