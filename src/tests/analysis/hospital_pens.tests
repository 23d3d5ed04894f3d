// Ill cows in a hospital don't excuse one another, but cows who are moved to another pen share its
// drop.
import random
import /src/analysis { analyze }
import /src/days { PenId }
import /src/herds { large_herd, move_cow, recorded_from, scale_milk, steady_herd, today }
import /src/ranking { rank }
import ./helpers { Change, DaysBefore, all_dips, dips_in, long_drop, with_change }

// They arrive two days apart. Every other one milks normally there for four days before she falls.
test "hospital cows aren't excused by those who were moved there before they fell" {
  var herd = steady_herd(), ill = List<(Int, Int, Int)>()
  for cow in 10..20 {
    moved = 930 + 2 * cow
    fell = moved + 4 * (cow % 2)
    move_cow(edit herd, cow, moved, today, 3)
    scale_milk(edit herd, cow, fell, today, 60)
    ill.push((cow, fell, today))
  }

  expect all_dips(herd) == ill
}

// Each of these cows is ill once. A quarter are moved some days before they fall, and half stay on
// for some days after they recover.
test "however cows come and go in a hospital pen, each one's illness is her own dip" (seed: u8) {
  set_time_limit(120s)
  var herd = large_herd(noise: 0.01, seed: seed), rng = random.stream(seed, 2)
  var ill = List<(Int, Int, Int)>()
  for cow in 0..90 by 2 {
    from = rng.between(max(herd.lactations[cow].calving.date + 20, 900), today - 3)
    to = min(from + rng.between(10, 30), today)
    early = if rng.chance(0.25) { rng.between(1, 6) } else { 0 }
    late = if rng.chance(0.5) { rng.between(1, 6) } else { 0 }
    move_cow(edit herd, cow, from - early, to + late, 1)
    scale_milk(edit herd, cow, from, to, rng.between(40, 70))
    ill.push((cow, from, to))
  }

  expect all_dips(herd) == ill
}

// No old pen goes there together, and it has been down for nearly all of its days.
test "a new pen whose cows milked normally there, and then fell together, has dropped" (seed: u8) {
  set_time_limit(120s)
  var herd = large_herd(noise: 0.01, seed: seed)
  drop = long_drop(42, seed)
  for cow in 20..30 { move_cow(edit herd, cow, drop.from - 3, today, 1) }
  for finding in analyze(with_change(herd, drop).lactations).findings[20..30] {
    for day in finding.outcomes {
      if drop.from <= day.date <= drop.to { expect day.pen_loss() > 0 and not day.is_low() }
    }
  }
}

// Pen 1 is down from its first day. Ten cows open it, and others come and go later.
test "once the hospitals are named, no move makes a pen's drop her own, however long it lasts" (
  days_before: DaysBefore,
  seed: u8,
) {
  set_time_limit(120s)
  var rng = random.stream(seed, 5)
  drop = Change {
    pen: 1,
    from: today - rng.between(3, 45),
    to: today,
    percent: rng.between(40, 90),
  }

  var herd = recorded_from(large_herd(noise: 0.01, seed: seed), drop.from - days_before)
  for cow in 0..10 { move_cow(edit herd, cow, drop.from, today, 1) }
  for cow in 10..rng.between(10, 80) {
    came = rng.between(drop.from, today)
    move_cow(edit herd, cow, came, came + rng.between(1, 60), 1)
  }

  dropped = with_change(herd, drop)
  found = analyze(dropped.lactations, Set<PenId>())
  expect dips_in(found).is_empty()
  expect not rank(dropped, found, alert: 10).any(entry => entry.is_down_today)
}
