// Low days that are only chance neither lift the curves nor make a pen drop.
import random
import /src/analysis { analyze }
import /src/findings { Analysis }
import /src/herd { Herd }
import /src/herds { large_herd, lone_cow, move_cow, recorded_from, scale_milk, today }
import ./helpers { dips_in, some_drop, with_change }

// Each cow has had one short, deep illness.
fn once_ill(take herd: Herd, seed: Int) -> Herd {
  var rng = random.stream(seed, 4)
  for cow in 0..herd.lactations.size {
    from = rng.between(herd.lactations[cow].calving.date + 10, today - 10)
    scale_milk(edit herd, cow, from, from + rng.between(4, 10), rng.between(40, 65))
  }

  herd
}

// Expects the median cow's curve to be within 3% of what she gives when she's well.
fn expect_true_curves(herd: Herd) {
  truth = large_herd(noise: 0.0, seed: 0).lactations
  found = analyze(herd.lactations).fit.curves
  for day in [20, 60] {
    ratios = List.filled_by(truth.size, cow => {
      expected = found[cow]?.milk(day) else panic("she has a curve")
      F64(expected) / F64(truth[cow].days[day].milk else panic("none was missed"))
    })

    expect (ratios.sorted()[ratios.size / 2] - 1.0).abs() < 0.03
  }
}

test "a pen's curves stay true though all of its cows have had a sharp fall" {
  expect_true_curves(once_ill(large_herd(noise: 0.1, seed: 1), seed: 1))
}

type NoisePercent = Int where 0 <= it <= 15

// Days that vary by more can still lift the curves. README.md gives that limit.
test "the curves are what the cows give when well, through illness, a drop and uneven days" (
  noise: NoisePercent,
  has_drop: Bool,
  seed: u8,
) {
  set_time_limit(120s)
  herd = once_ill(large_herd(noise: F64(noise) / 100.0, seed: seed), seed)
  expect_true_curves(if has_drop { with_change(herd, some_drop(herd, "A", seed)) } else { herd })
}

// A year of 200 cows in two pens, who calved in the `calving_days` before it. Each falls ill about
// every 100 days, by 20% to 55%, and mends over 3 to 14 days. No pen drops.
fn sickly_herd(noise: F64, calving_days: Size, seed: Int) -> Herd {
  var herd = lone_cow(0), rng = random.stream(seed, 10)
  herd.lactations = List.filled_by(200, cow => {
    lone_cow(364 + rng.between(0, calving_days), noise, 200 * seed + cow).lactations[0]
  })

  for cow in 0..200 {
    move_cow(edit herd, cow, 0, today, cow % 2)
    for from in today - 364..=today {
      if not rng.chance(0.01) { continue }
      (lost, days) = (rng.between(20, 55), rng.between(3, 14))
      for day in 0..days {
        scale_milk(edit herd, cow, from + day, from + day, 100 - lost * (days - day) / days)
      }
    }
  }

  recorded_from(herd, today - 364)
}

// A chance day costs a pen about 150 kg, so this allows for some twenty of its 730.
fn expect_only_chance_drops(found: Analysis) {
  expect found.findings.sum(finding => finding.outcomes.sum(day => day.pen_loss())) <= 300_000
}

test "a year of illness and very uneven days makes no pen drop" {
  set_time_limit(120s)
  expect_only_chance_drops(
    analyze(sickly_herd(0.15, calving_days: 200, seed: each(1, 2, 3, 4)).lactations)
  )
}

test "however uneven their days, ill cows make no pen drop, and are still found" {
  set_time_limit(120s)
  noise = each(0.1, 0.13, 0.16)
  var herd = sickly_herd(noise, calving_days: each(0, 200), seed: 5)
  for cow in 0..200 by 10 { scale_milk(edit herd, cow, today - 3, today, 55) }
  found = analyze(herd.lactations, none, has_declines: each(false, true))
  expect_only_chance_drops(found)
  expect dips_in(found).count(dip => dip.0 % 10 == 0 and dip.2 == today) >= 19
}
