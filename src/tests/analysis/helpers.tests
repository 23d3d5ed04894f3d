// What the tests of several rules share. The herds themselves are in src/herds.tests.
import random
import /src/analysis { analyze }
import /src/days { PenId }
import /src/findings { Analysis }
import /src/herd { Herd }
import /src/herds { decline, lone_cow, move_cow, scale_pen, steady_herd, today }
import /src/start { Start }
import /src/study { Plan, Study }
import /src/trials

// Returns the cow, the first date and the last date of every dip.
pub fn all_dips(herd: Herd, hospitals: Set<PenId>? = none) -> List<(Int, Int, Int)> {
  dips_in(analyze(herd.lactations, hospitals))
}

pub fn dips_in(analysis: Analysis) -> List<(Int, Int, Int)> {
  var found = List<(Int, Int, Int)>()
  for cow, finding in analysis.findings {
    for dip in finding.dips {
      found.push((cow, finding.outcomes[dip.from].date, finding.outcomes[dip.to - 1].date))
    }
  }

  found
}

pub fn after_trials(study: Study) -> Plan { trials.run(study, Start.find(study)) }

pub fn expect_same_curves(changed: Herd, original: Herd = steady_herd()) {
  before = analyze(original.lactations).fit.curves
  for cow, curve in analyze(changed.lactations).fit.curves {
    for day in [5, 50, 200] {
      expect (
        (curve?.milk(day) else 0) - (before[cow]?.milk(day) else panic("she has a curve"))
      ).abs() <= 2
    }
  }
}

pub type FallenPercent = Int where 5 <= it <= 60
pub type DaysBack = Int where 0 <= it <= 20

// A pen gave `percent` of its milk on the days `from..=to`, which is a drop or a rise.
pub data Change { pen: Size, from: Int, to: Int, percent: Int }

// It's 10% to 30% for 2 to 10 days, and half of the time it's still going on.
pub fn some_drop(herd: Herd, pen_name: Str, seed: Int) -> Change {
  pen = herd.pens.find(pen_name) else panic("it's one of the pens")
  var rng = random.stream(seed, 2)
  to = herd.today - rng.below(2) * rng.below(20)
  Change { pen, from: to - rng.between(1, 9), to, percent: rng.between(70, 90) }
}

pub fn with_change(take herd: Herd, change: Change) -> Herd {
  scale_pen(edit herd, change.pen, change.from, change.to, change.percent)
  herd
}

pub fn miss_readings(edit herd: Herd, seed: Int) {
  var rng = random.stream(seed, 3)
  for edit lactation in herd.lactations {
    for edit day in lactation.days {
      if rng.chance(0.1) { day.milk = none }
    }
  }
}

// The cows in pen 1 are every third one, the ten who calved first, or all of them.
pub type Layout = mixed | oldest | whole_herd

// A healthy herd that misses a tenth of its days.
pub fn patchy_herd(layout: Layout, seed: Int) -> Herd {
  var herd = steady_herd(noise: 0.02, seed: seed)
  miss_readings(edit herd, seed)
  for cow in 0..30 {
    is_in_pen = match layout {
      :mixed => cow % 3 == 1
      :oldest => cow >= 20
      :whole_herd => true
    }

    move_cow(edit herd, cow, 0, today, Int(is_in_pen))
  }

  herd
}

// It's 10% to 70% deep, and starts once every layout's pen has enough cows to have a level.
pub fn long_drop(max_days: Int, seed: Int) -> Change {
  var rng = random.stream(seed, 2)
  days = rng.between(14, max_days)
  to = max(today - rng.below(2) * rng.below(60), 890 + days)
  Change { pen: 1, from: to - days + 1, to, percent: rng.between(30, 90) }
}

pub fn cows_read(herd: Herd, pen: Size, date: Int) -> Int {
  herd.lactations.count(
    lactation => lactation.days.any(
      day => day.date == date and day.pen == pen and day.milk is not none
    )
  )
}

// Returns the dips that aren't wholly on days when too few cows were read to give the pen a level.
pub fn dips_despite_level(
  herd: Herd,
  drop: Change,
  has_declines: Bool = false,
) -> List<(Int, Int, Int)> {
  dips_in(analyze(with_change(herd, drop).lactations, none, has_declines))
    .filter(((_, from, to)) => {
      from < drop.from
        or to > drop.to
        or any date in from..=to { cows_read(herd, drop.pen, date) >= 4 }
    })
}

// Moves a cow's lactation so that it begins on this date.
pub fn calve_on(edit herd: Herd, cow: Size, date: Int) {
  edit lactation = herd.lactations[cow]
  shift = date - lactation.calving.date
  lactation.calving.date = date
  for edit day in lactation.days { day.date += shift }
  lactation.days.retain(day => day.date <= today)
}

pub type DaysBefore = Int where 5 <= it <= 15

pub fn with_declines(herd: Herd) -> Analysis { analyze(herd.lactations, has_declines: true) }

pub fn tenths_in(analysis: Analysis) -> List<Int?> {
  analysis.fit.curves.map(curve => Int(try curve?.own_decline?.tenths()))
}

pub fn declining_cow(days_in_milk: Size, tenths: Int, noise: F64 = 0.0, seed: Int = 1) -> Herd {
  var herd = lone_cow(days_in_milk, noise, seed)
  decline(edit herd, 0, F64(tenths) / 10.0)
  herd
}

pub type ShallowPercent = Int where 70 <= it <= 95
pub type SlidePercent = Int where 10 <= it <= 35
