// Herds for the tests to analyze.
import random
import time { DayNumber }
import ./curves { Curve, Shape }
import ./days { Day }
import ./herd { Builder, Herd, Schedule }
import ./lactations { Calving, Lactation }
import ./rows { Table }
import ./sample { Dairy }

pub const today: DayNumber = 1000

// It expects 1,000 on every day.
pub const flat = Curve { shape: Shape { rise: 0.0, decline: 0.0 }, log_scale: F64(999.5).ln() }

// Three pens of ten healthy cows, whose calvings are five days apart. Cow n is in pen n % 3, and is
// 60 + 5n days in milk. `noise` is how much a day's milk varies.
pub fn steady_herd(noise: F64 = 0.0, seed: Int = 1) -> Herd {
  var rng = random.new(seed)
  lactations = List.filled_by(30, cow => {
    calved = today - 60 - 5 * cow
    size = 1500.0 + 100.0 * F64(cow % 7)
    days = List.filled_by(today - calved + 1, day => {
      t = F64(day + 1)
      milk = size * t.pow(0.22) * (-0.004 * t + noise * rng.normal()).exp()
      Day { date: calved + day, pen: cow % 3, milk: milk.round().to_int() else panic("finite") }
    })

    Lactation {
      cow: "c{cow.zero_pad(2)}",
      calving: Calving { date: calved, number: 2 },
      is_current: true,
      days,
    }
  })

  Herd { today, pens: ["A", "B", "C"], lactations }
}

fn scale(edit day: Day, percent: Int) { day.milk = (day.milk else return) * percent / 100 }

// Lowers or raises a cow's milk to `percent` of what it was, on the days `from..=to`.
pub fn scale_milk(edit herd: Herd, cow: Size, from: Int, to: Int, percent: Int) {
  for edit day in herd.lactations[cow].days {
    if from <= day.date <= to { scale(edit day, percent) }
  }
}

pub fn scale_pen(edit herd: Herd, pen: Size, from: Int, to: Int, percent: Int) {
  for edit lactation in herd.lactations {
    for edit day in lactation.days {
      if day.pen == pen and from <= day.date <= to { scale(edit day, percent) }
    }
  }
}

// Her readings were missed on the days `from..=to`.
pub fn miss_days(edit herd: Herd, cow: Size, from: Int, to: Int) {
  for edit day in herd.lactations[cow].days {
    if from <= day.date <= to { day.milk = none }
  }
}

pub fn miss_pen_days(edit herd: Herd, pen: Size, from: Int, to: Int) {
  for edit lactation in herd.lactations {
    for edit day in lactation.days {
      if day.pen == pen and from <= day.date <= to { day.milk = none }
    }
  }
}

pub fn move_cow(edit herd: Herd, cow: Size, from: Int, to: Int, pen: Size) {
  for edit day in herd.lactations[cow].days {
    if from <= day.date <= to { day.pen = pen }
  }
}

// Takes out her rows from before this date.
pub fn start_records(edit herd: Herd, cow: Size, first_date: Int) {
  herd.lactations[cow].days.retain(day => day.date >= first_date)
}

// Takes out her rows from after this date.
pub fn end_records(edit herd: Herd, cow: Size, last_date: Int) {
  herd.lactations[cow].days.retain(day => day.date <= last_date)
}

pub fn recorded_from(take herd: Herd, first_date: Int) -> Herd {
  for cow in 0..herd.lactations.size { start_records(edit herd, cow, first_date) }
  herd
}

// From the date `from` to `to`, every 30 days take `percent` of her milk. Later days stay so low.
pub fn decline(edit herd: Herd, cow: Size, percent: F64, from: Int = 0, to: Int = today) {
  edit lactation = herd.lactations[cow]
  first = max(from, lactation.calving.date)
  for edit day in lactation.days {
    milk = day.milk else continue
    kept = (1.0 - percent / 100.0).pow(F64(max(min(day.date, to) - first, 0)) / 30.0)
    day.milk = (F64(milk) * kept).round().to_int() else panic("finite")
  }
}

// One healthy cow on the textbook curve, which is the shape that a herd of one gets.
pub fn lone_cow(days_in_milk: Size, noise: F64 = 0.0, seed: Int = 1) -> Herd {
  var rng = random.new(seed)
  calving = Calving { date: today - days_in_milk, number: 2 }
  days = List.filled_by(days_in_milk + 1, day => {
    t = F64(day + 1)
    milk = 2200.0 * t.pow(0.2) * (-0.0035 * t + noise * rng.normal()).exp()
    Day { date: calving.date + day, pen: 0, milk: milk.round().to_int() else panic("finite") }
  })

  Herd { today, pens: ["A"], lactations: [Lactation { cow: "c", calving, is_current: true, days }] }
}

// A steady herd whose cows each decline at their own rate, so that they drift in and out of dips.
// `spread` is how far the rates vary, as a part of a day's milk. Half of the cows also have a spell
// of 7% to 40% down, which may or may not make a dip, and a few readings are missed.
pub fn uneven_herd(spread: F64, noise: F64, seed: Int) -> Herd {
  var herd = steady_herd(noise, seed), rng = random.stream(seed, 1)
  for cow in 0..herd.lactations.size {
    drift = spread * rng.normal()
    for at, edit day in herd.lactations[cow].days {
      milk = F64(day.milk else panic("none was missed")) * (drift * F64(at)).exp()
      day.milk = milk.round().to_int() else panic("finite")
      if rng.chance(0.02) { day.milk = none }
    }

    if rng.chance(0.5) {
      to = today - rng.below(2) * rng.below(30)
      scale_milk(edit herd, cow, to - rng.between(1, 12), to, rng.between(60, 93))
    }
  }

  herd
}

pub fn read_dairy(dairy: Dairy) -> Herd {
  var builder = Builder.new(none), calvings = Table.new(), milkings = Table.new()
  dairy.write_calvings(line => {
    if calvings.add_line(line) { builder.add_calving(calvings.calving_row()) }
  })

  dairy.write_milkings(line => {
    if milkings.add_line(line) { builder.add_milking(milkings.milking_row()) }
  })

  builder.finish(Schedule {})
}

// Ninety healthy cows in pen 0, three to a calving day.
pub fn large_herd(noise: F64, seed: Int) -> Herd {
  var herd = steady_herd()
  herd.lactations = [0, 1, 2].flat_map(third => steady_herd(noise, seed * 3 + third).lactations)
  for cow in 0..90 {
    herd.lactations[cow].cow = "c{cow.zero_pad(2)}"
    move_cow(edit herd, cow, 0, today, 0)
  }

  herd
}
