// Herds for the tests to analyze.
import random
import time { DayNumber }
import ./days { Day }
import ./herd { Builder, Herd, Schedule }
import ./lactations { Calving, Lactation }
import ./rows { Table }
import ./sample { Dairy }

pub const today: DayNumber = 1000

// Three pens of ten healthy cows, whose calvings are five days apart. Cow n is in pen n % 3, and is
// 60 + 5n days in milk. `noise` is how much a day's milk varies.
pub fn steady_herd(noise: F64 = 0.0, seed: Int = 1) -> Herd {
  var rng = random.new(seed)
  lactations = List.filled_by(30, cow => {
    calved = today - 60 - 5 * cow
    size = 1500.0 + 100.0 * F64(cow % 7)
    days = List.filled_by(today - calved + 1, day => {
      t = F64(day + 1)
      milk = size * t.pow(0.22) * (-0.004 * t + noise * rng.normal()).exp()
      Day { date: calved + day, pen: cow % 3, milk: milk.round().to_int() else panic("finite") }
    })

    Lactation {
      cow: "c{cow.zero_pad(2)}",
      calving: Calving { date: calved, number: 2 },
      is_current: true,
      days,
    }
  })

  Herd { today, pens: ["A", "B", "C"], lactations }
}

// Leaves a cow `percent` of her milk on the days `from..=to`. With 0, the readings are missed.
pub fn cut_milk(edit herd: Herd, cow: Size, from: Int, to: Int, percent: Int) {
  for edit day in herd.lactations[cow].days {
    if from <= day.date <= to and day.milk is some(milk) {
      day.milk = if percent == 0 { none } else { milk * percent / 100 }
    }
  }
}

pub fn cut_pen(edit herd: Herd, pen: Size, from: Int, to: Int, percent: Int) {
  for cow in pen..herd.lactations.size by 3 { cut_milk(edit herd, cow, from, to, percent) }
}

pub fn read_dairy(dairy: Dairy) -> Herd {
  var builder = Builder.new(none), calvings = Table.new(), milkings = Table.new()
  dairy.write_calvings(line => {
    if calvings.add_line(line) { builder.add_calving(calvings.calving_row()) }
  })

  dairy.write_milkings(line => {
    if milkings.add_line(line) { builder.add_milking(milkings.milking_row()) }
  })

  builder.finish(Schedule {})
}
