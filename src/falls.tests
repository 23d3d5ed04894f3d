import random { Rng }
import ./curves { Shape }
import ./herds { flat }
import ./hospitals { Hospitals }
import ./lactations { Calving }

// Each stretch is a number of days, and her milk on them as a percentage, where 0 is a missed day.
fn cow(stretches: [(Int, Int)]) -> Lactation {
  var days = List<Day>()
  for (count, percent) in stretches {
    for _ in 0..count {
      days.push(Day {
        date: days.size,
        pen: 0,
        milk: if percent == 0 { none } else { percent * 10 },
      })
    }
  }

  Lactation { cow: "7", calving: Calving { date: 0, number: 1 }, is_current: true, days }
}

// `mates` were given the flat curve, so a percentage over 100 is a pen whose curves have sunk.
fn fall_in(mates: [Lactation], lactation: Lactation, peers: Curve = flat) -> Fall? {
  levels = Levels.find(mates, List<Curve?>.filled(mates.size, flat), Hospitals.guess(mates))
  find(lactation, peers, levels, may_recover: true)
}

fn has_fall(stretches: [(Int, Int)]) -> Bool { fall_in([], cow(stretches)) is not none }

fn unwell_days(stretches: [(Int, Int)]) -> Int? { fall_in([], cow(stretches))?.unwell.size }

fn has_fall_in_pen(pen: [(Int, Int)], stretches: [(Int, Int)]) -> Bool {
  fall_in(List.filled(4, cow(pen)), cow(stretches)) is not none
}

test "a sharp fall is three days a quarter under, after five outside dips" {
  expect has_fall([(5, 100), (3, 75)])
  expect not has_fall([(5, 100), (30, 76)])
  expect not has_fall([(4, 100), (30, 40)])
  expect not has_fall([(2, 60), (4, 100), (30, 40)])
  expect not has_fall([(5, 100), (2, 40), (1, 100), (2, 40)])
  expect not has_fall([])
}

test "missed days don't break a fall, unless they would end a dip" {
  expect has_fall([(5, 100), (1, 60), (6, 0), (2, 60)])
  expect not has_fall([(5, 100), (1, 60), (7, 0), (2, 60)])
  expect not has_fall([(5, 100), (2, 60), (30, 0)])
}

test "a cow who only fails to rise with her curve hasn't fallen" {
  rising = Curve { ..flat, shape: Shape { rise: 0.3, decline: 0.0 } }
  expect fall_in([], cow([(5, 100), (30, 0), (30, 80)]), rising) is none
  expect fall_in([], cow([(5, 100), (30, 0), (30, 75)]), rising) is not none
}

test "a spell of high readings isn't her usual level" {
  expect not has_fall([(15, 100), (each(3, 6, 14), 145), (60, each(100, 80))])
  expect unwell_days([(15, 100), (6, 145), (60, 70)]) == 60
}

test "a dip that deepens is measured from before it began" {
  expect unwell_days([(10, 100), (20, 85), (90, 74)]) == 110
}

test "after a fall, she's well just on the days that she's back" {
  expect unwell_days([(5, 100), (9, 60), (3, 100), (90, 60), (1, 100)]) == 99
  expect unwell_days([(5, 100), (3, 60), (9, 100), (1, 90), (9, 100)]) == 3
  expect unwell_days([(5, 100), (3, 60), (90, 91)]) == 93
}

test "a later dip is measured from the level that she came back to" {
  expect unwell_days([(5, 100), (3, 60), (20, 107), (200, 95)]) == 203
}

test "the best days of a long dip aren't well days" {
  var stretches: List<(Int, Int)> = [(5, 100), (3, 60)]
  for _ in 0..40 { stretches += [(2, 94), (3, 86)] }
  expect unwell_days(stretches) == 203
}

test "her pen's drop is allowed for, whether or not its curves have sunk to it" {
  pen = each([(10, 100), (90, 50)], [(10, 200), (90, 100)])
  expect not has_fall_in_pen(pen, [(10, 100), (90, 50)])
  expect has_fall_in_pen(pen, [(10, 100), (each(0, 40), 50), (50, 35)])
}

test "a pen's drop isn't her fall when the pen fills up around it" {
  her_days = [(10, 100), (90, 50)]
  expect not has_fall_in_pen([(8, 0), (2, 200), (90, 100)], her_days)
  expect not has_fall_in_pen([(8, 100), (2, 200), (90, 100)], her_days)
  expect not has_fall_in_pen([(10, 100), (9, 50), (81, 100)], her_days)
}

test "a pen that seems to recover without her makes no fall, even as her milk declines" {
  declining = Curve { ..flat, shape: Shape { rise: 0.0, decline: 0.004 } }
  var her = cow([(40, 100), (60, 50), (150, 50)])
  for edit day in her.days {
    day.milk = day.milk.map(milk => milk * declining.milk(day.date) / 1000)
  }

  mates = List.filled(4, cow([(40, 100), (60, 50), (150, 100)]))
  expect fall_in(mates, her, declining) is none
}

test "a cow who joins a pen that has long been down hasn't fallen" {
  var mover = cow([(20, 100), (80, 50)])
  for edit day in mover.days[..20] { day.pen = 1 }
  expect fall_in(List.filled(4, cow([(10, 200), (90, 100)])), mover) is none
  expect fall_in(List.filled(4, cow([(100, 100)])), mover) is not none
}

table Yield | percent: Int {
  normal    | 100
  poor      | 76
  fallen    | 75
  crash     | 40
}

// With more, her five well days might be under a quarter of all.
type Yields = List<Yield> where it.size <= 16

// Her curve is 100, so a low day is in a dip if the low days around it lost 50 together.
fn is_outside_dips(percents: [Int], day: Size) -> Bool {
  var lost = 0
  for other, percent in percents {
    if percents[min(day, other)..max(day, other) + 1].all(each => each < 100) {
      lost += 100 - percent
    }
  }

  lost < 50
}

test "she has a sharp fall just when the rule says so" (yields: Yields) {
  complete = List.filled(5, 100) + yields.map(each => each.percent)
  var is_fall = false
  for end in 8..=complete.size {
    var well = List<Int>()
    for day in 0..end - 3 {
      if is_outside_dips(complete[..end], day) { well.push(complete[day]) }
    }

    reference = min(well.sorted()[well.size / 2], well.last_items(5).sorted()[2])
    if complete[end - 3..end].all(percent => percent * 4 <= reference * 3) { is_fall = true }
  }

  expect has_fall(complete.map(percent => (1, percent))) == is_fall
}

// A complete day for the model. `pen` is her pen's milk, as a percentage of its curves, and `own`
// is hers as a percentage of what that leaves her.
data ModelDay { date: Int, pen: Int, own: Int, milk: Int }

// She starts with five normal days. The percentages are chosen so that rounding decides no case.
fn model_days(edit rng: Rng, shape: Shape, first_date: Int) -> List<ModelDay> {
  var days = List<ModelDay>(), date = first_date, pen = 100
  for at in 0..rng.between(5, 20) {
    if rng.chance(0.15) { pen = [130, 100, 85, 60][rng.below(4)] }
    own = if at < 5 { 100 } else { [100, 100, 77, 71, 71, 40][rng.below(6)] }
    t = F64(date + 1)
    milk = F64(pen * own) * t.pow(shape.rise) * (-shape.decline * t).exp()
    days.push(ModelDay { date, pen, own, milk: milk.round().to_int() else panic("finite") })
    date += if rng.chance(0.75) { 1 } else { [2, 3, 7, 8][rng.below(4)] }
  }

  days
}

fn middle(values: [Int]) -> Int { values.sorted()[values.size / 2] }

fn has_no_break(days: [ModelDay]) -> Bool {
  every at in 1..days.size { days[at].date - days[at - 1].date <= 7 }
}

// Returns the days before the last three that are in no dip, if her curve is at `curve` percent.
fn model_well(days: [ModelDay], curve: Int) -> List<ModelDay> {
  var well = List<ModelDay>()
  for at, day in days[..days.size - 3] {
    var lost = 0
    for other, each in days {
      between = days[min(at, other)..max(at, other) + 1]
      if has_no_break(between) and between.all(one => one.own * 100 <= curve * 92) {
        lost += curve - each.own
      }
    }

    if lost * 2 < curve { well.push(day) }
  }

  well
}

// Returns her well days if the last three days are a sharp fall from the curve nearest to `level`.
fn model_fall(days: [ModelDay], level: Int) -> List<ModelDay>? {
  well = model_well(days, middle(model_well(days, level).map(day => day.own)))
  if well.size < 5 or not has_no_break(days.last_items(3)) { return none }
  curve = middle(well.map(day => day.own))
  recent = well.last_items(5)
  (usual_milk, usual_pen) =
    (middle(recent.map(day => day.milk)), middle(recent.map(day => day.pen)))
  since = days[..days.size - 3].filter(day => day.date > recent[4].date).map(day => day.pen)
  for day in days.last_items(3) {
    // A rise in her pen isn't held against her, and she's allowed its deepest fall.
    if day.own * day.pen * 4 > curve * min(day.pen, usual_pen) * 3 { return none }
    pens = [usual_pen] + since + [day.pen]
    for later in 0..pens.size {
      if pens[..later + 1].any(pen => day.milk * pen * 4 > usual_milk * pens[later] * 3) {
        return none
      }
    }
  }

  well
}

// Returns the dates that her first fall makes unwell.
fn model_unwell(days: [ModelDay]) -> List<Int>? {
  for end in 8..=days.size {
    // Her earlier days can give two curves: one where she began, and one where most of them were.
    usual = middle(days[..end - 3].map(day => day.own))
    well = model_fall(days[..end], 100) else model_fall(days[..end], usual) else continue
    return days.filter(day => not well.has(day)).map(day => day.date)
  }

  none
}

// A missed day is either blank or absent.
fn model_cow(days: [ModelDay], has_blanks: Bool, milk: fn(ModelDay) -> Int) -> Lactation {
  var lactation = cow([])
  for date in days[0].date..=days[days.size - 1].date {
    if days.first_where(day => day.date == date) is some(day) {
      lactation.days.push(Day { date, pen: 0, milk: milk(day) })
    } else if has_blanks {
      lactation.days.push(Day { date, pen: 0, milk: none })
    }
  }

  lactation
}

test "a sharp fall is as the rule says on a real curve, in a pen, and with missed days" (
  seed: u32,
) {
  var rng = random.new(seed), falls = 0
  shape = Shape { rise: 0.25, decline: 0.006 }
  for _ in 0..200 {
    // Her curve is rising steeply, near its peak, or declining.
    days = model_days(edit rng, shape, first_date: [0, 30, 250][rng.below(3)])
    her = model_cow(days, has_blanks: rng.chance(0.5), day => day.milk)
    mates = List.filled(4, model_cow(days, has_blanks: true, day => day.pen * 10))
    levels = Levels.find(mates, List<Curve?>.filled(4, flat), Hospitals.guess(mates))
    found = find(her, Curve { shape, log_scale: 10.0 }, levels, may_recover: false)
    expect found.map(fall => fall.unwell.map(date => Int(date)).sorted()) == model_unwell(days)
    falls += Int(found is not none)
  }

  expect 20 <= falls <= 180
}

test "a pen has sunk if it stood 5% above her curve on her well days" {
  her = cow([(10, 100), (90, 30)])
  for (percent, baseline) in [(105, 1.0), (200, 2.0)] {
    mates = List.filled(4, cow([(10, percent), (90, 100)]))
    levels = Levels.find(mates, List<Curve?>.filled(4, flat), Hospitals.guess(mates))
    fall = find(her, flat, levels, may_recover: true) else panic("she fell")
    expect (fall.sunken_pens(her, flat, levels).get(0) else 1.0) == baseline
  }
}

test "between two dips, it takes three days on her curve to be well" {
  expect unwell_days([(5, 100), (3, 60), (2, 100), (9, 60)]) == 14
  expect unwell_days([(5, 100), (3, 60), (3, 100), (9, 60)]) == 12
}
