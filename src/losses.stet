// Divides a day's lost milk between the cow and her pen.
import time { DayNumber }
import ./curves { Expected }
import ./days { DayMilk }

part proofs/losses

// How much of its expected milk a pen gave on a day, in ten-thousandths. A good day counts as full.
pub const full_level = 10_000
pub type Level = Int where 1 <= it <= full_level

// A cow is low when her own loss is this much of her curve.
pub const low_percent = 8

// A pen has dropped when its level is this or less.
pub const dropped_level = 9500

pub fn is_drop(level: Level) -> Bool { level <= dropped_level }

// A day's milk beside her curve. A day with a missed reading has no Outcome, and so no loss.
pub data Outcome { date: DayNumber, milk: DayMilk, expected: Expected, pen_level: Level }

// What she'd have lost by dropping just as her pen did.
pub fn Outcome.pen_share(self) -> Int { @expected * (full_level - @pen_level) / full_level }

pub fn Outcome.own_loss(self) -> Int {
  // It's how far she is under her curve, once that is scaled to her pen's level.
  claim result == max((@expected * @pen_level).ceil_div(10_000) - @milk, 0)

  // A cow who does as well as her pen has lost nothing of her own.
  claim if @milk * full_level >= @expected * @pen_level + full_level { result == 0 }

  max(@expected - @pen_share() - @milk, 0)
}

// Every fall in her pen's level is taken off her own loss, but only a drop is totaled as the pen's.
pub fn Outcome.pen_loss(self) -> Int {
  claim result >= 0 and result + @own_loss() <= max(@expected - @milk, 0)
  claim if @pen_level <= 9500 {
    result + @own_loss() == max(@expected - @milk, 0)
  } else {
    result == 0
  }

  if is_drop(@pen_level) { min(max(@expected - @milk, 0), @pen_share()) } else { 0 }
}

pub fn Outcome.is_low(self) -> Bool {
  claim if @pen_level == 10_000 { result == (@milk * 100 <= @expected * 92) }

  // She's low once she's 8% of her curve under her pen, to within the last hundredth of milk.
  claim if @milk * 10_000 <= @expected * (@pen_level - 800) { result }
  claim if result { (@milk - 1) * 10_000 < @expected * (@pen_level - 800) }

  @own_loss() * 100 >= @expected * low_percent
}

// Whether `after` is the same day with her pen's level no higher, and her milk down by no more than
// her pen's, either as a part of her curve or as a part of what each gave before.
pub spec fn is_shared_drop(before: Outcome, after: Outcome) -> Bool {
  after.date == before.date
    and after.expected == before.expected
    and after.pen_level <= before.pen_level
    and ((before.milk - after.milk) * full_level
        <= before.expected * (before.pen_level - after.pen_level)
      or after.milk * before.pen_level >= before.milk * after.pen_level)
}

pub proof fn a_shared_drop_is_not_hers(before: Outcome, after: Outcome) {
  require is_shared_drop(before, after)

  claim after.own_loss() <= before.own_loss()
  claim if after.is_low() { before.is_low() }

  if after.milk * before.pen_level >= before.milk * after.pen_level {
    scaling_keeps_bound(
      before.expected,
      before.milk,
      before.own_loss(),
      before.pen_level,
      after.milk,
      after.pen_level,
    )
  }
}

test "a loss is divided between the pen and the cow" {
  day = Outcome { date: 0, milk: 2800, expected: 4000, pen_level: 9000 }
  expect day.pen_loss() == 400 and day.own_loss() == 800 and day.is_low()
}

test "a cow who holds up better than her pen loses only what she's short" {
  day = Outcome { date: 0, milk: 3900, expected: 4000, pen_level: 7000 }
  expect day.pen_loss() == 100 and day.own_loss() == 0 and not day.is_low()
}

test "low starts at 8% under her curve" {
  expect Outcome { date: 0, milk: 3680, expected: 4000, pen_level: 10_000 }.is_low()
  expect not Outcome { date: 0, milk: 3681, expected: 4000, pen_level: 10_000 }.is_low()
}
