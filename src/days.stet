// Turns a cow's meter readings into her milk for each day.
import time { DayNumber }
import ./routines { Routine }

part proofs/days

// Milk is counted in hundredths of the unit that the records use, so that totals are exact.
pub const milk_per_unit = 100

// No cow gives 500 kg or lb, so a larger number is a meter's error code or a slip.
pub const max_reading_units = 500
pub const max_milkings = 24

// Neither of these can be zero. Milk that wasn't measured is `none`.
pub type Reading = Int where 1 <= it <= max_reading_units * milk_per_unit
pub type DayMilk = Int where 1 <= it <= max_milkings * max_reading_units * milk_per_unit

// A milking's place in its day, or how many milkings a day has.
pub type Milking = Int where 1 <= it <= max_milkings

// A position in the herd's list of pen names.
pub type PenId = Size

// One row of the milking records.
pub data Record { date: DayNumber, milking: Milking, pen: PenId, milk: Reading?, line: Size }

// One cow's day. `milk` is none if any of the day's readings was missed.
pub data Day { date: DayNumber, pen: PenId, milk: DayMilk? }

// Two lines that say different things about the same milking.
pub data Conflict { first_line: Size, second_line: Size }

// Adds up one day's records, which are in order of milking. Part of a day would look like a drop
// in milk, so there's no total unless all `due` milkings were read.
pub fn day_total(records: [Record], due: Milking) -> DayMilk? {
  claim (result is not none)
    == (records.size >= due
      and every at, record in records { record.milking == at + 1 and record.milk is not none })
  claim if result is some(total) { total == records.sum(record => record.milk else 0) }

  // A total never stands in for a milking that has no reading.
  claim if result is not none {
    every at in 0..due {
      records.any(record => record.milking == at + 1 and record.milk is not none)
    }
  }

  if records.size < due { return none }
  var total = 0
  for at, record in records {
    if record.milking != at + 1 { return none }
    total += try record.milk
  }

  total
}

spec fn is_same_milking(a: Record, b: Record) -> Bool {
  a.date == b.date and a.milking == b.milking
}

spec fn contradicts(a: Record, b: Record) -> Bool {
  is_same_milking(a, b) and (a.pen != b.pen or a.milk != b.milk)
}

spec fn has_repeat_of(records: [Record], record: Record) -> Bool {
  any other in records {
    is_same_milking(other, record) and not contradicts(other, record)
  }
}

spec fn comes_before(a: Record, b: Record) -> Bool {
  a.date < b.date or (a.date == b.date and a.milking < b.milking)
}

spec fn is_in_order(records: [Record]) -> Bool {
  every later in 0..records.size {
    every earlier in 0..later { comes_before(records[earlier], records[later]) }
  }
}

// Sorts one cow's records, and drops the rows that repeat another, as overlapping exports do.
fn in_order(take records: List<Record>) -> List<Record> {
  claim fails == any a in old records {
    any b in old records { contradicts(a, b) }
  }

  // Each milking is kept once, and none is made up.
  claim if succeeds { is_in_order(result) }
  claim if succeeds {
    every record in result { (old records).has(record) }
  }

  claim if succeeds {
    every record in old records { has_repeat_of(result, record) }
  }

  records.sort_by(record => (record.date, record.milking))
  var distinct = List<Record>()
  for at, record in records {
    invariant is_in_order(distinct)
    invariant every kept in distinct { records[..at].has(kept) }
    invariant every seen in records[..at] { has_repeat_of(distinct, seen) }

    if distinct.last() is some(last)
        and (last.date, last.milking) == (record.date, record.milking) {
      if (last.pen, last.milk) == (record.pen, record.milk) { continue }
      fail Conflict { first_line: last.line, second_line: record.line }
    }

    distinct.push(record)
  }

  distinct
}

spec fn is_read(records: [Record], date: Int, milking: Int) -> Bool {
  any record in records {
    record.date == date and record.milking == milking and record.milk is not none
  }
}

spec fn due_in_pen(record: Record, routines: [Routine]) -> Int {
  if routines.get(record.pen) is some(routine) { routine.due(record.date) } else { 1 }
}

// Whether every milking that was due on a date has a reading. Each of that day's rows makes due the
// milkings of its pen on that day, and those up to its own.
pub spec fn is_complete(records: [Record], date: Int, routines: [Routine]) -> Bool {
  every record in records {
    if record.date == date {
      every milking in 1..max(due_in_pen(record, routines), record.milking) + 1 {
        is_read(records, date, milking)
      }
    }
  }
}

spec fn on_date(records: [Record], date: Int) -> [Record] {
  records.filter(record => record.date == date)
}

// Whether each day is later than the one before.
pub spec fn is_by_date(days: [Day]) -> Bool {
  every later in 0..days.size {
    every earlier in 0..later { days[earlier].date < days[later].date }
  }
}

// On a day that she moves, she's held to the busier pen's number of milkings, and counted in the
// pen that she ends in.
fn day_of(milkings: [Record], routines: [Routine]) -> Day {
  claim milkings.size > 0 and result.date == milkings[milkings.size - 1].date
  claim if is_one_day(milkings) {
    (result.milk is not none) == is_complete(milkings, result.date, routines)
  }

  claim if result.milk is some(total) { total == milkings.sum(record => record.milk else 0) }

  last = milkings[milkings.size - 1]
  var due: Milking = 1
  for at, record in milkings {
    invariant every seen in milkings[..at] {
      seen.pen < routines.size and due_in_pen(seen, routines) <= due
    }

    invariant due == 1 or any seen in milkings[..at] { due_in_pen(seen, routines) == due }

    due = max(due, routines[record.pen].due(record.date))
  }

  proof complete_days_count_up(milkings, routines)
  Day { date: last.date, pen: last.pen, milk: day_total(milkings, due) }
}

// Returns one cow's days in order. `routines` has an item for each pen.
pub fn from_records(take records: List<Record>, routines: [Routine]) -> List<Day> {
  // Each date in her records makes one day, and no other date does.
  claim if succeeds { is_by_date(result) }
  claim if succeeds {
    every record in old records { result.any(day => day.date == record.date) }
  }

  claim if succeeds {
    every day in result { (old records).any(record => day.date == record.date) }
  }

  // A day has a total just if all that was due was read, and the total counts each milking once.
  claim if succeeds {
    every day in result {
      (day.milk is not none) == is_complete(old records, day.date, routines)
    }
  }

  claim if in_order(old records) returns distinct {
    succeeds and every day in result {
      if day.milk is some(total) {
        total == on_date(distinct, day.date).sum(record => record.milk else 0)
      }
    }
  }

  spec given = records
  ordered = in_order(records)
  proof runs_are_days(ordered)
  days = ordered.chunks_by(record => record.date).map(milkings => day_of(milkings, routines))
  prove every day in days {
    (day.milk is not none) == is_complete(given, day.date, routines)
  } by {
    repeats_change_nothing(given, ordered, day.date, routines)
  }

  days
}
