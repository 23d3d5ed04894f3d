// Turns a cow's meter readings into her milk for each day.
import time { DayNumber }

// Milk is counted in hundredths of the unit that the records use, so that totals are exact.
pub const milk_per_unit = 100

// No cow gives 500 kg or lb, so a larger number is a meter's error code or a slip.
pub const max_reading_units = 500
pub const max_milkings = 24

// Neither of these can be zero. Milk that wasn't measured is `none`.
pub type Reading = Int where 1 <= it <= max_reading_units * milk_per_unit
pub type DayMilk = Int where 1 <= it <= max_milkings * max_reading_units * milk_per_unit

// A milking's place in its day, or how many milkings a day has.
pub type Milking = Int where 1 <= it <= max_milkings

// A position in the herd's list of pen names.
pub type PenId = Size

// One row of the milking records.
pub data Record { date: DayNumber, milking: Milking, pen: PenId, milk: Reading?, line: Size }

// One cow's day. `milk` is none if any of the day's readings was missed.
pub data Day { date: DayNumber, pen: PenId, milk: DayMilk? }

// Two lines that say different things about the same milking.
pub data Conflict { first_line: Size, second_line: Size }

// Adds up one day's records, which are in order of milking. Part of a day would look like a drop
// in milk, so there's no total unless all `due` milkings were read.
pub fn day_total(records: [Record], due: Milking) -> DayMilk? {
  claim (result is not none)
    == (records.size >= due
      and every at, record in records { record.milking == at + 1 and record.milk is not none })
  claim if result is some(total) { total == records.sum(record => record.milk else 0) }

  // A total never stands in for a milking that has no reading.
  claim if result is not none {
    every at in 0..due {
      records.any(record => record.milking == at + 1 and record.milk is not none)
    }
  }

  if records.size < due { return none }
  var total = 0
  for at, record in records {
    if record.milking != at + 1 { return none }
    total += try record.milk
  }

  total
}

// Sorts one cow's records, and drops the rows that repeat another, as overlapping exports do.
fn in_order(take records: List<Record>) -> List<Record> {
  records.sort_by(record => (record.date, record.milking))
  var distinct = List<Record>()
  for record in records {
    if distinct.last() is some(last)
        and (last.date, last.milking) == (record.date, record.milking) {
      if (last.pen, last.milk) == (record.pen, record.milk) { continue }
      fail Conflict { first_line: last.line, second_line: record.line }
    }

    distinct.push(record)
  }

  distinct
}

// Returns one cow's days in order. `due_by_pen` has each pen's number of milkings a day. On a day
// that she moves, she's held to the busier pen's number, and counted in the pen that she ends in.
pub fn from_records(take records: List<Record>, due_by_pen: [Milking]) -> List<Day> {
  ordered = in_order(records)
  var days = List<Day>()
  for milkings in ordered.chunks_by(record => record.date) {
    last = milkings[milkings.size - 1]
    var due: Milking = 1
    for record in milkings { due = max(due, due_by_pen[record.pen]) }
    days.push(Day { date: last.date, pen: last.pen, milk: day_total(milkings, due) })
  }

  days
}
