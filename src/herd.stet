// Gathers the rows of both files into a herd of lactations.
import time { DayNumber }
import ./days { Milking, PenId, Record }
import ./lactations { Calving, Calvings, Lactation }
import ./rows { BadLine, CalvingRow, MilkingRow }

// Records that come before any calving of their cow. `cow` and `line` are those of the first.
pub data Unmatched { count: Size, cow: Text, line: Size }

pub data Herd {
  today: DayNumber,  // the last day that the report covers
  pens: List<Text>,  // by PenId
  lactations: List<Lactation>,
  unmatched: Unmatched? = none,
}

// How many times a day the cows are milked. If `usual` is none, it's the highest milking in the
// records. It's never guessed for a pen or a day, since an absent row would then pass for no milk.
pub data Schedule { usual: Milking? = none, by_pen: Map<Text, Milking> = Map() }

pub type NoRecords {}

type CowRows { calvings: List<Calving> = [], records: List<Record> = [] }

pub type Builder {
  as_of: DayNumber?,
  cows: Map<Text, CowRows> = Map(),
  pen_ids: Map<Text, PenId> = Map(),
  last_date: DayNumber? = none,
  highest_milking: Milking = 1,
}

// Rows after `as_of` are ignored, so that the report is the one that day would have given.
pub fn Builder.new(as_of: DayNumber?) -> Builder { Builder { as_of } }

// A calving may be listed twice, as it is for twins.
pub fn Builder.add_calving(edit self, row: CalvingRow) {
  edit calvings = @cows.get_or_insert(row.cow, CowRows {}).calvings
  if calvings.any(other => other.date == row.calving.date and other != row.calving) {
    fail BadLine { line: row.line, problem: "this calving is also listed with another lactation" }
  }

  calvings.push_unique(row.calving)
}

pub fn Builder.add_milking(edit self, row: MilkingRow) {
  if @as_of is some(as_of) and row.date > as_of { return }
  next_pen = @pen_ids.size
  pen = @pen_ids.get_or_insert(row.pen, next_pen)
  record = Record { date: row.date, milking: row.milking, pen, milk: row.milk, line: row.line }
  @cows.get_or_insert(row.cow, CowRows {}).records.push(record)
  @last_date = max(@last_date else row.date, row.date)
  @highest_milking = max(@highest_milking, row.milking)
}

fn count_unmatched(edit unmatched: Unmatched?, cow: Str, calvings: Calvings, records: [Record]) {
  for record in records {
    if calvings.first() is some(first) and first.date <= record.date { continue }
    edit found = unmatched else {
      unmatched = Unmatched { count: 1, cow, line: record.line }
      continue
    }

    found.count += 1
    if record.line < found.line { (found.cow, found.line) = (cow, record.line) }
  }
}

pub fn Builder.finish(take self, schedule: Schedule) -> Herd {
  last_date = @last_date else fail NoRecords {}
  var herd = Herd { today: @as_of else last_date, pens: @pen_ids.keys(), lactations: [] }
  usual = schedule.usual else @highest_milking
  due_by_pen = herd.pens.map(pen => schedule.by_pen.get(pen) else usual)

  for name in @cows.keys().sorted() {
    cow = @cows.swap_remove(name) else panic("the name is one of the keys")

    // allow(slow-guard): a cow has only a few calvings
    calvings: Calvings =
      cow.calvings.filter(each => each.date <= herd.today).sorted_by(each => each.date)
    count_unmatched(edit herd.unmatched, name, calvings, cow.records)
    her_days = days.from_records(take cow.records, due_by_pen) catch conflict {
      fail BadLine {
        line: conflict.second_line,
        problem: "line {conflict.first_line} has a different record of the same milking",
      }
    }

    herd.lactations.append(lactations.split(name, calvings, her_days))
  }

  herd
}
