// Gathers the rows of both files into a herd of lactations.
import time { DayNumber }
import ./days { Milking, PenId, Record, is_by_date, is_complete }
import ./lactations { Calving, Calvings, Lactation, has_calved, holders, is_latest }
import ./routines { Routine, Setting }
import ./rows { BadLine, CalvingRow, MilkingRow }

part proofs/herd

// Records that come before any calving of their cow. `cow` and `line` are those of the first.
pub data Unmatched { count: Size, cow: Text, line: Size }

pub data Herd {
  today: DayNumber,  // the last day that the report covers
  pens: List<Text>,  // by PenId
  lactations: List<Lactation>,
  unmatched: Unmatched? = none,
}

// How many times a day the cows are milked. Until a setting begins, it's the highest milking in the
// records. It's never guessed for a pen or a day, since an absent row would then pass for no milk.
pub data Schedule { herd: List<Setting> = [], by_pen: Map<Text, List<Setting>> = Map() }

// Every record was too late, or was left out.
pub data NoRecords { unmatched: Unmatched? }

type CowRows { calvings: List<Calving> = [], records: List<Record> = [] }

pub type Builder {
  as_of: DayNumber?,
  cows: Map<Text, CowRows> = Map(),
  pen_ids: Map<Text, PenId> = Map(),
  last_date: DayNumber? = none,
  highest_milking: Milking = 1,
  unmatched: Unmatched? = none,
}
  // A pen's id is its position.
  claim every at, entry in @pen_ids.entry_list() { entry.value == at }
  // Every record that's kept has a calving.
  claim every _, cow in @cows {
    every record in cow.records { has_calved(cow.calvings, record.date) }
  }
  // No record is after the report's day, or has a milking above the highest.
  claim if @as_of is some(as_of) and @last_date is some(last) { last <= as_of }
  claim every _, cow in @cows {
    every record in cow.records {
      record.milking <= @highest_milking and @last_date is some(last) and record.date <= last
    }
  }

spec fn Builder.rows_of(self, cow: Str) -> CowRows { @cows.get(cow) else CowRows {} }

// Rows after `as_of` are ignored, so that the report is the one that day would have given.
pub fn Builder.new(as_of: DayNumber?) -> Builder { Builder { as_of } }

// A calving may be listed twice, as it is for twins.
pub fn Builder.add_calving(edit self, row: CalvingRow) {
  claim if succeeds {
    every calving: Calving {
      @rows_of(row.cow).calvings.has(calving)
        == (calving == row.calving or (old self).rows_of(row.cow).calvings.has(calving))
    }
  }

  claim @unmatched == old @unmatched
  claim @rows_of(row.cow).records == (old self).rows_of(row.cow).records
  claim every other: Text {
    other == row.cow or @rows_of(other) == (old self).rows_of(other)
  }

  edit calvings = @cows.get_or_insert(row.cow, CowRows {}).calvings
  if calvings.any(other => other.date == row.calving.date and other != row.calving) {
    fail BadLine { line: row.line, problem: "this calving is also listed with another lactation" }
  }

  calvings.push_unique(row.calving)
}

spec fn count_of(unmatched: Unmatched?) -> Int {
  if unmatched is some(found) { found.count } else { 0 }
}

fn Builder.has_calving(self, row: MilkingRow) -> Bool {
  @cows.get(row.cow) is some(cow) and cow.calvings.any(calving => calving.date <= row.date)
}

// Her calvings have to be added first.
pub fn Builder.add_milking(edit self, row: MilkingRow) {
  // The row is added to her records as it stands, unless it's too late or has no calving.
  claim if old @as_of is some(as_of) and row.date > as_of {
    identical(self, old self)
  } else if not has_calved((old self).rows_of(row.cow).calvings, row.date) {
    @unmatched is not none and count_of(@unmatched) == count_of(old @unmatched) + 1
  } else {
    @pen_ids.get(row.pen) is some(pen)
      and @rows_of(row.cow).records
        == (old self).rows_of(row.cow).records
          + [Record { date: row.date, milking: row.milking, pen, milk: row.milk, line: row.line }]
      and @highest_milking == max(old @highest_milking, row.milking)
      and @unmatched == old @unmatched
  }

  // A row with no calving leaves no trace in anything that the report is made from.
  claim if not has_calved((old self).rows_of(row.cow).calvings, row.date) {
    identical(@cows, old @cows)
      and identical(@pen_ids, old @pen_ids)
      and @last_date == old @last_date
      and @highest_milking == old @highest_milking
  }

  claim @rows_of(row.cow).calvings == (old self).rows_of(row.cow).calvings
  claim every other: Text {
    other == row.cow or @rows_of(other) == (old self).rows_of(other)
  }

  claim every name, pen in old @pen_ids { @pen_ids.get(name) == pen }

  if @as_of is some(as_of) and row.date > as_of { return }
  if not @has_calving(row) {
    first = @unmatched else Unmatched { count: 0, cow: row.cow, line: row.line }
    @unmatched = Unmatched { ..first, count: first.count + 1 }
    return
  }

  next_pen = @pen_ids.size
  pen = @pen_ids.get_or_insert(row.pen, next_pen)
  record = Record { date: row.date, milking: row.milking, pen, milk: row.milk, line: row.line }
  @cows.get_or_insert(row.cow, CowRows {}).records.push(record)
  @last_date = max(@last_date else row.date, row.date)
  @highest_milking = max(@highest_milking, row.milking)
}

// Whether a lactation's days are her recorded dates from this calving until her next, each with a
// total just if all that was due was read.
spec fn is_made_from(lactation: Lactation, cow: CowRows, routines: [Routine]) -> Bool {
  cow.calvings.has(lactation.calving)
    and is_by_date(lactation.days)
    and every day in lactation.days {
      is_latest(cow.calvings, lactation.calving, day.date)
        and cow.records.any(record => record.date == day.date)
        and (day.milk is not none) == is_complete(cow.records, day.date, routines)
    }
}

// Whether each record is in just one of her lactations.
spec fn is_placed(herd: [Lactation], name: Str, cow: CowRows) -> Bool {
  every record in cow.records { holders(herd, name, record.date) == 1 }
}

// Returns one cow's lactations.
fn lactations_of(
  name: Str,
  take cow: CowRows,
  today: DayNumber,
  routines: [Routine],
) -> List<Lactation> {
  proved require every record in cow.records {
    record.date <= today and has_calved(cow.calvings, record.date)
  }

  claim if succeeds {
    every lactation in result {
      lactation.cow == name and is_made_from(lactation, old cow, routines)
    }
  }

  claim if succeeds {
    every lactation in result {
      lactation.is_current == is_latest((old cow).calvings, lactation.calving, today)
    }
  }

  claim if succeeds { is_placed(result, name, old cow) }

  // allow(slow-guard): a cow has only a few calvings
  calvings: Calvings = cow.calvings.filter(each => each.date <= today).sorted_by(each => each.date)
  prove every calving in calvings { cow.calvings.has(calving) }

  prove every at, calving in calvings {
    (at + 1 == calvings.size) == is_latest(cow.calvings, calving, today)
  } by {
    prove at + 1 == calvings.size
      or (cow.calvings.has(calvings[at + 1]) and calving.date < calvings[at + 1].date <= today)
  }

  her_days = days.from_records(take cow.records, routines) catch conflict {
    fail BadLine {
      line: conflict.second_line,
      problem: "line {conflict.first_line} has a different record of the same milking",
    }
  }

  lactations.split(name, calvings, her_days)
}

// Each pen has its own settings, and the herd's.
spec fn Builder.routines(self, schedule: Schedule) -> [Routine] {
  @pen_ids.entry_list().map(pen => Routine {
    own: schedule.by_pen.get(pen.key) else [],
    herd: schedule.herd,
    highest: @highest_milking,
  })
}

pub fn Builder.finish(take self, schedule: Schedule) -> Herd {
  spec given = old self
  spec due = given.routines(schedule)
  claim if succeeds {
    every lactation in result.lactations {
      is_made_from(lactation, given.rows_of(lactation.cow), due)
        and lactation.is_current
          == is_latest(given.rows_of(lactation.cow).calvings, lactation.calving, result.today)
    }
  }

  // Every record belongs to exactly one calving, and those that had none are still counted.
  claim if succeeds {
    every name, cow in given.cows { is_placed(result.lactations, name, cow) }
  }

  claim if succeeds { result.unmatched == given.unmatched }

  last_date = @last_date else fail NoRecords { unmatched: copy @unmatched }
  var herd = Herd {
    today: @as_of else last_date,
    pens: @pen_ids.keys(),
    lactations: [],
    unmatched: copy @unmatched,
  }

  routines = herd.pens.map(pen => Routine {
    own: schedule.by_pen.get(pen) else [],
    herd: schedule.herd,
    highest: @highest_milking,
  })

  prove routines == due

  names = @cows.keys().sorted()
  prove names.all_distinct(name => name)
  prove every name, _ in @cows { names.has(name) }
  for at, name in names {
    invariant every later in at..names.size {
      @cows.get(names[later]) == given.cows.get(names[later])
    }

    invariant every lactation in herd.lactations {
      names[..at].has(lactation.cow)
        and is_made_from(lactation, given.rows_of(lactation.cow), due)
        and lactation.is_current
          == is_latest(given.rows_of(lactation.cow).calvings, lactation.calving, herd.today)
    }

    invariant every done in names[..at] { is_placed(herd.lactations, done, given.rows_of(done)) }

    cow = @cows.swap_remove(name) else panic("the name is one of the keys")
    hers = lactations_of(name, cow, herd.today, routines)
    proof adding_a_cow(herd.lactations, hers, name)
    prove every done in names[..at] { done != name }
    herd.lactations.append(hers)
  }

  herd
}
