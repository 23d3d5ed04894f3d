// Why sorting a cow's records and cutting them into days gives each day all of its milkings.
part of days

spec fn is_one_day(records: [Record]) -> Bool {
  is_in_order(records) and every record in records { record.date == records[0].date }
}

// Whether the records are milkings 1, 2, 3 and so on, all read, and as many as each pen is due.
spec fn counts_up(records: [Record], routines: [Routine]) -> Bool {
  every at, record in records {
    record.milking == at + 1
      and record.milk is not none
      and due_in_pen(record, routines) <= records.size
  }
}

proof fn has_no_gap(records: [Record], count: Int) {
  require is_one_day(records) and 0 <= count <= records.size
  require every record in records {
    every milking in 1..record.milking + 1 { is_read(records, record.date, milking) }
  }

  decreases count
  claim every at in 0..count {
    records[at].milking == at + 1 and records[at].milk is not none
  }

  if count == 0 { return }
  has_no_gap(records, count - 1)
}

proof fn complete_days_count_up(records: [Record], routines: [Routine]) {
  claim if records.size > 0
      and is_one_day(records)
      and is_complete(records, records[0].date, routines) {
    counts_up(records, routines)
  }

  if records.size > 0 and is_one_day(records) and is_complete(records, records[0].date, routines) {
    has_no_gap(records, records.size)
  }
}

proof fn runs_are_days(records: [Record]) {
  require is_in_order(records)
  decreases records.size

  spec runs = records.chunks_by(record => record.date)
  claim every run in runs { is_one_day(run) and run == on_date(records, run[0].date) }
  claim every record in records { runs.any(run => run[0].date == record.date) }
  claim every later in 0..runs.size {
    every earlier in 0..later { runs[earlier][0].date < runs[later][0].date }
  }

  if records.size == 0 { return }
  end = runs[0].size
  first = records[..end]
  rest = records[end..]
  prove runs == [first] + rest.chunks_by(record => record.date)
  prove end == records.size or records[end].date > records[0].date
  prove every record in rest { record.date > records[0].date }
  runs_are_days(rest)
  prove records == first + rest
  prove on_date(records, records[0].date) == first by {
    filter_join(first, rest, record => record.date == records[0].date)
    filter_all(first, record => record.date == records[0].date)
  }

  prove every run in rest.chunks_by(record => record.date) {
    run[0].date > records[0].date and on_date(records, run[0].date) == on_date(rest, run[0].date)
  } by {
    filter_join(first, rest, record => record.date == run[0].date)
    filter_none(first, record => record.date == run[0].date)
  }
}

proof fn repeats_change_nothing(
  given: [Record],
  distinct: [Record],
  date: Int,
  routines: [Routine],
) {
  require every record in distinct { given.has(record) }
  require every record in given { has_repeat_of(distinct, record) }
  claim is_complete(given, date, routines) == is_complete(on_date(distinct, date), date, routines)

  day = on_date(distinct, date)

  prove every milking in 1..25 { is_read(given, date, milking) == is_read(day, date, milking) }
}
