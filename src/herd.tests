fn calving(cow: Str, date: DayNumber, number: lactations.LactationNumber = 1) -> CalvingRow {
  CalvingRow { cow, calving: Calving { date, number }, line: 2 }
}

fn milking(
  cow: Str,
  date: DayNumber,
  number: Milking = 1,
  pen: Str = "A",
  line: Size = 2,
) -> MilkingRow {
  MilkingRow { cow, date, milking: number, pen, milk: 1000, line }
}

fn build(
  calvings: [CalvingRow],
  milkings: [MilkingRow],
  as_of: DayNumber? = none,
  schedule: Schedule = Schedule {},
) -> Herd {
  var builder = Builder.new(as_of)
  for row in calvings { builder.add_calving(row) }
  for row in milkings { builder.add_milking(row) }
  builder.finish(schedule)
}

test "twins are one calving, but two lactation numbers are refused" {
  expect build([calving("7", 5), calving("7", 5)], [milking("7", 6)]).lactations.size == 1
  expect build([calving("7", 5), calving("7", 5, 2)], [milking("7", 6)]) fails BadLine { .. }
}

test "records with no calving before them are counted, and the first is named" {
  milkings = [milking("9", 6, line: 2), milking("7", 4, line: 3), milking("7", 5, line: 4)]
  expect build([calving("7", 5)], milkings).unmatched == Unmatched { count: 2, cow: "9", line: 2 }
}

test "a calving that's still to come doesn't end her lactation" {
  herd = build([calving("7", 400, 2), calving("7", 5)], [milking("7", 6)])
  expect herd.today == 6 and herd.lactations.map(each => each.is_current) == [true]
}

test "an earlier day's report ignores later rows" {
  herd = build([calving("7", 5)], [milking("7", 6), milking("7", 9)], as_of: 7)
  expect herd.today == 7 and herd.lactations[0].days.size == 1
  expect build([calving("7", 5)], [milking("7", 6)], as_of: 5) fails NoRecords { unmatched: none }
}

test "a pen with fewer milkings has no totals until its schedule is given" {
  calvings = [calving("7", 5), calving("8", 5)]
  milkings = [milking("7", 6, 1), milking("7", 6, 2), milking("8", 6, 1, pen: "H")]
  expect build(calvings, milkings).lactations.map(each => each.days[0].milk) == [2000, none]

  schedule = Schedule { by_pen: Map.of_pairs([("H", [Setting { from: 0, milkings: 1 }])]) }
  expect build(calvings, milkings, schedule: schedule).lactations.map(each => each.days[0].milk)
    == [2000, 1000]
}

table Cow {
  ann
  bea
}

type SmallDate = Int where 0 <= it <= 6

test "every record is under its cow's latest calving, or else counted as unmatched" (
  calved: Set<(Cow, SmallDate)>,
  milked: Set<(Cow, SmallDate)>,
) {
  herd = build(
    calved.map(((cow, date)) => calving(cow.name, date)),
    milked.map(((cow, date)) => milking(cow.name, date)),
  ) catch NoRecords(empty) {
    Herd { today: 0, pens: [], lactations: [], unmatched: empty.unmatched }
  }

  var unmatched = 0
  for (cow, date) in milked {
    latest =
      calved.filter_map(((who, day)) => if who == cow and day <= date { day } else { none }).max()
    holders = herd.lactations
      .filter(each => each.cow == cow.name and each.days.any(day => day.date == date))
      .map(each => each.calving.date)
    if latest is some(day) {
      expect holders == [day]
    } else {
      expect holders.is_empty()
      unmatched += 1
    }
  }

  expect (herd.unmatched?.count else 0) == unmatched
}

test "the cows are in order of name, compared as text, which settles ties on the list" {
  names = ["9", "b", "10", "A"]
  herd = build(names.map(name => calving(name, 5)), names.map(name => milking(name, 6)))
  expect herd.lactations.map(each => each.cow) == ["10", "9", "A", "b"]
}
