fn table_of(text: Str) -> Table {
  var rows = Table.new()
  for line in text.lines() { _ = rows.add_line(line) }
  rows.end()
  rows
}

fn milk_of(cell: Str) -> Reading? {
  table_of("cow,date,pen,milk\n7,1970-01-03,A,{cell}").milking_row().milk
}

test "columns are found by name, and others are ignored" {
  rows = table_of("Milk, PEN ,fat,milking,Date,cow\n12.35,\"North, 2\",4.1,2,1970-01-03, 007 ")
  expect rows.milking_row()
    == MilkingRow { cow: "007", date: 2, milking: 2, pen: "North, 2", milk: 1235, line: 2 }
}

test "a file of daily totals has one milking a day" {
  expect table_of("cow,date,pen,milk\n7,1970-01-03,A,30").milking_row().milking == 1
}

test "a blank, NA and zero are missed readings" {
  expect milk_of(each("", " ", "NA", "na", "0", "0.00", "-0", "0.001")) is none
}

test "a reading is rounded to hundredths" {
  expect milk_of("12.300000000000001") == 1230 and milk_of("0.01") == 1 and milk_of("500") == 50_000
}

test "an impossible reading is refused" {
  expect milk_of(each("-1", "500.01", "999.9", "1e400", "NaN", "lots")) fails BadLine {
    line: 2,
    ..,
  }
}

fn check_milking_row(row: Str) {
  _ = table_of("cow,date,milking,pen,milk\n\n{row}").milking_row()
}

test "a bad milking row is refused with its line" {
  row = each(
    ",1970-01-03,1,A,9",
    "7,1970-02-30,1,A,9",
    "7,1970-01-03,0,A,9",
    "7,1970-01-03,1,,9",
    "7,1970-01-03",
    "7,\"open",
  )
  expect check_milking_row(row) fails BadLine { line: 3, .. }
}

test "a calving needs its lactation number" {
  expect table_of("cow,date,lactation\n7,1970-01-03,2").calving_row()
    == CalvingRow { cow: "7", calving: Calving { date: 2, number: 2 }, line: 2 }
  expect table_of("cow,date,lactation\n7,1970-01-03,0").calving_row() fails BadLine { line: 2, .. }
  expect table_of("cow,date\n7,1970-01-03").calving_row() fails BadLine {
    line: 2,
    problem: "the header has no column named lactation",
  }
}

test "two columns that could both be the milk are refused" {
  expect table_of("cow,date,pen,Milk,milk\n7,1970-01-03,A,30,3").milking_row() fails BadLine { .. }
}

test "other columns are ignored even if they share a name" {
  expect table_of("cow,date,pen,milk,note,note\n7,1970-01-03,A,30,a,b").milking_row().milk == 3000
}

table Column | title: Str  | is_used: Bool {
  milk       | "milk"      | true
  loud_milk  | " MILK"     | true
  cow        | "Cow"       | true
  milking    | "milking"   | true
  note       | "note"      | false
  loud_note  | "NOTE"      | false
  lactation  | "lactation" | false
  unnamed    | ""          | false
}

fn read_milking_row(text: Str) { _ = table_of(text).milking_row() }

test "more columns change nothing, unless one repeats a column that's used" (more: List<Column>) {
  (header, row) = ("cow,date,milking,pen,milk", "7,1970-01-03,2,A,30")
  text = "{header}{more.map(column => ",{column.title}").join("")}\n{row}{",9".repeat(more.size)}"
  if more.any(column => column.is_used) {
    expect read_milking_row(text) fails BadLine { .. }
  } else {
    expect table_of(text).milking_row() == table_of("{header}\n{row}").milking_row()
  }
}
