// Reads the rows of the two CSV files, a line at a time, and checks each cell.
import csv
import time { DayNumber }
import ./days { Milking, Reading, max_milkings, max_reading_units, milk_per_unit }
import ./lactations { Calving, LactationNumber }

pub data BadLine { line: Int, problem: Text }

pub data CalvingRow { cow: Str, calving: Calving, line: Size }

pub data MilkingRow {
  cow: Str,
  date: DayNumber,
  milking: Milking,
  pen: Str,
  milk: Reading?,
  line: Size,
}

// A CSV file with a header. Columns are found by name, in any order and either case.
// `is_repeated` says of each column whether another has its name, which only matters if it's used.
pub unique type Table { reader: csv.LineReader, is_repeated: List<Bool> = [] }

pub fn Table.new() -> Table {
  options = csv.Options { header_rules: csv.HeaderRules { duplicate_names: :first } }
  Table { reader: csv.named_line_reader_with(options) }
}

fn repeats(names: [Text]) -> List<Bool> {
  columns = names.map(name => name.trim().lower_ascii())
  var counts = Map<Text, Int>()
  for column in columns { counts.increment(column) }
  columns.map(column => counts[column] > 1)
}

// Returns true if this line ends a row, which can then be read.
pub fn Table.add_line(edit self, line: [u8]) -> Bool {
  has_row = @has_row(@reader.add_line(line))
  if @is_repeated.is_empty() { @is_repeated = repeats(@reader.names) }
  has_row
}

// Fails if the file ended in the middle of a row.
pub fn Table.end(edit self) { _ = @has_row(@reader.end()) }

fn Table.has_row(self, step: csv.LineResult) -> Bool {
  match step {
    :row => true
    :need_input => false
    :invalid(kind) => fail BadLine { line: @reader.error_line(), problem: "{kind.message()}" }
  }
}

fn Table.bad(self, problem: Str) -> BadLine { BadLine { line: @reader.line, problem } }

fn Table.optional_cell(self, column: Str) -> Str? {
  at = try @reader.names.find_where(name => name.trim().equals_no_case_ascii(column))
  if @is_repeated[at] { fail @bad("the header has two columns named {column}") }
  @reader.row[at].trim()
}

fn Table.cell(self, column: Str) -> Str {
  @optional_cell(column) else fail @bad("the header has no column named {column}")
}

fn Table.name(self, column: Str) -> Str {
  name = @cell(column)
  if name.is_empty() { fail @bad("the {column} is blank") }
  name
}

fn Table.date(self) -> DayNumber {
  date = time.Date.parse(@cell("date")) else fail @bad("expected a date such as 2026-11-30")
  date.day_number()
}

pub fn parse_milking(text: Str) -> Milking? { Milking.of(try text.to_int()) }

// A file with no `milking` column has one row for each cow's whole day.
fn Table.milking(self) -> Milking {
  cell = @optional_cell("milking") else return 1
  parse_milking(cell) else fail @bad("expected a milking from 1 to {max_milkings}")
}

// Parlor software writes a missed reading as a blank, as NA or as 0.
fn Table.milk(self) -> Reading? {
  cell = @cell("milk")
  if cell.is_empty() or cell.equals_no_case_ascii("NA") { return none }
  if cell.to_float() is some(units) and 0.0 <= units <= F64(max_reading_units) {
    hundredths = (units * F64(milk_per_unit)).round().to_int() else panic("it's in range")
    return if hundredths == 0 { none } else { hundredths }
  }

  fail @bad("expected milk from 0 to {max_reading_units}, or a blank for a missed reading")
}

fn parse_lactation(text: Str) -> LactationNumber? { LactationNumber.of(try text.to_int()) }

pub fn Table.calving_row(self) -> CalvingRow {
  number = parse_lactation(@cell("lactation")) else fail @bad("expected a lactation of 1 or more")
  CalvingRow { cow: @name("cow"), calving: Calving { date: @date(), number }, line: @reader.line }
}

pub fn Table.milking_row(self) -> MilkingRow {
  MilkingRow {
    cow: @name("cow"),
    date: @date(),
    milking: @milking(),
    pen: @name("pen"),
    milk: @milk(),
    line: @reader.line,
  }
}
