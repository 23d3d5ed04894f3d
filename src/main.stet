// The command line, and all of the program's input and output.
import cli
import io
import system
import time
import ./days { PenId }
import ./herd { Builder, Herd, NoRecords, Schedule, Unmatched }
import ./lactations { are_by_date }
import ./ranking { Alert }
import ./report { Report, Unit }
import ./routines { Setting, from_the_start }
import ./rows { BadLine, Table }
import ./sample { CowCount, Dairy, DayCount }
import ./sheet
import ./warnings

// Charts each cow's milk against her own lactation curve.
type Command =
  | sheet(Options)                           // draw a chart of each cow, as SVG
  | list(Options)                            // print the cows in order of need, as CSV
  | sample(folder: cli.File, SampleOptions)  // write a made-up dairy's records to try it on

data Options {
  records: cli.File,     // CSV with the columns cow, date, pen, milk and perhaps milking
  calvings: cli.File,    // CSV with the columns cow, date and lactation
  out: cli.File?,        // save to this file instead of printing
  top: Top?,             // show only the first N cows
  pen: Text?,            // show only the cows now in this pen
  as_of: time.Date?,     // report on this day, and not the last in the records
  milkings: List<Text>,  // milkings a day, as N or PEN=N, with @DATE if it's from that day on
  hospital: List<Text>,  // this pen is a hospital, and any that isn't named is not
  no_hospital: Bool,     // no pen is a hospital
  own_decline: Bool,     // let each cow's curve decline at her own rate
  fading: Bool,          // show only the cows whose own decline is 6.0 or more
  alert: Alert?,         // mark a cow who is short today by N% of her curve
  skip_unmatched: Bool,  // leave out records that have no calving before them
  unit: Unit = :kg,      // what the milk is measured in
}

type Top = Int where it >= 1

data SampleOptions {
  cows: CowCount = 300,  // how many cows
  days: DayCount = 365,  // how many days of records
  seed: Int = 1,         // another seed gives another dairy
}

Command is cli.Cli

Options is cli.Cli {
  records as "MILKINGS",
  calvings as "CALVINGS",
  out as "-o --out",
  unit as "--unit",
  hospital as "--hospital PEN"
}

SampleOptions is cli.Cli

table Trouble | exit_code: u8 {
  bad_data    | 1
  bad_command | 2
  bad_output  | 3
}

data Failure { trouble: Trouble, message: Text }

fn bad_line(file: cli.File, bad: BadLine) -> Failure {
  Failure { trouble: :bad_data, message: "{file.text()}, line {bad.line}: {bad.problem}" }
}

fn read_rows(file: cli.File, handle: fn(Table) fails BadLine) {
  var rows = Table.new()
  {
    io.reader(file.path()).each_line(line => {
      if rows.add_line(line) { handle(rows) }
    })

    rows.end()
  } catch e {
    match e {
      BadLine(bad) => fail bad_line(file, bad)
      io.Error(error) => fail Failure { trouble: :bad_command, message: "{error}" }
    }
  }
}

// A pen's name may have an = or an @ in it, so it's cut off first.
fn parse_schedule(settings: [Text]) -> Schedule {
  var schedule = Schedule {}
  for text in settings {
    (first, second) = text.cut_last('=')
    (count, date) = (second else first).cut('@')
    milkings = rows.parse_milking(count) else fail Failure {
      trouble: :bad_command,
      message: "--milkings takes N or PEN=N, where N is from 1 to {days.max_milkings}",
    }

    var setting = Setting { from: from_the_start, milkings }
    if date is some(day) {
      setting.from = time.Date.parse(day)?.day_number() else fail Failure {
        trouble: :bad_command,
        message: "--milkings {text} needs a date such as 2026-11-30 after the @",
      }
    }

    if second is none {
      schedule.herd.push(setting)
    } else {
      schedule.by_pen.get_or_insert(first, []).push(setting)
    }
  }

  schedule
}

fn find_pen(herd: Herd, name: Text) -> PenId {
  claim succeeds == herd.pens.has(name)

  herd.pens.find(name)
    else fail Failure { trouble: :bad_command, message: "the records have no pen named {name}" }
}

// Returns none if the hospitals are to be guessed.
fn named_hospitals(options: Options, herd: Herd) -> Set<PenId>? {
  if options.hospital.is_empty() and not options.no_hospital { return none }
  Set.of(options.hospital.map(name => find_pen(herd, name)))
}

fn warn(warning: Str) { Log.line("milksheet: {system.unquoted_line(warning)}") }

fn check_unmatched(options: Options, found: Unmatched?) {
  if found is some(unmatched) and not options.skip_unmatched {
    fail bad_line(options.records, BadLine {
      line: unmatched.line,
      problem: "cow {unmatched.cow} has no calving on or before this date. Add it, or pass "
        + "--skip-unmatched to leave out {unmatched.count.with_noun("such record", "such records")}",
    })
  }
}

fn read_herd(options: Options) -> Herd {
  claim if succeeds { options.skip_unmatched or result.unmatched is none }
  claim if succeeds { are_by_date(result.lactations) }

  // A record is only matched once every calving is known.
  claim before Builder.add_calving(_, _) { Builder.add_milking never called }

  // Every pen's number of milkings is put to use.
  claim if succeeds and parse_schedule(options.milkings) returns asked {
    every pen, _ in asked.by_pen { result.pens.has(pen) }
  }

  schedule = parse_schedule(options.milkings)
  var builder = Builder.new(options.as_of?.day_number())
  read_rows(options.calvings, rows => builder.add_calving(rows.calving_row()))
  read_rows(options.records, rows => builder.add_milking(rows.milking_row()))
  herd = builder.finish(schedule) catch e {
    match e {
      BadLine(bad) => fail bad_line(options.records, bad)
      NoRecords(empty) => {
        check_unmatched(options, empty.unmatched)
        if warnings.skipped_records(empty.unmatched) is some(warning) { warn(warning) }
        fail Failure {
          trouble: :bad_data,
          message: "{options.records.text()} has no records to report on",
        }
      }
    }
  }

  check_unmatched(options, herd.unmatched)
  for pen, _ in schedule.by_pen { _ = find_pen(herd, pen) }
  herd
}

fn check_output(options: Options) {
  out = options.out else return
  for input in [options.records, options.calvings] {
    is_input = io.is_same_file(out.path(), input.path()) catch e {
      fail Failure { trouble: :bad_command, message: "{e}" }
    }

    if is_input {
      fail Failure { trouble: :bad_command, message: "--out is one of the inputs" }
    }
  }
}

// Reads the herd, and writes what `render` makes of the chosen cows.
fn publish(options: Options, render: fn(Report, [Size]) -> Text) {
  if options.no_hospital and not options.hospital.is_empty() {
    fail Failure {
      trouble: :bad_command,
      message: "--hospital and --no-hospital can't both be given",
    }
  }

  if options.fading and not options.own_decline {
    fail Failure { trouble: :bad_command, message: "--fading needs --own-decline" }
  }

  check_output(options)
  herd = read_herd(options)
  if options.pen is some(pen) { _ = find_pen(herd, pen) }
  hospitals = named_hospitals(options, herd)
  report = Report.new(herd, options.unit, hospitals, options.own_decline, options.alert)
  for warning in report.warnings { warn(warning) }
  text = render(report, report.select(options.pen, options.top, options.fading))
  io.save_or_print(options.out?.path(), add => add(text)) catch e {
    fail Failure { trouble: :bad_output, message: "{e}" }
  }
}

// A folder may hold a dairy's real records under these names, so none is ever replaced.
fn write_sample(folder: Path, dairy: Dairy) {
  milkings: Path = "{folder}/milkings.csv"
  calvings: Path = "{folder}/calvings.csv"
  for path in [milkings, calvings] {
    if io.exists(path) { fail io.error(path, :exists) }
  }

  io.make_folders(folder)
  io.save_with(milkings, add => dairy.write_milkings(line => add(line)))
  io.save_with(calvings, add => dairy.write_calvings(line => add(line)))
}

fn run(command: Command) {
  match command {
    :sheet(options) =>
      publish(options, (report, places) => sheet.draw(report, places, options.fading))
    :list(options) => publish(options, (report, places) => report.list(places))
    :sample(folder, options) => {
      dairy = Dairy { cows: options.cows, days: options.days, seed: options.seed }
      write_sample(folder.path(), dairy) catch e {
        fail Failure { trouble: :bad_output, message: "{e}" }
      }
    }
  }
}

fn main() -> u8 {
  command = cli.read<Command>("milksheet") catch e { return cli.report(e) }
  run(command) catch failure {
    return io.report(
      failure.trouble.exit_code,
      "milksheet: {system.unquoted_line(failure.message)}",
    )
  }

  0
}
