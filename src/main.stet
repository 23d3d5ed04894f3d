// The command line, and all of the program's input and output.
import cli
import io
import system
import ./sample { CowCount, Dairy, DayCount }

// Charts each cow's milk against her own lactation curve.
type Command =
  | sample(folder: cli.File, SampleOptions)  // write a made-up dairy's records to try it on

data SampleOptions {
  cows: CowCount = 300,  // how many cows
  days: DayCount = 365,  // how many days of records
  seed: Int = 1,         // another seed gives another dairy
}

Command is cli.Cli
SampleOptions is cli.Cli

// Each case holds the message for the user.
type Failure = write_failed(Text)

// A folder may hold a dairy's real records under these names, so none is ever replaced.
fn write_sample(folder: Path, dairy: Dairy) {
  milkings: Path = "{folder}/milkings.csv"
  calvings: Path = "{folder}/calvings.csv"
  for path in [milkings, calvings] {
    if io.exists(path) { fail io.error(path, :exists) }
  }

  io.make_folders(folder)
  io.save_with(milkings, add => dairy.write_milkings(line => add(line)))
  io.save_with(calvings, add => dairy.write_calvings(line => add(line)))
}

fn run(command: Command) {
  match command {
    :sample(folder, options) => {
      dairy = Dairy { cows: options.cows, days: options.days, seed: options.seed }
      write_sample(folder.path(), dairy) catch e { fail Failure.write_failed("{e}") }
    }
  }
}

fn report_error(exit_code: u8, message: Str) -> u8 {
  io.report(exit_code, "milksheet: {system.unquoted_line(message)}")
}

fn main() -> u8 {
  command = cli.read<Command>("milksheet") catch e { return cli.report(e) }
  run(command) catch failure {
    return match failure {
      :write_failed(message) => report_error(3, message)
    }
  }

  0
}
