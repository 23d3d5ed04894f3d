// The tests in this folder run the real main on a simulated machine. These are the herds and checks
// that they share.
import time
import server/scenarios { CommandResult, run_command }
import /src/main

pub const calvings = """
  cow,date,lactation
  Ada,2025-06-01,1
  Ada,2026-08-01,2
  Bea,2026-08-01,1
  Cat,2026-09-28,3

  """

// Bea drops to half on the last two days. Ada misses a reading in each of the three ways.
pub fn milkings() -> Text {
  var text = "cow,date,milking,pen,milk\nAda,2026-01-05,1,North,9\nCat,2026-09-30,1,Fresh,8\n"
  for day in 21..=30 {
    for milking in 1..=2 {
      text += "Bea,2026-09-{day},{milking},South,{if day >= 29 { 8 } else { 16 }}\n"
      milk = match (day, milking) {
        (26, 2) => continue
        (27, 1) => ""
        (28, 2) => "0"
        else => "20"
      }

      text += "Ada,2026-09-{day},{milking},North,{milk}\n"
    }
  }

  text
}

pub fn with_tool(scene: fn()) {
  with_files(Files { records: milkings(), calved: calvings }, scene)
}

pub const header = "rank,cow,pen,lactation,days_in_milk,status,dips,"
  + "own_latest_kg,own_week_kg,own_total_kg,pen_week_kg,pen_total_kg\n"

pub const header_with_declines = header.replace("\n", ",own_decline_pct\n")

// The list's rows for the records that `with_tool` gives it.
pub const bea = "1,Bea,South,1,60,in a dip,1,16.0,32.0,32.0,0.0,0.0\n"

pub const ada = "2,Ada,North,2,60,no dip now,0,0.0,0.0,0.0,0.0,0.0\n"
pub const cat = "3,Cat,Fresh,3,2,too few readings,0,,,,,\n"

pub fn refusal(exit_code: Int, message: Str) -> CommandResult {
  CommandResult { exit_code, stderr: "milksheet: {message}\n" }
}

// A cow on the textbook curve, less `decline` percent in every 30 days. `days_in_milk` is on
// 2026-11-30.
pub data TextbookCow {
  name: Int,
  size: F64,
  days_in_milk: Size,
  decline: F64 = 0.0,
  lactation: Int = 2,
}

// Makes cows who are numbered from `first`, and each of whom calved a day before the last.
pub fn pen_mates(first: Int, days_in_milk: Size, sizes: [F64]) -> List<TextbookCow> {
  List.filled_by(sizes.size, at => TextbookCow {
    name: first + at,
    size: sizes[at],
    days_in_milk: days_in_milk + at,
  })
}

// She gave `percent` of her curve, in a number of equal `milkings`. If those were missed, each row
// has `missed_as` in place of a reading.
pub data Milked {
  pen: Text = "North",
  percent: F64 = 100.0,
  milkings: Int = 1,
  lacks_last_row: Bool = false,
  missed_as: Text? = none,
}

pub data Files { records: Text, calved: Text }

pub fn with_files(files: Files, scene: fn()) {
  scenarios.run(
    main.main,
    autostart: false,
    files: [("m.csv", files.records), ("c.csv", files.calved)],
    scene,
  )
}

// `milked` is given a cow's name and how many days ago it is, and returns none if she has no row.
pub fn textbook_files(cows: [TextbookCow], milked: fn(Int, Int) -> Milked?) -> Files {
  last = time.Date.parse("2026-11-30")?.day_number() else panic("a date")
  var records = "cow,date,milking,pen,milk\n", calved = "cow,date,lactation\n"
  for cow in cows {
    calved += "{cow.name},{time.Date.from_day_number(last - cow.days_in_milk)},{cow.lactation}\n"
    for ago in 0..=cow.days_in_milk {
      day = milked(cow.name, ago) else continue
      t = F64(cow.days_in_milk - ago + 1)
      kept = (1.0 - cow.decline / 100.0).pow((t - 1.0) / 30.0)
      milk = cow.size * day.percent * t.pow(0.2) * (-0.0035 * t).exp() * kept
      hundredths = milk.round().to_int() else panic("finite")
      date = time.Date.from_day_number(last - ago)
      for at in 0..day.milkings - Int(day.lacks_last_row) {
        reading = day.missed_as else (F64((hundredths + at) / day.milkings) / 100.0).to_fixed(2)
        records += "{cow.name},{date},{at + 1},{day.pen},{reading}\n"
      }
    }
  }

  Files { records, calved }
}

// Leaves out the `milking` column, as records do that have one row for each day.
pub fn whole_days(files: Files) -> Files {
  rows = files.records.lines().map(row => {
    cells = row.split(',').list()
    "{cells[0]},{cells[1]},{cells[3]},{cells[4]}\n"
  })

  Files { ..files, records: rows.join("") }
}

// Expects the list to have just these rows, and the sheet to show as many cows in a dip and all of
// `on_sheet`. Both give the `warning`, and no other.
pub fn expect_list(
  files: Files,
  rows: Str,
  options: Str = "",
  warning: Str? = none,
  on_sheet: [Str] = [],
) {
  heading = if options.contains("--own-decline") { header_with_declines } else { header }
  stderr: Text = if warning is some(text) { "milksheet: {text}\n" } else { "" }
  with_files(files, () => {
    expect run_command("list m.csv c.csv {options}")
      == CommandResult { stdout: heading + rows, stderr }
    picture = run_command("sheet m.csv c.csv {options}")
    expect picture.exit_code == 0 and picture.stderr == stderr
    expect picture.stdout.count(">in a dip for") == rows.count(",in a dip,")
    if warning is some(text) {
      escaped = text.replace("'", "&#39;")
      expect picture.stdout.count(">{escaped}<") == 1
    }

    for text in on_sheet { expect picture.stdout.contains(text) }
  })
}

// `percent` is given a cow's name and how many days ago it is, and returns none if she has no row.
pub fn north_files(cows: [TextbookCow], percent: fn(Int, Int) -> F64?) -> Files {
  textbook_files(cows, (cow, ago) => Milked { percent: try percent(cow, ago) })
}

pub fn cards_of(options: Str) -> List<Text> {
  run_command("sheet m.csv c.csv {options}").stdout
    .split_text(`<g class="card"`)
    .map(card => Text(card))
}

pub const pens_apart: List<Text> = ["North", "South", "East", "West"]

// Cows numbered from `first`, each of whom calved `apart` days before the last.
pub fn staggered(first: Int, count: Size, days_in_milk: Size, apart: Size) -> List<TextbookCow> {
  List.filled_by(count, at => TextbookCow {
    name: first + at,
    size: 20.0,
    days_in_milk: days_in_milk + apart * at,
  })
}
