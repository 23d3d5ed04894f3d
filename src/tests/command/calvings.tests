// Every record belongs to exactly one calving, and one that's left out changes no answer.
import time
import server/scenarios { CommandResult, run_command, write_file }
import /src/days { Milking }
import ./helpers {
  Files, Milked, TextbookCow, ada, bea, cat, expect_list, header, milkings, north_files, pens_apart,
  refusal, textbook_files, whole_days, with_files, with_tool,
}

test "a record with no calving is refused, unless it's to be skipped" with scenarios {
  with_tool(() => {
    write_file("m.csv", milkings() + "Dot,2026-09-30,1,North,9\n")
    expect run_command("list m.csv c.csv") == refusal(
      1,
      "m.csv, line 43: cow Dot has no calving on or before this date. Add it, or pass "
        + "--skip-unmatched to leave out 1 such record",
    )

    warning = "Left out 1 record with no calving, the first for cow Dot on line 43."
    expect run_command("list m.csv c.csv --skip-unmatched")
      == CommandResult { stdout: header + bea + ada + cat, stderr: "milksheet: {warning}\n" }
    expect run_command("sheet m.csv c.csv --skip-unmatched").stdout.contains(warning)
  })
}

test "if no record has a calving, the run says so, whether or not they're skipped" with scenarios {
  with_tool(() => {
    write_file("m.csv", "cow,date,pen,milk\nDot,2026-09-30,North,9\n")
    expect run_command("list m.csv c.csv").stderr.contains("line 2: cow Dot has no calving")
    expect run_command("list m.csv c.csv --skip-unmatched") == refusal(
      1,
      "Left out 1 record with no calving, the first for cow Dot on line 2.\n"
        + "milksheet: m.csv has no records to report on",
    )
  })
}

// Cow 502 is 30% down today.
fn two_cow_files() -> Files {
  cows = [(501, 80), (502, 90)].map(((name, days_in_milk)) => TextbookCow {
    name,
    size: 20.0,
    days_in_milk,
  })

  textbook_files(cows, (cow, ago) => {
    if ago >= 10 { return none }
    percent = if cow == 502 and ago == 0 { 70.0 } else { 100.0 }
    Milked { pen: pens_apart[cow - 501], percent, milkings: 2 }
  })
}

test "a record that's left out sets no day and no milkings, and contradicts nothing"
    with scenarios {
  strays = """
    9999,2026-12-01,1,North,12.0
    9999,2026-11-25,4,Test,1.0
    0,2026-11-28,1,North,12.0
    0,2026-11-28,1,North,31.5

    """

  rows = """
    1,502,South,2,90,down today,0,10.8,0.0,0.0,0.0,0.0
    2,501,North,2,80,no dip now,0,0.0,0.0,0.0,0.0,0.0

    """

  files = two_cow_files()
  with_files(Files { ..files, records: files.records + strays }, () => {
    warning = "Left out 4 records with no calving, the first for cow 9999 on line 42."
    expect run_command("list m.csv c.csv --skip-unmatched --alert 20")
      == CommandResult { stdout: header + rows, stderr: "milksheet: {warning}\n" }

    write_file("m.csv", files.records + "9999,2026-11-30,1,North,lots\n")
    expect run_command("list m.csv c.csv --skip-unmatched")
      == refusal(1, "m.csv, line 42: expected milk from 0 to 500, or a blank for a missed reading")
  })
}

table StrayCow | name_in_file: Str | last_day: Str {
  unknown      | "9999"            | "2026-12-05"
  unborn       | "503"             | "2026-12-02"
  listed       | "501"             | "2026-09-10"
}

// A row of one of three cows, for a day before she had calved.
data Stray { cow: StrayCow, day: u8, milking: Milking, pen: u8, milk: u8 }

const stray_pens: List<Text> = ["North", "South", "Test"]

fn Stray.row(self) -> Text {
  last = time.Date.parse(@cow.last_day)?.day_number() else panic("a date")
  date = time.Date.from_day_number(last - Int(@day) % 8)
  "{@cow.name_in_file},{date},{@milking},{stray_pens[Int(@pen) % 3]},{@milk}\n"
}

test "apart from its warning, a run is the same without the records that it leaves out" (
  strays: List<Stray>,
  has_others: Bool,
) with scenarios {
  set_time_limit(120s)
  files = two_cow_files()
  (heading, others) = files.records.cut('\n')
  kept = if has_others { others else "" } else { "" }
  option = each("--alert 20", "--as-of 2026-12-01", "--pen Test", "--hospital Test")
  with_files(
    Files { records: "{heading}\n{kept}", calved: files.calved + "503,2026-12-03,1\n" },
    () => {
      without = run_command("list m.csv c.csv {option}")
      write_file("m.csv", "{heading}\n{strays.map(stray => stray.row()).join("")}{kept}")
      found = run_command("list m.csv c.csv --skip-unmatched {option}")
      expect found.exit_code == without.exit_code and found.stdout == without.stdout
      expect found.stderr.lines().filter(line => not line.contains("Left out"))
        == without.stderr.lines()
    },
  )
}

test "milk after a long break, late in her lactation, is warned of as a missing calving"
    with scenarios {
  cow = TextbookCow { name: 621, size: 20.0, days_in_milk: 220 }
  files = north_files([cow], (_, ago) => if ago < 10 or 50 <= ago < 60 { 100.0 } else { none })
  expect_list(
    whole_days(files),
    "1,621,North,2,220,no dip now,0,0.0,0.0,0.0,0.0,0.0\n",
    warning: "A calving may be missing for cow 621: milking starts again after a month's break.",
  )
}
