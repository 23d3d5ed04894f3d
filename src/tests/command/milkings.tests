// A day needs every milking that was due, so an absent row is never taken for no milk.
import server/scenarios { run_command }
import ./helpers { Milked, expect_list, pen_mates, refusal, textbook_files, with_files, with_tool }

// Cow 71 lacks her third row on the last three days that it was due.
test "a herd can go from three milkings to two, and no absent row counts as no milk"
    with scenarios {
  cows = pen_mates(71, 24, [20.9]) + pen_mates(72, 22, [23.4])
  files = textbook_files(cows, (cow, ago) => Milked {
    pen: "North",
    percent: if cow == 72 and ago < 5 { 80.0 } else { 100.0 },
    milkings: if ago < 5 { 2 } else { 3 },
    lacks_last_row: cow == 71 and 5 <= ago < 8,
  })

  rows = """
    1,72,North,2,22,in a dip,1,8.1,40.0,40.0,0.0,0.0
    2,71,North,2,24,no dip now,0,0.0,0.0,0.0,0.0,0.0

    """

  expect_list(files, rows, "--milkings 2@2026-11-26", on_sheet: [
    ">in a dip for 5 days<",
    ">no dip now<",
  ])
}

test "a pen's own milkings come before the herd's, from the day that they begin" with scenarios {
  cows = pen_mates(81, 24, [21.6]) + pen_mates(82, 22, [20.2, 24.2])
  files = textbook_files(cows, (cow, ago) => match cow {
    81 => Milked { pen: "Fresh", milkings: 3, lacks_last_row: ago < 3 }
    82 => Milked {
      pen: "Low",
      percent: if 6 <= ago < 10 { 80.0 } else { 100.0 },
      milkings: if ago < 10 { 2 } else { 3 },
      lacks_last_row: 10 <= ago < 12,
    }
    else => Milked {
      pen: "High",
      percent: if ago < 3 { 80.0 } else { 100.0 },
      milkings: if ago < 5 { 2 } else { 3 },
    }
  })

  rows = """
    1,83,High,2,23,in a dip,1,8.4,25.1,25.1,0.0,0.0
    2,82,Low,2,22,recovering,1,0.0,6.7,26.5,0.0,0.0
    3,81,Fresh,2,24,no reading,0,0.0,0.0,0.0,0.0,0.0

    """

  options = "--milkings 2@2026-11-26 --milkings 3 --milkings Fresh=3 --milkings Low=2@2026-11-21"
  expect_list(files, rows, options)
}

table Scope | prefix: Str {
  herd      | ""
  hers      | "a@b=c="
  other     | "Other="
}

type Count = Int where 1 <= it <= 4
type LateDay = Int where 26 <= it <= 30

// `from` is a day in November.
data Given { scope: Scope, count: Count, from: LateDay? }

fn Given.option(self) -> Text {
  " --milkings {@scope.prefix}{@count}" + if @from is some(day) { "@2026-11-{day}" } else { "" }
}

// Walks back from the day to the first on which a setting began.
fn model_due(settings: [Given], day: Int) -> Int? {
  for scope in [Scope.hers, Scope.herd] {
    for from in reverse 0..=day {
      for setting in reverse settings {
        if setting.scope == scope and (setting.from else 0) == from { return setting.count }
      }
    }
  }

  none
}

// Cow 1 is read on just five days, so she has a curve just if each has all the rows that were due.
// Cow 2 is in the other pen, and has the highest milking in the records.
test "each day is held to its latest setting, whatever order they're given in" (
  settings: List<Given>,
) with scenarios {
  set_time_limit(120s)
  short_day = each(25..=30)
  files = textbook_files(pen_mates(1, 4, [22.0, 22.0]), (cow, ago) => {
    if cow == 2 { return Milked { pen: "Other", milkings: 4 } }
    due = model_due(settings, 30 - ago) else 4
    Milked { pen: "a@b=c", milkings: due, lacks_last_row: 30 - ago == short_day }
  })

  options = settings.map(setting => setting.option()).join("")
  with_files(files, () => {
    status = if short_day == 25 { "no dip now" } else { "too few readings" }
    list = run_command("list m.csv c.csv{options}")
    expect list.exit_code == 0 and list.stdout.contains("\"a@b=c\",\"2\",\"4\",\"{status}\"")
  })
}

// Ada's second milking has no row on one day, so that day would pass for half of her milk.
test "milkings for a pen that the records don't have are refused" with scenarios {
  with_tool(() => {
    expect run_command("list m.csv c.csv --milkings 1 --milkings north=2")
      == refusal(2, "the records have no pen named north")
  })
}

test "milkings from a date that isn't valid, or in an unknown pen, are refused" with scenarios {
  with_tool(() => {
    setting = each("2@2026-02-30", "North=2@2026-9-1", "2@", "2@2026-09-01@2026-09-02")
    expect run_command("list m.csv c.csv --milkings {setting}")
      == refusal(2, "--milkings {setting} needs a date such as 2026-11-30 after the @")
    expect run_command("list m.csv c.csv --milkings @2026-09-01").exit_code == 2
    expect run_command("list m.csv c.csv --milkings West=2@2030-01-01")
      == refusal(2, "the records have no pen named West")
  })
}

test "a pen that's milked less often has no totals without --milkings, and is warned of"
    with scenarios {
  cows = pen_mates(631, 60, [20.0]) + pen_mates(632, 70, [20.0])
  files = textbook_files(cows, (cow, ago) => {
    if ago >= 12 { return none }
    Milked {
      pen: if cow == 631 { "North" } else { "Low" },
      milkings: 3,
      lacks_last_row: cow == 632,
    }
  })

  rows = """
    1,631,North,2,60,no dip now,0,0.0,0.0,0.0,0.0,0.0
    2,632,Low,2,70,too few readings,0,,,,,

    """

  warning = "Most days lack a reading in pen Low. If that's because it's milked less often, pass --milkings."
  expect_list(files, rows, warning: warning)
}
