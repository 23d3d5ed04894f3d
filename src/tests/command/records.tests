// How the records are read, and which of them count.
import server/scenarios { CommandResult, run_command }
import ./helpers {
  Files, Milked, TextbookCow, header, north_files, refusal, textbook_files, whole_days, with_files,
}

// Cow 8 has been 30% down for four days. She and cow 9 miss a reading in each of the three ways.
test "rows and columns may be in any order, a repeated row counts once, and ties go by name as text"
    with scenarios {
  cows = [(10, 42.0, 100), (9, 46.0, 90), (8, 44.0235, 80)].map(
    ((name, size, days_in_milk)) => TextbookCow { name, size, days_in_milk }
  )

  files = textbook_files(cows, (cow, ago) => match (cow, ago) {
    (_, 0..=15) if cow != 8 or ago > 3 => Milked {
      milkings: 2,
      lacks_last_row: cow == 10 and ago == 1,
    }
    (8, 0..=3) => Milked { milkings: 2, percent: 70.0 }
    else => none
  })

  missed = Map.of_pairs([("9,2026-11-29,2", "0"), ("9,2026-11-28,2", ""), ("8,2026-11-28,2", "NA")])
  var rows = files.records.lines()[1..].map(row => {
    [cow, date, milking, pen, milk] = row.split(',').list() else panic("five cells")
    "{missed.get("{cow},{date},{milking}") else milk},4.1,{pen},{milking},{date},{cow}\n"
  })

  rows += copy rows[..3]
  records = "Milk,fat,PEN,milking,Date,cow\n" + rows.join("")
  listed = """
    1,8,North,2,80,in a dip,1,24.0,72.0,72.0,0.0,0.0
    2,10,North,2,100,no dip now,0,0.0,0.0,0.0,0.0,0.0
    3,9,North,2,90,no dip now,0,0.0,0.0,0.0,0.0,0.0

    """

  with_files(Files { ..files, records }, () => {
    expect run_command("list m.csv c.csv --unit lb")
      == CommandResult { stdout: header.replace("kg", "lb") + listed }
  })
}

// Cow 602 was last read 13 days ago, in a dip, and 603 was 14 days ago. Cow 601 ended her last
// lactation in a dip, and has a calving a year after the report's day.
test "a cow is listed by her latest calving so far, if it has a record in the last 14 days"
    with scenarios {
  cows = [
    TextbookCow { name: 601, size: 20.0, days_in_milk: 9 },
    TextbookCow { name: 602, size: 20.003, days_in_milk: 90 },
    TextbookCow { name: 603, size: 20.0, days_in_milk: 120 },
  ]

  current = textbook_files(cows, (cow, ago) => match (cow, ago) {
    (601, _) => Milked {}
    (602, 13..=24) => Milked { pen: "South", percent: if ago <= 15 { 60.0 } else { 100.0 } }
    (603, 14..=24) => Milked { pen: "East" }
    else => none
  })

  heifer = TextbookCow { name: 601, size: 16.0, days_in_milk: 380, lactation: 1 }
  earlier = north_files([heifer], (_, ago) => match ago {
    81..=83 => 60.0
    84..=95 => 100.0
    else => none
  })

  files = Files {
    records: current.records + (earlier.records.cut('\n').1 else panic("it has a header")),
    calved: current.calved + "601,2025-11-15,1\n601,2027-11-25,3\n",
  }

  rows = """
    1,602,South,2,90,in a dip,1,14.6,0.0,43.7,0.0,0.0
    2,601,North,2,9,no dip now,0,0.0,0.0,0.0,0.0,0.0

    """

  with_files(whole_days(files), () => {
    expect run_command("list m.csv c.csv") == CommandResult { stdout: header + rows }
  })
}

test "with a row for each day, a cow with no calving or with two rows for a day is refused"
    with scenarios {
  cow = TextbookCow { name: 611, size: 20.0, days_in_milk: 60 }
  files = whole_days(north_files([cow], (_, ago) => if ago < 6 { 100.0 } else { none }))
  (row, problem) = each<(Text, Text)>(
    (
      "612,2026-11-30,North,30.00\n",
      "cow 612 has no calving on or before this date. Add it, or pass --skip-unmatched to leave out 1 such record",
    ),
    ("611,2026-11-30,North,12.00\n", "line 2 has a different record of the same milking"),
  )

  with_files(Files { ..files, records: files.records + row }, () => {
    expect run_command("list m.csv c.csv") == refusal(1, "m.csv, line 8: {problem}")
  })
}
