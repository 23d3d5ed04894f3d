// The options --own-decline and --fading.
import server/scenarios { run_command }
import ./helpers {
  Files, Milked, TextbookCow, cards_of, expect_list, header_with_declines, north_files, refusal,
  textbook_files, whole_days, with_files,
}

test "her own decline needs 30 days, the first and last 45 apart" with scenarios {
  cows = [(141, 17.94), (142, 22.93), (143, 22.35)].map(((name, size)) => TextbookCow {
    name,
    size,
    days_in_milk: 100,
    decline: 3.0,
  })

  files = north_files(cows, (cow, ago) => {
    is_read = match cow {
      141 => ago <= 45 and (ago <= 10 or ago >= 42 or ago % 2 == 0)
      142 => ago <= 44
      else => ago <= 84 and ago % 3 == 0
    }

    if is_read { 100.0 } else { none }
  })

  rows = """
    1,141,North,2,100,no dip now,0,0.0,0.0,0.0,0.0,0.0,3.0
    2,142,North,2,100,no dip now,0,0.0,0.0,0.0,0.0,0.0,
    3,143,North,2,100,no dip now,0,0.0,0.0,0.0,0.0,0.0,

    """

  expect_list(files, rows, "--own-decline")
}

test "a step isn't a decline" with scenarios {
  cow = TextbookCow { name: 131, size: 22.93, days_in_milk: 120 }
  expect_list(
    north_files([cow], (_, ago) => if ago < 24 { 85.0 } else { 100.0 }),
    "1,131,North,2,120,in a dip,1,5.9,41.4,144.0,0.0,0.0,0.0\n",
    "--own-decline",
  )
}

test "a decline is printed plainly, and never as -0.0" with scenarios {
  (decline, printed) = each((-0.04, "0.0"), (-0.1, "-0.1"), (-4.0, "-4.0"), (-12.0, "-8.0"))
  expect_list(
    north_files([TextbookCow { name: 7, size: 22.0, days_in_milk: 60, decline }], (_, _) => 100.0),
    "1,7,North,2,60,no dip now,0,0.0,0.0,0.0,0.0,0.0,{printed}\n",
    "--own-decline",
  )
}

test "a pen's name with a comma is quoted, and a negative decline still isn't" with scenarios {
  cow = TextbookCow { name: 641, size: 18.981, days_in_milk: 100, decline: -4.0 }
  files = whole_days(north_files([cow], (_, ago) => if ago <= 60 { 100.0 } else { none }))
  expect_list(
    Files { ..files, records: files.records.replace("North", `"North, high"`) },
    "1,641,\"North, high\",2,100,no dip now,0,0.0,0.0,0.0,0.0,0.0,-4.0\n",
    "--own-decline",
  )
}

test "her dips are measured from her own decline, and aren't fitted to it" with scenarios {
  cow = TextbookCow { name: 111, size: 20.03, days_in_milk: 170, decline: 5.0 }
  expect_list(
    north_files([cow], (_, ago) => if ago < 3 or 80 <= ago <= 84 { 80.0 } else { 100.0 }),
    "1,111,North,2,170,in a dip,2,4.7,14.1,45.1,0.0,0.0,5.0\n",
    "--own-decline",
  )
}

test "her own decline isn't carried into a dip that's still open" with scenarios {
  cow = TextbookCow { name: 121, size: 22.49, days_in_milk: 140, decline: 4.0 }
  expect_list(
    north_files([cow], (_, ago) => if ago < 30 { 60.0 } else { 100.0 }),
    "1,121,North,2,140,in a dip,1,13.5,94.5,405.1,0.0,0.0,4.0\n",
    "--own-decline",
  )
}

test "a steeper slide is held at 8.0" with scenarios {
  cow = TextbookCow { name: 151, size: 17.94, days_in_milk: 110, decline: 9.0 }
  expect_list(
    north_files([cow], (_, _) => 100.0),
    "1,151,North,2,110,fading,0,0.0,0.0,0.0,0.0,0.0,8.0\n",
    "--own-decline",
  )
}

// Cow 102 misses three readings. Cow 103 is only read from day 40, and has one wild reading.
test "a cow is fading if her own decline is printed as 6.0 or more" with scenarios {
  cows = [
    TextbookCow { name: 101, size: 17.94, days_in_milk: 200, decline: 5.9 },
    TextbookCow {
      name: 102,
      size: 22.93,
      days_in_milk: 180,
      decline: each(6.0, 5.96),
      lactation: 1,
    },
    TextbookCow { name: 103, size: 22.35, days_in_milk: 220, decline: -4.0, lactation: 3 },
  ]

  files = textbook_files(cows, (cow, ago) => match (cow, ago) {
    (102, 1 | 40 | 41) => Milked { missed_as: "0.00" }
    (103, 2) => Milked { percent: 300.0 }
    (103, 181..=220) => none
    else => Milked {}
  })

  rows = """
    1,101,North,2,200,no dip now,0,0.0,0.0,0.0,0.0,0.0,5.9
    2,102,North,1,180,fading,0,0.0,0.0,0.0,0.0,0.0,6.0
    3,103,North,3,220,no dip now,0,0.0,0.0,0.0,0.0,0.0,-4.0

    """

  expect_list(files, rows, "--own-decline")
}

test "--fading shows a fading cow whatever her status" with scenarios {
  cows = [
    TextbookCow { name: 161, size: 18.53, days_in_milk: 130, decline: 6.5 },
    TextbookCow { name: 162, size: 20.22, days_in_milk: 125 },
    TextbookCow { name: 163, size: 19.03, days_in_milk: 120 },
    TextbookCow { name: 164, size: 17.15, days_in_milk: 115 },
  ]

  files = north_files(cows, (cow, ago) => {
    if cows[cow - 161].days_in_milk - ago < 20 { return none }
    if ago < 12 { 80.0 } else { 100.0 }
  })

  expect_list(
    files,
    "1,161,North,2,130,pen drop,0,0.0,0.0,0.0,32.9,57.0,6.5\n",
    "--own-decline --fading",
  )
}

// Cows 2, 3 and 4 are fading, and cow 4 has just dipped. Cows 1 and 2 are in pen A, and 5 in C.
fn fading_files() -> Files {
  cows = [1, 2, 3, 4, 5].map(name => TextbookCow {
    name,
    size: 22.0,
    days_in_milk: if name == 5 { 20 } else { 55 },
    decline: if name == 1 { -3.0 } else { 7.0 },
  })

  textbook_files(cows, (cow, ago) => Milked {
    pen: ["A", "B", "C"][(cow - 1) / 2],
    percent: if cow == 4 and ago < 3 { 70.0 } else { 100.0 },
  })
}

test "--fading keeps the herd's ranks, and --pen and --top choose among those cows" with scenarios {
  with_files(fading_files(), () => {
    (options, shown) =
      each(("", "1,4 3,2 4,3"), ("--top 2", "1,4 3,2"), ("--pen A --top 1", "3,2"), ("--pen C", ""))

    list = run_command("list m.csv c.csv --own-decline --fading {options}").stdout
    expect list.starts_with(header_with_declines)
    expect list.lines()[1..].map(row => Text(row[..3])).join(" ") == shown
  })
}

test "--fading needs --own-decline" with scenarios {
  cow = TextbookCow { name: 171, size: 20.0, days_in_milk: 5 }
  with_files(north_files([cow], (_, _) => 100.0), () => {
    expect run_command("{each("list", "sheet")} m.csv c.csv --fading")
      == refusal(2, "--fading needs --own-decline")
  })
}

test "each card gives her own decline if she has one, and the key explains it" with scenarios {
  with_files(fading_files(), () => {
    cards = cards_of("--own-decline")
    expect cards[0].contains("Own decline is how much faster or slower")
    expect cards[1].contains(">in a dip for 3 days<")
    expect cards[1].contains(">Own decline: 7.0% a month faster than her group (fading)<")
    expect cards[2].contains(">Own decline: 3.0% a month slower than her group<")
    expect cards[3].contains(">fading<")
    expect cards[5].contains("Cow 5") and not cards[5].contains("Own decline")
    expect not cards_of("").any(card => card.contains("decline") or card.contains("fading"))
  })
}

test "the sheet says how many fading cows it shows, or that there are none" with scenarios {
  with_files(fading_files(), () => {
    (options, count, title) = each(
      ("--top 2", 2, "2 of 3 fading cows, most in need first"),
      ("--pen C", 0, "No cow in this pen is fading"),
      ("--as-of 2026-11-15", 0, "No cow is fading"),
    )

    cards = cards_of("--own-decline --fading {options}")
    expect cards.size == count + 1 and cards[0].contains(">{title}<")
  })
}
