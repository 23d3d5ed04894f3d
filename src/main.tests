import random
import server/scenarios { CommandResult, run_command, write_file }
import ./tests/command/helpers {
  Files, Milked, TextbookCow, cards_of, expect_list, header, header_with_declines, north_files,
  pen_mates, pens_apart, refusal, staggered, textbook_files, whole_days, with_files,
}

test "a cow who fell on day 5 is still in her dip on day 20" with scenarios {
  cow = TextbookCow { name: 412, size: 24.0, days_in_milk: 20, lactation: 3 }
  files = textbook_files([cow], (_, ago) => Milked {
    pen: "Fresh",
    percent: if ago < 16 { 55.0 } else { 100.0 },
  })

  expect_list(whole_days(files), "1,412,Fresh,3,20,in a dip,1,18.5,126.5,274.4,0.0,0.0\n")
}

test "a cow who has been ill for ten weeks stays ahead of one who has just dipped" with scenarios {
  cows = [
    TextbookCow { name: 77, size: 23.0, days_in_milk: 90 },
    TextbookCow { name: 31, size: 22.1, days_in_milk: 30 },
  ]

  files = north_files(cows, (cow, ago) => match (cow, ago) {
    (77, 0..=70) => 68.0
    (31, 0..=2) => 80.0
    else => 100.0
  })

  rows = """
    1,77,North,2,90,in a dip,1,13.2,92.7,946.7,0.0,0.0
    2,31,North,2,30,in a dip,1,7.9,23.6,23.6,0.0,0.0

    """

  expect_list(whole_days(files), rows)
}

test "a long dip stays in her totals after she recovers" with scenarios {
  cow = TextbookCow { name: 508, size: 25.7, days_in_milk: 37, lactation: 4 }
  files = north_files([cow], (_, ago) => if 2 <= ago < 32 { 55.0 } else { 100.0 })
  expect_list(whole_days(files), "1,508,North,4,37,recovering,1,0.0,103.9,584.3,0.0,0.0\n")
}

test "missed readings neither hide a sharp fall nor add to its losses" with scenarios {
  cow = TextbookCow { name: 93, size: 18.0, days_in_milk: 32, lactation: 1 }
  files = textbook_files([cow], (_, ago) => {
    if ago is 0 | 15..=17 | 30 { return Milked { pen: "South", missed_as: "NA" } }
    Milked { pen: "South", percent: if ago < 26 { 55.0 } else { 100.0 } }
  })

  expect_list(whole_days(files), "1,93,South,1,32,in a dip,1,14.5,86.2,298.9,0.0,0.0\n")
}

test "a cow with only four well days is taken for a small milker" with scenarios {
  cow = TextbookCow { name: 260, size: 31.5, days_in_milk: 31 }
  files = textbook_files([cow], (_, ago) => Milked {
    pen: "South",
    percent: if ago < 28 { 200.0 / 3.0 } else { 100.0 },
  })

  expect_list(whole_days(files), "1,260,South,2,31,no dip now,0,0.0,0.0,0.0,0.0,0.0\n")
}

test "coming back from a spell of high readings isn't a fall" with scenarios {
  cow = TextbookCow { name: 615, size: 22.0, days_in_milk: 40, lactation: 3 }
  files = textbook_files([cow], (_, ago) => Milked {
    pen: "South",
    percent: if 20 <= ago < 26 { 145.0 } else { 100.0 },
  })

  expect_list(whole_days(files), "1,615,South,3,40,no dip now,0,0.0,0.0,0.0,0.0,0.0\n")
}

// The pen was 20% down 29, 28 and 1 days ago. Cow 1 was also at half 19 and 18 days ago, and on the
// last two days.
test "her own losses and her pen's are kept apart on the list and the sheet" with scenarios {
  cows = [1, 2, 3, 4].map(name => TextbookCow { name, size: 20.0, days_in_milk: 39 })
  files = north_files(cows, (cow, ago) => {
    pen = if ago is 1 | 28 | 29 { 80.0 } else { 100.0 }
    if cow == 1 and ago is 0 | 1 | 18 | 19 { pen / 2.0 } else { pen }
  })

  mates = [2, 3, 4].map(cow => "{cow},{cow},North,2,39,no dip now,0,0.0,0.0,0.0,7.3,19.8\n")
  expect_list(
    whole_days(files),
    "1,1,North,2,39,in a dip,2,18.2,32.7,67.0,7.3,19.8\n" + mates.join(""),
    on_sheet: [
      `class="own" x="12" y="187">33 kg in 7 days, 67 kg in all<`,
      `class="pen" x="198" y="187">7 kg in 7 days, 20 kg in all<`,
      `class="figure end own" x="922" y="24">33 kg<`,
      `class="figure end pen" x="1152" y="24">29 kg<`,
    ],
  )
}

// The first two cows come from pen A, and the others from pen B.
fn regrouped(cow: Int, ago: Int, days: Int, percent: F64) -> Milked {
  if ago < days { return Milked { pen: "New", percent } }
  Milked { pen: if cow % 10 <= 2 { "A" } else { "B" } }
}

test "with no hospital, cows who are regrouped during a drop share it" with scenarios {
  cows = pen_mates(11, 19, [23.9, 26.1, 22.7, 24.7])
  rows = """
    1,11,New,2,19,pen drop,0,0.0,0.0,0.0,32.1,32.1
    2,12,New,2,20,pen drop,0,0.0,0.0,0.0,35.3,35.3
    3,13,New,2,21,pen drop,0,0.0,0.0,0.0,30.9,30.9
    4,14,New,2,22,pen drop,0,0.0,0.0,0.0,33.8,33.8

    """

  files = textbook_files(cows, (cow, ago) => regrouped(cow, ago, days: 4, percent: 80.0))
  with_files(files, () => {
    expect run_command("list m.csv c.csv --no-hospital") == CommandResult { stdout: header + rows }
    expect run_command("sheet m.csv c.csv --no-hospital").stdout.count(">pen drop<") == 4

    // Left to guess, it takes the new pen for a hospital.
    expect run_command("list m.csv c.csv").stdout.count(",in a dip,") == 4
  })
}

test "every loss in a named hospital is her own, and other pens keep their drops" with scenarios {
  cows = pen_mates(21, 19, [25.1, 21.0, 23.0, 22.6]) + pen_mates(31, 19, [24.2, 25.3, 19.8, 25.7])
  files = textbook_files(cows, (cow, ago) => {
    if cow > 30 { return regrouped(cow, ago, days: 3, percent: 78.0) }
    Milked { pen: "Sick", percent: if ago < 3 { 80.0 } else { 100.0 } }
  })

  rows = """
    1,21,Sick,2,19,in a dip,1,8.5,25.4,25.4,0.0,0.0
    2,23,Sick,2,21,in a dip,1,7.9,23.6,23.6,0.0,0.0
    3,24,Sick,2,22,in a dip,1,7.8,23.3,23.3,0.0,0.0
    4,22,Sick,2,20,in a dip,1,7.2,21.4,21.4,0.0,0.0
    5,31,New,2,19,pen drop,0,0.0,0.0,0.0,26.9,26.9
    6,32,New,2,20,pen drop,0,0.0,0.0,0.0,28.3,28.3
    7,33,New,2,21,pen drop,0,0.0,0.0,0.0,22.3,22.3
    8,34,New,2,22,pen drop,0,0.0,0.0,0.0,29.1,29.1

    """

  with_files(files, () => {
    expect run_command("list m.csv c.csv --hospital Sick")
      == CommandResult { stdout: header + rows }
    expect run_command("sheet m.csv c.csv --hospital Sick").stdout.count(">in a dip for") == 4
    both = run_command("list m.csv c.csv --hospital New --hospital Sick")
    expect both.stdout.count(",in a dip,") == 8
  })
}

test "a hospital has to be in the records, and can't be named with --no-hospital" with scenarios {
  files = textbook_files(pen_mates(21, 5, [22.0]), (_, _) => Milked { pen: "Sick" })
  with_files(files, () => {
    command = each("list m.csv c.csv", "sheet m.csv c.csv")
    mistyped = refusal(2, "the records have no pen named Sik")
    expect run_command("{command} --hospital Sik") == mistyped
    expect run_command("{command} --hospital Sick --hospital Sik") == mistyped
    expect run_command("{command} --hospital Sick --no-hospital")
      == refusal(2, "--hospital and --no-hospital can't both be given")
  })
}

// Returns the cows on a list who have had a dip, in order of name.
fn cows_with_dips(list: CommandResult) -> List<Int> {
  expect list.exit_code == 0
  list.stdout.lines()[1..]
    .filter_map(line => {
      cells = line.split(',').list()
      if cells[6] == "0" { none } else { cells[1].to_int() }
    })
    .sorted()
}

// On a day in its drop, the herd is dealt into two pens, which may be new. The cows under `ill` go
// to the hospital on that day or up to 6 earlier, and then fall ill together.
test "once the hospitals are named, just the ill cows have dips, however the herd is regrouped" (
  seed: u8,
) with scenarios {
  set_time_limit(120s)
  var rng = random.new(seed), places = List.filled_by(24, at => at)
  rng.shuffle(edit places)
  cows = List.filled_by(24, name => TextbookCow { name, size: 22.0, days_in_milk: 36 + name })
  (ill, first_pen) = (rng.between(0, 8), rng.between(1, 3))
  (drop_days, depth) = (rng.between(4, 12), rng.between(50, 90))
  moved = rng.between(4, drop_days)
  (admitted, fell) = (moved + rng.between(0, 6), moved - rng.between(0, 1))
  files = textbook_files(cows, (cow, ago) => {
    if cow < ill and ago < admitted {
      return Milked { pen: "Sick", percent: if ago < fell { 70.0 } else { 100.0 } }
    }

    pen = if ago >= moved { cow % 3 } else { first_pen + places[cow] % 2 }
    Milked { pen: "{pen}", percent: if ago < drop_days { F64(depth) } else { 100.0 } }
  })

  option = if ill == 0 { "--no-hospital" } else { "--hospital Sick" }
  with_files(files, () => {
    expect cows_with_dips(run_command("list m.csv c.csv {option}")) == List.filled_by(ill, at => at)
  })
}

const north_unread =
  "Cows have gone unread in pen North (4 cows). Check the meters, unless they were dried off."

test "a pen whose rows have stopped is named, though its cows have left the list" with scenarios {
  sizes = [21.0, 22.0, 23.0, 24.0]
  files = textbook_files(pen_mates(41, 22, sizes) + pen_mates(51, 20, sizes), (cow, ago) => {
    if cow > 50 { return Milked { pen: "South" } }
    if ago < 14 { none } else { Milked { pen: "North" } }
  })

  rows = """
    1,51,South,2,20,no dip now,0,0.0,0.0,0.0,0.0,0.0
    2,52,South,2,21,no dip now,0,0.0,0.0,0.0,0.0,0.0
    3,53,South,2,22,no dip now,0,0.0,0.0,0.0,0.0,0.0
    4,54,South,2,23,no dip now,0,0.0,0.0,0.0,0.0,0.0

    """

  expect_list(files, rows, warning: north_unread)
}

test "a pen is named once most of its cows have had three blank days" with scenarios {
  cows = pen_mates(61, 14, [20.0, 21.0, 22.0, 23.0, 24.0, 25.0, 26.0])
  files = textbook_files(cows, (cow, ago) => {
    Milked { missed_as: if cow <= 64 and ago < 3 { "0.00" } else { none } }
  })

  rows = """
    1,61,North,2,14,no reading,0,0.0,0.0,0.0,0.0,0.0
    2,62,North,2,15,no reading,0,0.0,0.0,0.0,0.0,0.0
    3,63,North,2,16,no reading,0,0.0,0.0,0.0,0.0,0.0
    4,64,North,2,17,no reading,0,0.0,0.0,0.0,0.0,0.0
    5,65,North,2,18,no dip now,0,0.0,0.0,0.0,0.0,0.0
    6,66,North,2,19,no dip now,0,0.0,0.0,0.0,0.0,0.0
    7,67,North,2,20,no dip now,0,0.0,0.0,0.0,0.0,0.0

    """

  expect_list(files, rows, warning: north_unread)
}

test "every pen that has gone unread is named, in lines that fit the sheet" with scenarios {
  files = textbook_files(pen_mates(0, 3, List.filled(400, 22.0)), (cow, ago) => {
    if ago > 3 { return none }
    Milked { pen: "Barn {cow / 4}", missed_as: if ago < 3 { "0.00" } else { none } }
  })

  with_files(files, () => {
    picture = run_command("sheet m.csv c.csv --top 1")
    for pen in 0..100 {
      expect picture.stderr.contains("Barn {pen} (4 cows)")
      expect picture.stdout.contains("Barn {pen} (4 cows)")
    }

    lines = picture.stdout.split('>').filter(text => text.contains("(4 cows)"))
    expect lines.all(line => line.trim_suffix("</text").size <= 161)
  })
}

// North has been 20% down for 24 days. That's under half of cow 91's days, and most of the others'.
test "a long drop is no dip for the cow who calved first" with scenarios {
  cows = pen_mates(91, 55, [23.0])
    + pen_mates(92, 29, [23.5])
    + pen_mates(93, 29, [24.0, 24.5])
    + pen_mates(95, 30, [25.0])
    + pen_mates(99, 20, [22.5])
  files = textbook_files(cows, (cow, ago) => {
    if cow == 99 {
      return Milked { pen: "South", percent: if ago < 3 { 80.0 } else { 100.0 } }
    }

    Milked { pen: "North", percent: if ago < 24 { 80.0 } else { 100.0 } }
  })

  with_files(files, () => {
    expect run_command("list m.csv c.csv --top 1")
      == CommandResult { stdout: header + "1,99,South,2,20,in a dip,1,7.7,22.9,22.9,0.0,0.0\n" }
    list = run_command("list m.csv c.csv")
    expect cows_with_dips(list) == [99]
      and list.stdout.contains(",91,North,2,55,pen drop,0,0.0,0.0,0.0,")
    expect run_command("sheet m.csv c.csv").stdout.count(">in a dip for") == 1
  })
}

// North's own four cows have been 20% down for 30 days, after 6 to 9 normal ones.
test "a drop that every curve has sunk to isn't shown, but is still no dip for a newcomer"
    with scenarios {
  joined = each(0, 1, 5)
  cows = pen_mates(1, 35, [21.0, 22.0, 23.0, 24.0]) + pen_mates(5, 50, [25.0])
  files = textbook_files(cows, (cow, ago) => {
    if cow == 5 and ago >= joined { return Milked { pen: "South" } }
    Milked { pen: "North", percent: if ago < 30 { 80.0 } else { 100.0 } }
  })

  with_files(files, () => {
    list = run_command("list m.csv c.csv {each("", "--no-hospital")}")
    expect cows_with_dips(list).is_empty()
    expect list.stdout.count(",pen drop,") == if joined == 0 { 0 } else { 5 }
    expect run_command("list m.csv c.csv --alert 10") == list
  })
}

test "her own decline needs 30 days, the first and last 45 apart" with scenarios {
  cows = [(141, 17.94), (142, 22.93), (143, 22.35)].map(((name, size)) => TextbookCow {
    name,
    size,
    days_in_milk: 100,
    decline: 3.0,
  })

  files = north_files(cows, (cow, ago) => {
    is_read = match cow {
      141 => ago <= 45 and (ago <= 10 or ago >= 42 or ago % 2 == 0)
      142 => ago <= 44
      else => ago <= 84 and ago % 3 == 0
    }

    if is_read { 100.0 } else { none }
  })

  rows = """
    1,141,North,2,100,no dip now,0,0.0,0.0,0.0,0.0,0.0,3.0
    2,142,North,2,100,no dip now,0,0.0,0.0,0.0,0.0,0.0,
    3,143,North,2,100,no dip now,0,0.0,0.0,0.0,0.0,0.0,

    """

  expect_list(files, rows, "--own-decline")
}

test "a step isn't a decline" with scenarios {
  cow = TextbookCow { name: 131, size: 22.93, days_in_milk: 120 }
  expect_list(
    north_files([cow], (_, ago) => if ago < 24 { 85.0 } else { 100.0 }),
    "1,131,North,2,120,in a dip,1,5.9,41.4,144.0,0.0,0.0,0.0\n",
    "--own-decline",
  )
}

test "a decline is printed plainly, and never as -0.0" with scenarios {
  (decline, printed) = each((-0.04, "0.0"), (-0.1, "-0.1"), (-4.0, "-4.0"), (-12.0, "-8.0"))
  expect_list(
    north_files([TextbookCow { name: 7, size: 22.0, days_in_milk: 60, decline }], (_, _) => 100.0),
    "1,7,North,2,60,no dip now,0,0.0,0.0,0.0,0.0,0.0,{printed}\n",
    "--own-decline",
  )
}

test "her dips are measured from her own decline, and aren't fitted to it" with scenarios {
  cow = TextbookCow { name: 111, size: 20.03, days_in_milk: 170, decline: 5.0 }
  expect_list(
    north_files([cow], (_, ago) => if ago < 3 or 80 <= ago <= 84 { 80.0 } else { 100.0 }),
    "1,111,North,2,170,in a dip,2,4.7,14.1,45.1,0.0,0.0,5.0\n",
    "--own-decline",
  )
}

test "her own decline isn't carried into a dip that's still open" with scenarios {
  cow = TextbookCow { name: 121, size: 22.49, days_in_milk: 140, decline: 4.0 }
  expect_list(
    north_files([cow], (_, ago) => if ago < 30 { 60.0 } else { 100.0 }),
    "1,121,North,2,140,in a dip,1,13.5,94.5,405.1,0.0,0.0,4.0\n",
    "--own-decline",
  )
}

// Cow 102 misses three readings. Cow 103 is only read from day 40, and has one wild reading.
test "a cow is fading if her own decline is printed as 6.0 or more" with scenarios {
  cows = [
    TextbookCow { name: 101, size: 17.94, days_in_milk: 200, decline: 5.9 },
    TextbookCow {
      name: 102,
      size: 22.93,
      days_in_milk: 180,
      decline: each(6.0, 5.96),
      lactation: 1,
    },
    TextbookCow { name: 103, size: 22.35, days_in_milk: 220, decline: -4.0, lactation: 3 },
  ]

  files = textbook_files(cows, (cow, ago) => match (cow, ago) {
    (102, 1 | 40 | 41) => Milked { missed_as: "0.00" }
    (103, 2) => Milked { percent: 300.0 }
    (103, 181..=220) => none
    else => Milked {}
  })

  rows = """
    1,101,North,2,200,no dip now,0,0.0,0.0,0.0,0.0,0.0,5.9
    2,102,North,1,180,fading,0,0.0,0.0,0.0,0.0,0.0,6.0
    3,103,North,3,220,no dip now,0,0.0,0.0,0.0,0.0,0.0,-4.0

    """

  expect_list(files, rows, "--own-decline")
}

test "a steeper slide is held at 8.0" with scenarios {
  cow = TextbookCow { name: 151, size: 17.94, days_in_milk: 110, decline: 9.0 }
  expect_list(
    north_files([cow], (_, _) => 100.0),
    "1,151,North,2,110,fading,0,0.0,0.0,0.0,0.0,0.0,8.0\n",
    "--own-decline",
  )
}

test "--fading shows a fading cow whatever her status" with scenarios {
  cows = [
    TextbookCow { name: 161, size: 18.53, days_in_milk: 130, decline: 6.5 },
    TextbookCow { name: 162, size: 20.22, days_in_milk: 125 },
    TextbookCow { name: 163, size: 19.03, days_in_milk: 120 },
    TextbookCow { name: 164, size: 17.15, days_in_milk: 115 },
  ]

  files = north_files(cows, (cow, ago) => {
    if cows[cow - 161].days_in_milk - ago < 20 { return none }
    if ago < 12 { 80.0 } else { 100.0 }
  })

  expect_list(
    files,
    "1,161,North,2,130,pen drop,0,0.0,0.0,0.0,32.9,57.0,6.5\n",
    "--own-decline --fading",
  )
}

// Cows 2, 3 and 4 are fading, and cow 4 has just dipped. Cows 1 and 2 are in pen A, and 5 in C.
fn fading_files() -> Files {
  cows = [1, 2, 3, 4, 5].map(name => TextbookCow {
    name,
    size: 22.0,
    days_in_milk: if name == 5 { 20 } else { 55 },
    decline: if name == 1 { -3.0 } else { 7.0 },
  })

  textbook_files(cows, (cow, ago) => Milked {
    pen: ["A", "B", "C"][(cow - 1) / 2],
    percent: if cow == 4 and ago < 3 { 70.0 } else { 100.0 },
  })
}

test "--fading keeps the herd's ranks, and --pen and --top choose among those cows" with scenarios {
  with_files(fading_files(), () => {
    (options, shown) =
      each(("", "1,4 3,2 4,3"), ("--top 2", "1,4 3,2"), ("--pen A --top 1", "3,2"), ("--pen C", ""))

    list = run_command("list m.csv c.csv --own-decline --fading {options}").stdout
    expect list.starts_with(header_with_declines)
    expect list.lines()[1..].map(row => Text(row[..3])).join(" ") == shown
  })
}

test "--fading needs --own-decline" with scenarios {
  cow = TextbookCow { name: 171, size: 20.0, days_in_milk: 5 }
  with_files(north_files([cow], (_, _) => 100.0), () => {
    expect run_command("{each("list", "sheet")} m.csv c.csv --fading")
      == refusal(2, "--fading needs --own-decline")
  })
}

test "each card gives her own decline if she has one, and the key explains it" with scenarios {
  with_files(fading_files(), () => {
    cards = cards_of("--own-decline")
    expect cards[0].contains("Own decline is how much faster or slower")
    expect cards[1].contains(">in a dip for 3 days<")
    expect cards[1].contains(">Own decline: 7.0% a month faster than her group (fading)<")
    expect cards[2].contains(">Own decline: 3.0% a month slower than her group<")
    expect cards[3].contains(">fading<")
    expect cards[5].contains("Cow 5") and not cards[5].contains("Own decline")
    expect not cards_of("").any(card => card.contains("decline") or card.contains("fading"))
  })
}

test "the sheet says how many fading cows it shows, or that there are none" with scenarios {
  with_files(fading_files(), () => {
    (options, count, title) = each(
      ("--top 2", 2, "2 of 3 fading cows, most in need first"),
      ("--pen C", 0, "No cow in this pen is fading"),
      ("--as-of 2026-11-15", 0, "No cow is fading"),
    )

    cards = cards_of("--own-decline --fading {options}")
    expect cards.size == count + 1 and cards[0].contains(">{title}<")
  })
}

// Today, cow 201 is 19.5% down, 202 is 20.5% and 203 is 47%. Cow 204 is at half, but has no curve.
fn first_bad_day_files(sizes: [F64]) -> Files {
  cows = [(201, 80, 2), (202, 120, 1), (203, 60, 3), (204, 3, 2)].map(
    ((name, days_in_milk, lactation)) => TextbookCow {
      name,
      size: sizes[name - 201],
      days_in_milk,
      lactation,
    }
  )

  textbook_files(cows, (cow, ago) => {
    if ago >= 24 { return none }
    pen: Text = if cow == 204 { "Fresh" } else { pens_apart[cow - 201] }
    if ago > 0 { return Milked { pen } }
    Milked { pen, percent: [80.5, 79.5, 53.0, 50.0][cow - 201] }
  })
}

test "a cow who is short by the alert's percentage is down today, if she has a curve"
    with scenarios {
  rows = """
    1,203,East,3,60,down today,0,17.2,0.0,0.0,0.0,0.0
    2,202,South,1,120,down today,0,6.8,0.0,0.0,0.0,0.0
    3,201,North,2,80,no dip now,0,0.0,0.0,0.0,0.0,0.0
    4,204,Fresh,2,3,too few readings,0,,,,,

    """

  expect_list(first_bad_day_files([20.314, 19.402, 19.933, 20.269]), rows, "--alert 20")
}

test "without --alert, one bad day doesn't show" with scenarios {
  rows = """
    1,201,North,2,80,no dip now,0,0.0,0.0,0.0,0.0,0.0
    2,202,South,1,120,no dip now,0,0.0,0.0,0.0,0.0,0.0
    3,203,East,3,60,no dip now,0,0.0,0.0,0.0,0.0,0.0
    4,204,Fresh,2,3,too few readings,0,,,,,

    """

  expect_list(first_bad_day_files([19.561, 20.418, 20.316, 19.707]), rows)
}

// Cow 212 has been 20% down for five days. Today 211 is 25% down, 213 is 30% and 214 is 60%.
fn down_and_dipped_files() -> Files {
  cows = [(211, 13.294, 1), (212, 19.444, 2), (213, 20.383, 2), (214, 20.555, 2)].map(
    ((name, size, lactation)) => TextbookCow { name, size, days_in_milk: 100, lactation }
  )

  textbook_files(cows, (cow, ago) => {
    if ago >= 24 { return none }
    is_ill = ago == 0 or (cow == 212 and ago < 5)
    Milked {
      pen: pens_apart[cow - 211],
      percent: if is_ill { [75.0, 80.0, 70.0, 40.0][cow - 211] } else { 100.0 },
    }
  })
}

test "cows who are down today take their places among those in a dip" with scenarios {
  rows = """
    1,214,West,2,100,in a dip,1,21.8,21.8,21.8,0.0,0.0
    2,213,East,2,100,down today,0,10.8,0.0,0.0,0.0,0.0
    3,212,South,2,100,in a dip,1,6.9,34.5,34.5,0.0,0.0
    4,211,North,1,100,down today,0,5.9,0.0,0.0,0.0,0.0

    """

  expect_list(down_and_dipped_files(), rows, "--alert 20")
}

// Cow 221 was 40% down yesterday. After a dip each, 222 is 30% down today, and 223 was 12%
// yesterday.
fn relapse_files(sizes: [F64]) -> Files {
  cows = [(221, 90), (222, 140), (223, 70)].map(((name, days_in_milk)) => TextbookCow {
    name,
    size: sizes[name - 221],
    days_in_milk,
  })

  textbook_files(cows, (cow, ago) => {
    if ago >= 24 { return none }
    percent = match (cow, ago) {
      (221, 1) | (223, 4 | 5) => 60.0
      (222, 0 | 4..=6) => 70.0
      (223, 1) => 88.0
      else => 100.0
    }

    Milked { pen: pens_apart[cow - 221], percent }
  })
}

test "a recovering cow can be down today, and no earlier day counts" with scenarios {
  rows = """
    1,222,South,2,140,down today,1,9.9,30.0,30.0,0.0,0.0
    2,223,East,2,70,recovering,1,0.0,29.6,29.6,0.0,0.0
    3,221,North,2,90,no dip now,0,0.0,0.0,0.0,0.0,0.0

    """

  expect_list(relapse_files([20.406, 20.068, 20.171]), rows, "--alert 25")
}

test "--alert goes by the report's day, and a cow keeps her rank in the herd" with scenarios {
  expect_list(
    relapse_files([19.624, 20.591, 20.432]),
    "2,223,East,2,69,down today,1,4.5,30.0,30.0,0.0,0.0\n",
    "--alert 10 --as-of 2026-11-29 --pen East",
  )
}

// Cows 231 and 233 are fading. Today 231 is 30% down, and 232 is 40%.
fn down_and_fading_files() -> Files {
  cows = [(231, 19.706, 7.0), (232, 20.0, 2.0), (233, 19.939, 7.0)].map(
    ((name, size, decline)) => TextbookCow { name, size, days_in_milk: 110, decline }
  )

  textbook_files(cows, (cow, ago) => {
    if ago > 90 { return none }
    Milked {
      pen: pens_apart[cow - 231],
      percent: if ago == 0 { [70.0, 60.0, 100.0][cow - 231] } else { 100.0 },
    }
  })
}

test "she's measured from her own decline, and --fading shows her when she's down" with scenarios {
  rows = """
    2,231,North,2,110,down today,0,7.9,0.0,0.0,0.0,0.0,7.0
    3,233,East,2,110,fading,0,0.0,0.0,0.0,0.0,0.0,7.0

    """

  expect_list(down_and_fading_files(), rows, "--own-decline --alert 20 --fading")
}

test "--alert takes a whole number from 10 to 50" with scenarios {
  cow = TextbookCow { name: 241, size: 19.56, days_in_milk: 5 }
  with_files(north_files([cow], (_, _) => 100.0), () => {
    command = each("list m.csv c.csv --alert", "sheet m.csv c.csv --alert")
    for percent in [10, 50] { expect run_command("{command} {percent}").exit_code == 0 }
    for percent in ["9", "51", "0", "-20", "20.5", "20%", "many", ""] {
      refused = run_command("{command} {percent}")
      expect refused.exit_code == 2 and refused.stdout == "" and refused.stderr.contains("--alert")
    }
  })
}

test "her card says that she's down today and how much, as boldly as for a dip" with scenarios {
  with_files(down_and_dipped_files(), () => {
    unit = each("kg", "lb")
    cards = cards_of("--alert 20 --unit {unit}")
    for (card, status, amount) in [
      (cards[1], "in a dip for 1 day", "22 {unit} a day down"),
      (cards[2], "down today", "11 {unit} short"),
    ] {
      expect card.contains(`class="end strong own" x="364" y="21">` + "{status}<")
      expect card.contains(`class="end own" x="364" y="37">` + "{amount}<")
    }

    expect cards[2].contains("2. Cow 213") and not cards[2].contains("own-loss")
    expect not cards_of("").any(card => card.contains("down today") or card.contains(" short<"))
  })
}

test "a fading cow's card still says so when she's down today" with scenarios {
  with_files(down_and_fading_files(), () => {
    card = cards_of("--alert 20 --own-decline --fading")[1]
    expect [">down today<", ">8 kg short<", "(fading)<"].all(text => card.contains(text))
  })
}

// Returns the figure that stands over this caption.
fn figure_over(heading: Str, caption: Str) -> Text {
  texts = heading.split_text("</text>").map(label => Text(label.cut_last('>').1 else ""))
  texts[(texts.find(caption) else panic("no caption says {caption}")) - 1]
}

test "the heading counts the whole herd's cows who are down today, apart from those in a dip"
    with scenarios {
  with_files(down_and_dipped_files(), () => {
    (percent, count) = each((20, "2"), (28, "1"), (50, "0"))
    heading = cards_of("--alert {percent} {each("", "--top 1", "--pen South")}")[0]
    expect figure_over(heading, "down today by {percent}% or more") == count
    expect figure_over(heading, "in a dip now") == "2"
    expect figure_over(heading, "lost in dips, last 7 days") == "56 kg"
  })
}

// Cow 203 is 40% down today, but the evening's rows may not be in.
fn half_milked_files(lacks_evening: Bool) -> Files {
  cows =
    List.filled_by(4, at => TextbookCow { name: 201 + at, size: 20.0, days_in_milk: 60 + 10 * at })
  textbook_files(cows, (cow, ago) => {
    if ago >= 8 { return none }
    percent = if cow == 203 and ago == 0 { 60.0 } else { 100.0 }
    Milked { pen: "North", percent, milkings: 2, lacks_last_row: lacks_evening and ago == 0 }
  })
}

test "--alert warns of a pen that it couldn't check" with scenarios {
  rows = """
    1,201,North,2,60,no dip now,0,0.0,0.0,0.0,0.0,0.0
    2,202,North,2,70,no dip now,0,0.0,0.0,0.0,0.0,0.0
    3,203,North,2,80,no dip now,0,0.0,0.0,0.0,0.0,0.0
    4,204,North,2,90,no dip now,0,0.0,0.0,0.0,0.0,0.0

    """

  warning = "Cows were not checked for the alert in pen North (4 cows), "
    + "since they have no complete day on 2026-11-30. To check an earlier day, pass it as --as-of."
  stderr = "milksheet: {warning}\n"
  with_files(half_milked_files(lacks_evening: true), () => {
    expect run_command("list m.csv c.csv --alert 20")
      == CommandResult { stdout: header + rows, stderr }
    expect run_command("list m.csv c.csv") == CommandResult { stdout: header + rows }
    expect run_command("list m.csv c.csv --alert 20 --as-of 2026-11-29").stderr == ""
    picture = run_command("sheet m.csv c.csv --alert 20 --top 1")
    expect picture.stderr == stderr and picture.stdout.count(">{warning}<") == 1
  })
}

test "one row that's dated a day late leaves its pen not checked" with scenarios {
  files = half_milked_files(lacks_evening: false)
  with_files(files, () => {
    whole = run_command("list m.csv c.csv --alert 20")
    expect whole.stderr == "" and whole.stdout.contains("1,203,North,2,80,down today,")
    write_file("m.csv", files.records + "201,2026-12-01,1,North,18.0\n")
    late = run_command("list m.csv c.csv --alert 20")
    expect late.exit_code == 0
      and late.stderr.contains("not checked")
      and late.stderr.contains("2026-12-01")
  })
}

// She's alone in South, and heads the list just if no other cow has lost any milk of her own.
const bystander = TextbookCow { name: 100, size: 20.0, days_in_milk: 70 }

fn bystander_day(ago: Int) -> Milked? {
  if ago < 10 { Milked { pen: "South" } } else { none }
}

// Her curve is rounded up to a hundredth, which comes to 0.1 kg over the days of the drop.
test "a cow who milks normally through her pen's long drop has no dip" with scenarios {
  files = textbook_files([bystander] + staggered(101, 8, 50, apart: 12), (cow, ago) => {
    if cow == 100 { return bystander_day(ago) }
    if ago >= 42 { return none }
    Milked { pen: "North", percent: if cow != 102 and 7 <= ago < 22 { 80.0 } else { 100.0 } }
  })

  expect_list(files, "1,100,South,2,70,no dip now,0,0.0,0.0,0.0,0.0,0.0\n", "--top 1")
  with_files(files, () => {
    expect run_command("list m.csv c.csv").stdout
      .contains(",102,North,2,62,no dip now,0,0.0,0.0,0.0,0.0,0.1\n")
  })
}

// Cows 301 and 302 had 22 days that were 15% higher. 302 has since fallen, and 303 once did.
test "a spell of high readings makes no loss of her normal days, and hides no dip" with scenarios {
  cows = List.filled_by(3, at => TextbookCow {
    name: 301 + at,
    size: [20.0, 20.029, 20.011][at],
    days_in_milk: 110 + 10 * at,
  })

  files = textbook_files(cows, (cow, ago) => {
    if ago >= 70 { return none }
    percent = match (cow, ago) {
      (301 | 302, 8..=29) => 115.0
      (302, 0..=2) => 70.0
      (303, 46..=49) => 80.0
      else => 100.0
    }

    Milked { pen: pens_apart[cow - 301], percent }
  })

  rows = """
    1,302,South,2,120,in a dip,1,10.3,30.9,30.9,0.0,0.0
    2,303,East,2,130,no dip now,1,0.0,0.0,29.0,0.0,0.0
    3,301,North,2,110,no dip now,0,0.0,0.0,0.0,0.0,0.0

    """

  expect_list(files, rows)
}

test "a whole pen's spell of high readings makes no drop of its normal milk" with scenarios {
  files = north_files(staggered(311, 4, 60, apart: 10), (_, ago) => {
    if ago >= 42 { none } else if 7 <= ago < 22 { 115.0 } else { 100.0 }
  })

  rows = """
    1,311,North,2,60,no dip now,0,0.0,0.0,0.0,0.0,0.0
    2,312,North,2,70,no dip now,0,0.0,0.0,0.0,0.0,0.0
    3,313,North,2,80,no dip now,0,0.0,0.0,0.0,0.0,0.0
    4,314,North,2,90,no dip now,0,0.0,0.0,0.0,0.0,0.0

    """

  expect_list(files, rows)
}

// Late slides to 20% down over the last 80 days. Six days ago cow 421 was moved there, and so was
// 422, who has fallen by 40% more, if she's in the herd.
fn slide_files(has_ill_cow: Bool) -> Files {
  cows = [bystander]
    + staggered(401, 4, 110, apart: 10)
    + staggered(411, 5, 200, apart: 10)
    + staggered(421, 1 + Int(has_ill_cow), 155, apart: 10)
  textbook_files(cows, (cow, ago) => {
    if cow == 100 { return bystander_day(ago) }
    if ago >= 100 { return none }
    if cow < 411 or (cow > 420 and ago >= 6) { return Milked { pen: "Early" } }
    percent = (100.0 - 0.25 * F64(max(80 - ago, 0))) * if cow == 422 { 0.6 } else { 1.0 }
    Milked { pen: "Late", percent }
  })
}

test "a cow who is moved into a pen that has slid slowly has no dip" with scenarios {
  expect_list(
    slide_files(has_ill_cow: false),
    "1,100,South,2,70,no dip now,0,0.0,0.0,0.0,0.0,0.0\n",
    "--no-hospital --top 1",
  )
}

test "of the cows who are moved into a slow slide, just one who falls further has a dip"
    with scenarios {
  files = slide_files(has_ill_cow: true)
  expect_list(
    files,
    "2,100,South,2,70,no dip now,0,0.0,0.0,0.0,0.0,0.0,\n",
    "--own-decline --no-hospital --pen South",
  )
  with_files(files, () => {
    expect cows_with_dips(run_command("list m.csv c.csv --no-hospital {each("", "--own-decline")}"))
      == [422]
  })
}
