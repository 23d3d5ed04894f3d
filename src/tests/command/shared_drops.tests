// A drop or a slide that she shares with her pen is never her own, unless it's a hospital.
import random
import server/scenarios { CommandResult, run_command }
import ./helpers {
  Files, Milked, TextbookCow, expect_list, header, north_files, pen_mates, refusal, staggered,
  textbook_files, whole_days, with_files,
}

// The pen was 20% down 29, 28 and 1 days ago. Cow 1 was also at half 19 and 18 days ago, and on the
// last two days.
test "her own losses and her pen's are kept apart on the list and the sheet" with scenarios {
  cows = [1, 2, 3, 4].map(name => TextbookCow { name, size: 20.0, days_in_milk: 39 })
  files = north_files(cows, (cow, ago) => {
    pen = if ago is 1 | 28 | 29 { 80.0 } else { 100.0 }
    if cow == 1 and ago is 0 | 1 | 18 | 19 { pen / 2.0 } else { pen }
  })

  mates = [2, 3, 4].map(cow => "{cow},{cow},North,2,39,no dip now,0,0.0,0.0,0.0,7.3,19.8\n")
  expect_list(
    whole_days(files),
    "1,1,North,2,39,in a dip,2,18.2,32.7,67.0,7.3,19.8\n" + mates.join(""),
    on_sheet: [
      `class="own" x="12" y="187">33 kg in 7 days, 67 kg in all<`,
      `class="pen" x="198" y="187">7 kg in 7 days, 20 kg in all<`,
      `class="figure end own" x="922" y="24">33 kg<`,
      `class="figure end pen" x="1152" y="24">29 kg<`,
    ],
  )
}

// Returns the cows on a list who have had a dip, in order of name.
fn cows_with_dips(list: CommandResult) -> List<Int> {
  expect list.exit_code == 0
  list.stdout.lines()[1..]
    .filter_map(line => {
      cells = line.split(',').list()
      if cells[6] == "0" { none } else { cells[1].to_int() }
    })
    .sorted()
}

// North has been 20% down for 24 days. That's under half of cow 91's days, and most of the others'.
test "a long drop is no dip for the cow who calved first" with scenarios {
  cows = pen_mates(91, 55, [23.0])
    + pen_mates(92, 29, [23.5])
    + pen_mates(93, 29, [24.0, 24.5])
    + pen_mates(95, 30, [25.0])
    + pen_mates(99, 20, [22.5])
  files = textbook_files(cows, (cow, ago) => {
    if cow == 99 {
      return Milked { pen: "South", percent: if ago < 3 { 80.0 } else { 100.0 } }
    }

    Milked { pen: "North", percent: if ago < 24 { 80.0 } else { 100.0 } }
  })

  with_files(files, () => {
    expect run_command("list m.csv c.csv --top 1")
      == CommandResult { stdout: header + "1,99,South,2,20,in a dip,1,7.7,22.9,22.9,0.0,0.0\n" }
    list = run_command("list m.csv c.csv")
    expect cows_with_dips(list) == [99]
      and list.stdout.contains(",91,North,2,55,pen drop,0,0.0,0.0,0.0,")
    expect run_command("sheet m.csv c.csv").stdout.count(">in a dip for") == 1
  })
}

// North's own four cows have been 20% down for 30 days, after 6 to 9 normal ones.
test "a drop that every curve has sunk to isn't shown, but is still no dip for a newcomer"
    with scenarios {
  joined = each(0, 1, 5)
  cows = pen_mates(1, 35, [21.0, 22.0, 23.0, 24.0]) + pen_mates(5, 50, [25.0])
  files = textbook_files(cows, (cow, ago) => {
    if cow == 5 and ago >= joined { return Milked { pen: "South" } }
    Milked { pen: "North", percent: if ago < 30 { 80.0 } else { 100.0 } }
  })

  with_files(files, () => {
    list = run_command("list m.csv c.csv {each("", "--no-hospital")}")
    expect cows_with_dips(list).is_empty()
    expect list.stdout.count(",pen drop,") == if joined == 0 { 0 } else { 5 }
    expect run_command("list m.csv c.csv --alert 10") == list
  })
}

// She's alone in South, and heads the list just if no other cow has lost any milk of her own.
const bystander = TextbookCow { name: 100, size: 20.0, days_in_milk: 70 }

fn bystander_day(ago: Int) -> Milked? {
  if ago < 10 { Milked { pen: "South" } } else { none }
}

// Her curve is rounded up to a hundredth, which comes to 0.1 kg over the days of the drop.
test "a cow who milks normally through her pen's long drop has no dip" with scenarios {
  files = textbook_files([bystander] + staggered(101, 8, 50, apart: 12), (cow, ago) => {
    if cow == 100 { return bystander_day(ago) }
    if ago >= 42 { return none }
    Milked { pen: "North", percent: if cow != 102 and 7 <= ago < 22 { 80.0 } else { 100.0 } }
  })

  expect_list(files, "1,100,South,2,70,no dip now,0,0.0,0.0,0.0,0.0,0.0\n", "--top 1")
  with_files(files, () => {
    expect run_command("list m.csv c.csv").stdout
      .contains(",102,North,2,62,no dip now,0,0.0,0.0,0.0,0.0,0.1\n")
  })
}

// The first two cows come from pen A, and the others from pen B.
fn regrouped(cow: Int, ago: Int, days: Int, percent: F64) -> Milked {
  if ago < days { return Milked { pen: "New", percent } }
  Milked { pen: if cow % 10 <= 2 { "A" } else { "B" } }
}

test "with no hospital, cows who are regrouped during a drop share it" with scenarios {
  cows = pen_mates(11, 19, [23.9, 26.1, 22.7, 24.7])
  rows = """
    1,11,New,2,19,pen drop,0,0.0,0.0,0.0,32.1,32.1
    2,12,New,2,20,pen drop,0,0.0,0.0,0.0,35.3,35.3
    3,13,New,2,21,pen drop,0,0.0,0.0,0.0,30.9,30.9
    4,14,New,2,22,pen drop,0,0.0,0.0,0.0,33.8,33.8

    """

  files = textbook_files(cows, (cow, ago) => regrouped(cow, ago, days: 4, percent: 80.0))
  with_files(files, () => {
    expect run_command("list m.csv c.csv --no-hospital") == CommandResult { stdout: header + rows }
    expect run_command("sheet m.csv c.csv --no-hospital").stdout.count(">pen drop<") == 4

    // Left to guess, it takes the new pen for a hospital.
    expect run_command("list m.csv c.csv").stdout.count(",in a dip,") == 4
  })
}

test "every loss in a named hospital is her own, and other pens keep their drops" with scenarios {
  cows = pen_mates(21, 19, [25.1, 21.0, 23.0, 22.6]) + pen_mates(31, 19, [24.2, 25.3, 19.8, 25.7])
  files = textbook_files(cows, (cow, ago) => {
    if cow > 30 { return regrouped(cow, ago, days: 3, percent: 78.0) }
    Milked { pen: "Sick", percent: if ago < 3 { 80.0 } else { 100.0 } }
  })

  rows = """
    1,21,Sick,2,19,in a dip,1,8.5,25.4,25.4,0.0,0.0
    2,23,Sick,2,21,in a dip,1,7.9,23.6,23.6,0.0,0.0
    3,24,Sick,2,22,in a dip,1,7.8,23.3,23.3,0.0,0.0
    4,22,Sick,2,20,in a dip,1,7.2,21.4,21.4,0.0,0.0
    5,31,New,2,19,pen drop,0,0.0,0.0,0.0,26.9,26.9
    6,32,New,2,20,pen drop,0,0.0,0.0,0.0,28.3,28.3
    7,33,New,2,21,pen drop,0,0.0,0.0,0.0,22.3,22.3
    8,34,New,2,22,pen drop,0,0.0,0.0,0.0,29.1,29.1

    """

  with_files(files, () => {
    expect run_command("list m.csv c.csv --hospital Sick")
      == CommandResult { stdout: header + rows }
    expect run_command("sheet m.csv c.csv --hospital Sick").stdout.count(">in a dip for") == 4
    both = run_command("list m.csv c.csv --hospital New --hospital Sick")
    expect both.stdout.count(",in a dip,") == 8
  })
}

test "a hospital has to be in the records, and can't be named with --no-hospital" with scenarios {
  files = textbook_files(pen_mates(21, 5, [22.0]), (_, _) => Milked { pen: "Sick" })
  with_files(files, () => {
    command = each("list m.csv c.csv", "sheet m.csv c.csv")
    mistyped = refusal(2, "the records have no pen named Sik")
    expect run_command("{command} --hospital Sik") == mistyped
    expect run_command("{command} --hospital Sick --hospital Sik") == mistyped
    expect run_command("{command} --hospital Sick --no-hospital")
      == refusal(2, "--hospital and --no-hospital can't both be given")
  })
}

// On a day in its drop, the herd is dealt into two pens, which may be new. The cows under `ill` go
// to the hospital on that day or up to 6 earlier, and then fall ill together.
test "once the hospitals are named, just the ill cows have dips, however the herd is regrouped" (
  seed: u8,
) with scenarios {
  set_time_limit(120s)
  var rng = random.new(seed), places = List.filled_by(24, at => at)
  rng.shuffle(edit places)
  cows = List.filled_by(24, name => TextbookCow { name, size: 22.0, days_in_milk: 36 + name })
  (ill, first_pen) = (rng.between(0, 8), rng.between(1, 3))
  (drop_days, depth) = (rng.between(4, 12), rng.between(50, 90))
  moved = rng.between(4, drop_days)
  (admitted, fell) = (moved + rng.between(0, 6), moved - rng.between(0, 1))
  files = textbook_files(cows, (cow, ago) => {
    if cow < ill and ago < admitted {
      return Milked { pen: "Sick", percent: if ago < fell { 70.0 } else { 100.0 } }
    }

    pen = if ago >= moved { cow % 3 } else { first_pen + places[cow] % 2 }
    Milked { pen: "{pen}", percent: if ago < drop_days { F64(depth) } else { 100.0 } }
  })

  option = if ill == 0 { "--no-hospital" } else { "--hospital Sick" }
  with_files(files, () => {
    expect cows_with_dips(run_command("list m.csv c.csv {option}")) == List.filled_by(ill, at => at)
  })
}

// Late slides to 20% down over the last 80 days. Six days ago cow 421 was moved there, and so was
// 422, who has fallen by 40% more, if she's in the herd.
fn slide_files(has_ill_cow: Bool) -> Files {
  cows = [bystander]
    + staggered(401, 4, 110, apart: 10)
    + staggered(411, 5, 200, apart: 10)
    + staggered(421, 1 + Int(has_ill_cow), 155, apart: 10)
  textbook_files(cows, (cow, ago) => {
    if cow == 100 { return bystander_day(ago) }
    if ago >= 100 { return none }
    if cow < 411 or (cow > 420 and ago >= 6) { return Milked { pen: "Early" } }
    percent = (100.0 - 0.25 * F64(max(80 - ago, 0))) * if cow == 422 { 0.6 } else { 1.0 }
    Milked { pen: "Late", percent }
  })
}

test "a cow who is moved into a pen that has slid slowly has no dip" with scenarios {
  expect_list(
    slide_files(has_ill_cow: false),
    "1,100,South,2,70,no dip now,0,0.0,0.0,0.0,0.0,0.0\n",
    "--no-hospital --top 1",
  )
}

test "of the cows who are moved into a slow slide, just one who falls further has a dip"
    with scenarios {
  files = slide_files(has_ill_cow: true)
  expect_list(
    files,
    "2,100,South,2,70,no dip now,0,0.0,0.0,0.0,0.0,0.0,\n",
    "--own-decline --no-hospital --pen South",
  )
  with_files(files, () => {
    expect cows_with_dips(run_command("list m.csv c.csv --no-hospital {each("", "--own-decline")}"))
      == [422]
  })
}
