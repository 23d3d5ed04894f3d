// The option --alert, which marks a cow on her first bad day.
import server/scenarios { CommandResult, run_command, write_file }
import ./helpers {
  Files, Milked, TextbookCow, cards_of, expect_list, header, north_files, pens_apart,
  textbook_files, with_files,
}

test "--alert takes a whole number from 10 to 50" with scenarios {
  cow = TextbookCow { name: 241, size: 19.56, days_in_milk: 5 }
  with_files(north_files([cow], (_, _) => 100.0), () => {
    command = each("list m.csv c.csv --alert", "sheet m.csv c.csv --alert")
    for percent in [10, 50] { expect run_command("{command} {percent}").exit_code == 0 }
    for percent in ["9", "51", "0", "-20", "20.5", "20%", "many", ""] {
      refused = run_command("{command} {percent}")
      expect refused.exit_code == 2 and refused.stdout == "" and refused.stderr.contains("--alert")
    }
  })
}

// Today, cow 201 is 19.5% down, 202 is 20.5% and 203 is 47%. Cow 204 is at half, but has no curve.
fn first_bad_day_files(sizes: [F64]) -> Files {
  cows = [(201, 80, 2), (202, 120, 1), (203, 60, 3), (204, 3, 2)].map(
    ((name, days_in_milk, lactation)) => TextbookCow {
      name,
      size: sizes[name - 201],
      days_in_milk,
      lactation,
    }
  )

  textbook_files(cows, (cow, ago) => {
    if ago >= 24 { return none }
    pen: Text = if cow == 204 { "Fresh" } else { pens_apart[cow - 201] }
    if ago > 0 { return Milked { pen } }
    Milked { pen, percent: [80.5, 79.5, 53.0, 50.0][cow - 201] }
  })
}

test "a cow who is short by the alert's percentage is down today, if she has a curve"
    with scenarios {
  rows = """
    1,203,East,3,60,down today,0,17.2,0.0,0.0,0.0,0.0
    2,202,South,1,120,down today,0,6.8,0.0,0.0,0.0,0.0
    3,201,North,2,80,no dip now,0,0.0,0.0,0.0,0.0,0.0
    4,204,Fresh,2,3,too few readings,0,,,,,

    """

  expect_list(first_bad_day_files([20.314, 19.402, 19.933, 20.269]), rows, "--alert 20")
}

test "without --alert, one bad day doesn't show" with scenarios {
  rows = """
    1,201,North,2,80,no dip now,0,0.0,0.0,0.0,0.0,0.0
    2,202,South,1,120,no dip now,0,0.0,0.0,0.0,0.0,0.0
    3,203,East,3,60,no dip now,0,0.0,0.0,0.0,0.0,0.0
    4,204,Fresh,2,3,too few readings,0,,,,,

    """

  expect_list(first_bad_day_files([19.561, 20.418, 20.316, 19.707]), rows)
}

// Cow 212 has been 20% down for five days. Today 211 is 25% down, 213 is 30% and 214 is 60%.
fn down_and_dipped_files() -> Files {
  cows = [(211, 13.294, 1), (212, 19.444, 2), (213, 20.383, 2), (214, 20.555, 2)].map(
    ((name, size, lactation)) => TextbookCow { name, size, days_in_milk: 100, lactation }
  )

  textbook_files(cows, (cow, ago) => {
    if ago >= 24 { return none }
    is_ill = ago == 0 or (cow == 212 and ago < 5)
    Milked {
      pen: pens_apart[cow - 211],
      percent: if is_ill { [75.0, 80.0, 70.0, 40.0][cow - 211] } else { 100.0 },
    }
  })
}

test "cows who are down today take their places among those in a dip" with scenarios {
  rows = """
    1,214,West,2,100,in a dip,1,21.8,21.8,21.8,0.0,0.0
    2,213,East,2,100,down today,0,10.8,0.0,0.0,0.0,0.0
    3,212,South,2,100,in a dip,1,6.9,34.5,34.5,0.0,0.0
    4,211,North,1,100,down today,0,5.9,0.0,0.0,0.0,0.0

    """

  expect_list(down_and_dipped_files(), rows, "--alert 20")
}

// Cow 221 was 40% down yesterday. After a dip each, 222 is 30% down today, and 223 was 12%
// yesterday.
fn relapse_files(sizes: [F64]) -> Files {
  cows = [(221, 90), (222, 140), (223, 70)].map(((name, days_in_milk)) => TextbookCow {
    name,
    size: sizes[name - 221],
    days_in_milk,
  })

  textbook_files(cows, (cow, ago) => {
    if ago >= 24 { return none }
    percent = match (cow, ago) {
      (221, 1) | (223, 4 | 5) => 60.0
      (222, 0 | 4..=6) => 70.0
      (223, 1) => 88.0
      else => 100.0
    }

    Milked { pen: pens_apart[cow - 221], percent }
  })
}

test "a recovering cow can be down today, and no earlier day counts" with scenarios {
  rows = """
    1,222,South,2,140,down today,1,9.9,30.0,30.0,0.0,0.0
    2,223,East,2,70,recovering,1,0.0,29.6,29.6,0.0,0.0
    3,221,North,2,90,no dip now,0,0.0,0.0,0.0,0.0,0.0

    """

  expect_list(relapse_files([20.406, 20.068, 20.171]), rows, "--alert 25")
}

test "--alert goes by the report's day, and a cow keeps her rank in the herd" with scenarios {
  expect_list(
    relapse_files([19.624, 20.591, 20.432]),
    "2,223,East,2,69,down today,1,4.5,30.0,30.0,0.0,0.0\n",
    "--alert 10 --as-of 2026-11-29 --pen East",
  )
}

// Cows 231 and 233 are fading. Today 231 is 30% down, and 232 is 40%.
fn down_and_fading_files() -> Files {
  cows = [(231, 19.706, 7.0), (232, 20.0, 2.0), (233, 19.939, 7.0)].map(
    ((name, size, decline)) => TextbookCow { name, size, days_in_milk: 110, decline }
  )

  textbook_files(cows, (cow, ago) => {
    if ago > 90 { return none }
    Milked {
      pen: pens_apart[cow - 231],
      percent: if ago == 0 { [70.0, 60.0, 100.0][cow - 231] } else { 100.0 },
    }
  })
}

test "she's measured from her own decline, and --fading shows her when she's down" with scenarios {
  rows = """
    2,231,North,2,110,down today,0,7.9,0.0,0.0,0.0,0.0,7.0
    3,233,East,2,110,fading,0,0.0,0.0,0.0,0.0,0.0,7.0

    """

  expect_list(down_and_fading_files(), rows, "--own-decline --alert 20 --fading")
}

test "her card says that she's down today and how much, as boldly as for a dip" with scenarios {
  with_files(down_and_dipped_files(), () => {
    unit = each("kg", "lb")
    cards = cards_of("--alert 20 --unit {unit}")
    for (card, status, amount) in [
      (cards[1], "in a dip for 1 day", "22 {unit} a day down"),
      (cards[2], "down today", "11 {unit} short"),
    ] {
      expect card.contains(`class="end strong own" x="364" y="21">` + "{status}<")
      expect card.contains(`class="end own" x="364" y="37">` + "{amount}<")
    }

    expect cards[2].contains("2. Cow 213") and not cards[2].contains("own-loss")
    expect not cards_of("").any(card => card.contains("down today") or card.contains(" short<"))
  })
}

test "a fading cow's card still says so when she's down today" with scenarios {
  with_files(down_and_fading_files(), () => {
    card = cards_of("--alert 20 --own-decline --fading")[1]
    expect [">down today<", ">8 kg short<", "(fading)<"].all(text => card.contains(text))
  })
}

// Returns the figure that stands over this caption.
fn figure_over(heading: Str, caption: Str) -> Text {
  texts = heading.split_text("</text>").map(label => Text(label.cut_last('>').1 else ""))
  texts[(texts.find(caption) else panic("no caption says {caption}")) - 1]
}

test "the heading counts the whole herd's cows who are down today, apart from those in a dip"
    with scenarios {
  with_files(down_and_dipped_files(), () => {
    (percent, count) = each((20, "2"), (28, "1"), (50, "0"))
    heading = cards_of("--alert {percent} {each("", "--top 1", "--pen South")}")[0]
    expect figure_over(heading, "down today by {percent}% or more") == count
    expect figure_over(heading, "in a dip now") == "2"
    expect figure_over(heading, "lost in dips, last 7 days") == "56 kg"
  })
}

// Cow 203 is 40% down today, but the evening's rows may not be in.
fn half_milked_files(lacks_evening: Bool) -> Files {
  cows =
    List.filled_by(4, at => TextbookCow { name: 201 + at, size: 20.0, days_in_milk: 60 + 10 * at })
  textbook_files(cows, (cow, ago) => {
    if ago >= 8 { return none }
    percent = if cow == 203 and ago == 0 { 60.0 } else { 100.0 }
    Milked { pen: "North", percent, milkings: 2, lacks_last_row: lacks_evening and ago == 0 }
  })
}

test "--alert warns of a pen that it couldn't check" with scenarios {
  rows = """
    1,201,North,2,60,no dip now,0,0.0,0.0,0.0,0.0,0.0
    2,202,North,2,70,no dip now,0,0.0,0.0,0.0,0.0,0.0
    3,203,North,2,80,no dip now,0,0.0,0.0,0.0,0.0,0.0
    4,204,North,2,90,no dip now,0,0.0,0.0,0.0,0.0,0.0

    """

  warning = "Cows were not checked for the alert in pen North (4 cows), "
    + "since they have no complete day on 2026-11-30. To check an earlier day, pass it as --as-of."
  stderr = "milksheet: {warning}\n"
  with_files(half_milked_files(lacks_evening: true), () => {
    expect run_command("list m.csv c.csv --alert 20")
      == CommandResult { stdout: header + rows, stderr }
    expect run_command("list m.csv c.csv") == CommandResult { stdout: header + rows }
    expect run_command("list m.csv c.csv --alert 20 --as-of 2026-11-29").stderr == ""
    picture = run_command("sheet m.csv c.csv --alert 20 --top 1")
    expect picture.stderr == stderr and picture.stdout.count(">{warning}<") == 1
  })
}

test "one row that's dated a day late leaves its pen not checked" with scenarios {
  files = half_milked_files(lacks_evening: false)
  with_files(files, () => {
    whole = run_command("list m.csv c.csv --alert 20")
    expect whole.stderr == "" and whole.stdout.contains("1,203,North,2,80,down today,")
    write_file("m.csv", files.records + "201,2026-12-01,1,North,18.0\n")
    late = run_command("list m.csv c.csv --alert 20")
    expect late.exit_code == 0
      and late.stderr.contains("not checked")
      and late.stderr.contains("2026-12-01")
  })
}
