// These tests run the real main on a simulated machine.
import server/scenarios { CommandResult, read_file, run_command, write_file }

const calvings = """
  cow,date,lactation
  Ada,2025-06-01,1
  Ada,2026-08-01,2
  Bea,2026-08-01,1
  Cat,2026-09-28,3

  """

// Bea drops to half on the last two days. Ada misses a reading in each of the three ways.
fn milkings() -> Text {
  var text = "cow,date,milking,pen,milk\nAda,2026-01-05,1,North,9\nCat,2026-09-30,1,Fresh,8\n"
  for day in 21..=30 {
    for milking in 1..=2 {
      text += "Bea,2026-09-{day},{milking},South,{if day >= 29 { 8 } else { 16 }}\n"
      milk = match (day, milking) {
        (26, 2) => continue
        (27, 1) => ""
        (28, 2) => "0"
        else => "20"
      }

      text += "Ada,2026-09-{day},{milking},North,{milk}\n"
    }
  }

  text
}

fn with_tool(scene: fn()) {
  scenarios.run(main, autostart: false, files: [("m.csv", milkings()), ("c.csv", calvings)], scene)
}

const header = "rank,cow,pen,lactation,days_in_milk,status,dips,"
  + "own_latest_kg,own_week_kg,own_total_kg,pen_week_kg,pen_total_kg\n"

const bea = "1,Bea,South,1,60,in a dip,1,16.0,32.0,32.0,0.0,0.0\n"
const ada = "2,Ada,North,2,60,no dip now,0,0.0,0.0,0.0,0.0,0.0\n"
const cat = "3,Cat,Fresh,3,2,too few readings,0,,,,,\n"

fn refusal(exit_code: Int, message: Str) -> CommandResult {
  CommandResult { exit_code, stderr: "milksheet: {message}\n" }
}

test "the list has every cow in milk, the most in need first" with scenarios {
  with_tool(() => {
    expect run_command("list m.csv c.csv") == CommandResult { stdout: header + bea + ada + cat }
  })
}

test "options choose the cows, the day and the unit" with scenarios {
  with_tool(() => {
    expect run_command("list m.csv c.csv --top 1").stdout == header + bea
    expect run_command("list m.csv c.csv --pen North").stdout == header + ada
    expect run_command("list m.csv c.csv --unit lb --top 1").stdout
      == header.replace("kg", "lb") + bea
    expect run_command("list m.csv c.csv --as-of 2026-09-28 --pen South").stdout
      == header + "2,Bea,South,1,58,no dip now,0,0.0,0.0,0.0,0.0,0.0\n"
    expect run_command("list m.csv c.csv --milkings 3 --milkings South=2 --top 2").stdout
      == header + bea + "2,Ada,North,2,60,too few readings,0,,,,,\n"
  })
}

test "the output can be saved, but not over an input" with scenarios {
  with_tool(() => {
    expect run_command("list m.csv c.csv -o out.csv") == CommandResult {}
    expect read_file("out.csv") == header + bea + ada + cat
    expect run_command("list m.csv c.csv -o ./c.csv") == refusal(2, "--out is one of the inputs")
    expect run_command("list m.csv c.csv -o none/out.csv").exit_code == 3
  })
}

test "a record with no calving is refused, unless it's to be skipped" with scenarios {
  with_tool(() => {
    write_file("m.csv", milkings() + "Dot,2026-09-30,1,North,9\n")
    expect run_command("list m.csv c.csv") == refusal(
      1,
      "m.csv, line 43: cow Dot has no calving on or before this date. Add it, or pass "
        + "--skip-unmatched to leave out 1 such record",
    )

    warning = "Left out 1 record with no calving, the first for cow Dot on line 43."
    expect run_command("list m.csv c.csv --skip-unmatched")
      == CommandResult { stdout: header + bea + ada + cat, stderr: "milksheet: {warning}\n" }
    expect run_command("sheet m.csv c.csv --skip-unmatched").stdout.contains(warning)
  })
}

test "bad data and bad commands are refused" with scenarios {
  with_tool(() => {
    expect run_command("list c.csv m.csv")
      == refusal(1, "m.csv, line 2: the header has no column named lactation")
    expect run_command("list m.csv c.csv --as-of 2020-01-01")
      == refusal(1, "m.csv has no records to report on")
    expect run_command("list x c.csv") == refusal(2, "\"x\": no such file or folder")
    expect run_command("list m.csv c.csv --pen West")
      == refusal(2, "the records have no pen named West")
    expect run_command("list m.csv c.csv --milkings North=0").exit_code == 2

    write_file("m.csv", milkings() + "Cat,2026-09-30,1,Fresh,9\n")
    expect run_command("list m.csv c.csv")
      == refusal(1, "m.csv, line 43: line 3 has a different record of the same milking")
  })
}

test "a sample depends only on its seed" with scenarios {
  with_tool(() => {
    for arguments in ["a", "b", "c --seed 2"] {
      expect run_command("sample {arguments} --cows 4 --days 9") == CommandResult {}
    }

    expect read_file("a/milkings.csv") == read_file("b/milkings.csv")
    expect read_file("a/milkings.csv") != read_file("c/milkings.csv")
  })
}

test "a sample never replaces records" with scenarios {
  with_tool(() => {
    write_file("./calvings.csv", "real")
    expect run_command("sample .").exit_code == 3
    expect read_file("calvings.csv") == "real" and read_file("milkings.csv") is none
  })
}

test "the sheet has a card for each cow, the most in need first" with scenarios {
  with_tool(() => {
    cards =
      run_command("sheet m.csv c.csv").stdout.split_text(`<g class="card"`).map(card => Text(card))
    expect cards.size == 4 and cards[0].contains("2026-09-30 · 3 cows in milk")
    for text in [
      "1. Cow Bea",
      "in a dip for 2 days",
      "16 kg a day down",
      "32 kg in 7 days, 32 kg in all",
      "own-loss",
    ] {
      expect cards[1].contains(text)
    }

    expect cards[2].contains("2. Cow Ada") and cards[2].contains("missed")
    expect not cards[2].contains("-loss")
    expect cards[3].contains("3. Cow Cat") and cards[3].contains("Her losses are unknown")
  })
}

test "a name can't break the picture" with scenarios {
  with_tool(() => {
    write_file("m.csv", milkings().replace("Bea", "<b>&\u{1}"))
    write_file("c.csv", calvings.replace("Bea", "<b>&\u{1}"))
    expect run_command("sheet m.csv c.csv").stdout.contains("Cow &lt;b&gt;&amp;\u{fffd}<")
  })
}

test "a herd with no cow in milk still gets a sheet" with scenarios {
  with_tool(() => {
    expect run_command("sheet m.csv c.csv --as-of 2027-09-30").stdout.contains("No cow is in milk")
  })
}
