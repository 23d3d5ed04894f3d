// The commands, their general options and their refusals.
import server/scenarios { CommandResult, read_file, run_command, write_file }
import ./helpers { ada, bea, cat, header, milkings, refusal, with_tool }

test "the list has every cow in milk, the most in need first" with scenarios {
  with_tool(() => {
    expect run_command("list m.csv c.csv") == CommandResult { stdout: header + bea + ada + cat }
  })
}

test "options choose the cows, the day and the unit" with scenarios {
  with_tool(() => {
    expect run_command("list m.csv c.csv --top 1").stdout == header + bea
    expect run_command("list m.csv c.csv --pen North").stdout == header + ada
    expect run_command("list m.csv c.csv --unit lb --top 1").stdout
      == header.replace("kg", "lb") + bea
    expect run_command("list m.csv c.csv --as-of 2026-09-28 --pen South").stdout
      == header + "2,Bea,South,1,58,no dip now,0,0.0,0.0,0.0,0.0,0.0\n"
    expect run_command("list m.csv c.csv --milkings 3 --milkings South=2 --top 2").stdout
      == header + bea + "2,Ada,North,2,60,too few readings,0,,,,,\n"
  })
}

test "the output can be saved, but not over an input" with scenarios {
  with_tool(() => {
    expect run_command("list m.csv c.csv -o out.csv") == CommandResult {}
    expect read_file("out.csv") == header + bea + ada + cat
    expect run_command("list m.csv c.csv -o ./c.csv") == refusal(2, "--out is one of the inputs")
    expect run_command("list m.csv c.csv -o none/out.csv").exit_code == 3
  })
}

test "bad data and bad commands are refused" with scenarios {
  with_tool(() => {
    expect run_command("list c.csv m.csv")
      == refusal(1, "m.csv, line 2: the header has no column named lactation")
    expect run_command("list m.csv c.csv --as-of 2020-01-01")
      == refusal(1, "m.csv has no records to report on")
    expect run_command("list x c.csv") == refusal(2, "\"x\": no such file or folder")
    expect run_command("list m.csv c.csv --pen West")
      == refusal(2, "the records have no pen named West")
    expect run_command("list m.csv c.csv --milkings North=0").exit_code == 2

    write_file("m.csv", milkings() + "Cat,2026-09-30,1,Fresh,9\n")
    expect run_command("list m.csv c.csv")
      == refusal(1, "m.csv, line 43: line 3 has a different record of the same milking")
  })
}

test "a sample depends only on its seed" with scenarios {
  with_tool(() => {
    for arguments in ["a", "b", "c --seed 2"] {
      expect run_command("sample {arguments} --cows 4 --days 9") == CommandResult {}
    }

    expect read_file("a/milkings.csv") == read_file("b/milkings.csv")
    expect read_file("a/milkings.csv") != read_file("c/milkings.csv")
  })
}

test "a sample never replaces records" with scenarios {
  with_tool(() => {
    write_file("./calvings.csv", "real")
    expect run_command("sample .").exit_code == 3
    expect read_file("calvings.csv") == "real" and read_file("milkings.csv") is none
  })
}
