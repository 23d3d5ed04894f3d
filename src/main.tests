// These tests run the real main on a simulated machine.
import server/scenarios { CommandResult, read_file, run_command }

fn with_tool(scene: fn()) { scenarios.run(main, autostart: false, scene) }

test "a sample depends only on its seed" with scenarios {
  with_tool(() => {
    for arguments in ["a", "b", "c --seed 2"] {
      expect run_command("sample {arguments} --cows 4 --days 9") == CommandResult {}
    }

    expect read_file("a/milkings.csv") == read_file("b/milkings.csv")
    expect read_file("a/milkings.csv") != read_file("c/milkings.csv")
  })
}

test "a sample never replaces records" with scenarios {
  with_tool(() => {
    scenarios.write_file("./calvings.csv", "real")
    expect run_command("sample .").exit_code == 3
    expect read_file("calvings.csv") == "real" and read_file("milkings.csv") is none
  })
}
