// What the sheet shows, whatever the options.
import server/scenarios { run_command, write_file }
import ./helpers { calvings, cards_of, milkings, with_tool }

test "the sheet has a card for each cow, the most in need first" with scenarios {
  with_tool(() => {
    cards = cards_of("")
    expect cards.size == 4 and cards[0].contains("2026-09-30 · 3 cows in milk")
    for text in [
      "1. Cow Bea",
      "in a dip for 2 days",
      "16 kg a day down",
      "32 kg in 7 days, 32 kg in all",
      "own-loss",
    ] {
      expect cards[1].contains(text)
    }

    expect cards[2].contains("2. Cow Ada") and cards[2].contains("missed")
    expect not cards[2].contains("-loss")
    expect cards[3].contains("3. Cow Cat") and cards[3].contains("Her losses are unknown")
  })
}

test "a name can't break the picture" with scenarios {
  with_tool(() => {
    write_file("m.csv", milkings().replace("Bea", "<b>&\u{1}"))
    write_file("c.csv", calvings.replace("Bea", "<b>&\u{1}"))
    expect run_command("sheet m.csv c.csv").stdout.contains("Cow &lt;b&gt;&amp;\u{fffd}<")
  })
}

test "a herd with no cow in milk still gets a sheet" with scenarios {
  with_tool(() => {
    expect run_command("sheet m.csv c.csv --as-of 2027-09-30").stdout.contains("No cow is in milk")
  })
}
