// A pen that has gone unread is warned of.
import server/scenarios { run_command }
import ./helpers { Milked, expect_list, pen_mates, textbook_files, with_files }

const north_unread =
  "Cows have gone unread in pen North (4 cows). Check the meters, unless they were dried off."

test "a pen whose rows have stopped is named, though its cows have left the list" with scenarios {
  sizes = [21.0, 22.0, 23.0, 24.0]
  files = textbook_files(pen_mates(41, 22, sizes) + pen_mates(51, 20, sizes), (cow, ago) => {
    if cow > 50 { return Milked { pen: "South" } }
    if ago < 14 { none } else { Milked { pen: "North" } }
  })

  rows = """
    1,51,South,2,20,no dip now,0,0.0,0.0,0.0,0.0,0.0
    2,52,South,2,21,no dip now,0,0.0,0.0,0.0,0.0,0.0
    3,53,South,2,22,no dip now,0,0.0,0.0,0.0,0.0,0.0
    4,54,South,2,23,no dip now,0,0.0,0.0,0.0,0.0,0.0

    """

  expect_list(files, rows, warning: north_unread)
}

test "a pen is named once most of its cows have had three blank days" with scenarios {
  cows = pen_mates(61, 14, [20.0, 21.0, 22.0, 23.0, 24.0, 25.0, 26.0])
  files = textbook_files(cows, (cow, ago) => {
    Milked { missed_as: if cow <= 64 and ago < 3 { "0.00" } else { none } }
  })

  rows = """
    1,61,North,2,14,no reading,0,0.0,0.0,0.0,0.0,0.0
    2,62,North,2,15,no reading,0,0.0,0.0,0.0,0.0,0.0
    3,63,North,2,16,no reading,0,0.0,0.0,0.0,0.0,0.0
    4,64,North,2,17,no reading,0,0.0,0.0,0.0,0.0,0.0
    5,65,North,2,18,no dip now,0,0.0,0.0,0.0,0.0,0.0
    6,66,North,2,19,no dip now,0,0.0,0.0,0.0,0.0,0.0
    7,67,North,2,20,no dip now,0,0.0,0.0,0.0,0.0,0.0

    """

  expect_list(files, rows, warning: north_unread)
}

test "every pen that has gone unread is named, in lines that fit the sheet" with scenarios {
  files = textbook_files(pen_mates(0, 3, List.filled(400, 22.0)), (cow, ago) => {
    if ago > 3 { return none }
    Milked { pen: "Barn {cow / 4}", missed_as: if ago < 3 { "0.00" } else { none } }
  })

  with_files(files, () => {
    picture = run_command("sheet m.csv c.csv --top 1")
    for pen in 0..100 {
      expect picture.stderr.contains("Barn {pen} (4 cows)")
      expect picture.stdout.contains("Barn {pen} (4 cows)")
    }

    lines = picture.stdout.split('>').filter(text => text.contains("(4 cows)"))
    expect lines.all(line => line.trim_suffix("</text").size <= 161)
  })
}
