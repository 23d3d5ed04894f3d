// A dip from a sharp fall lasts, and the end of a spell of high readings makes none.
import server/scenarios
import ./helpers {
  Milked, TextbookCow, expect_list, north_files, pens_apart, staggered, textbook_files, whole_days,
}

test "a cow who fell on day 5 is still in her dip on day 20" with scenarios {
  cow = TextbookCow { name: 412, size: 24.0, days_in_milk: 20, lactation: 3 }
  files = textbook_files([cow], (_, ago) => Milked {
    pen: "Fresh",
    percent: if ago < 16 { 55.0 } else { 100.0 },
  })

  expect_list(whole_days(files), "1,412,Fresh,3,20,in a dip,1,18.5,126.5,274.4,0.0,0.0\n")
}

test "a cow who has been ill for ten weeks stays ahead of one who has just dipped" with scenarios {
  cows = [
    TextbookCow { name: 77, size: 23.0, days_in_milk: 90 },
    TextbookCow { name: 31, size: 22.1, days_in_milk: 30 },
  ]

  files = north_files(cows, (cow, ago) => match (cow, ago) {
    (77, 0..=70) => 68.0
    (31, 0..=2) => 80.0
    else => 100.0
  })

  rows = """
    1,77,North,2,90,in a dip,1,13.2,92.7,946.7,0.0,0.0
    2,31,North,2,30,in a dip,1,7.9,23.6,23.6,0.0,0.0

    """

  expect_list(whole_days(files), rows)
}

test "a long dip stays in her totals after she recovers" with scenarios {
  cow = TextbookCow { name: 508, size: 25.7, days_in_milk: 37, lactation: 4 }
  files = north_files([cow], (_, ago) => if 2 <= ago < 32 { 55.0 } else { 100.0 })
  expect_list(whole_days(files), "1,508,North,4,37,recovering,1,0.0,103.9,584.3,0.0,0.0\n")
}

test "missed readings neither hide a sharp fall nor add to its losses" with scenarios {
  cow = TextbookCow { name: 93, size: 18.0, days_in_milk: 32, lactation: 1 }
  files = textbook_files([cow], (_, ago) => {
    if ago is 0 | 15..=17 | 30 { return Milked { pen: "South", missed_as: "NA" } }
    Milked { pen: "South", percent: if ago < 26 { 55.0 } else { 100.0 } }
  })

  expect_list(whole_days(files), "1,93,South,1,32,in a dip,1,14.5,86.2,298.9,0.0,0.0\n")
}

test "a cow with only four well days is taken for a small milker" with scenarios {
  cow = TextbookCow { name: 260, size: 31.5, days_in_milk: 31 }
  files = textbook_files([cow], (_, ago) => Milked {
    pen: "South",
    percent: if ago < 28 { 200.0 / 3.0 } else { 100.0 },
  })

  expect_list(whole_days(files), "1,260,South,2,31,no dip now,0,0.0,0.0,0.0,0.0,0.0\n")
}

test "coming back from a spell of high readings isn't a fall" with scenarios {
  cow = TextbookCow { name: 615, size: 22.0, days_in_milk: 40, lactation: 3 }
  files = textbook_files([cow], (_, ago) => Milked {
    pen: "South",
    percent: if 20 <= ago < 26 { 145.0 } else { 100.0 },
  })

  expect_list(whole_days(files), "1,615,South,3,40,no dip now,0,0.0,0.0,0.0,0.0,0.0\n")
}

// She had 20 days at one level, 30 far above it, and then 90 at the first again.
test "coming down by a quarter from a rise that was most of her days is a sharp fall"
    with scenarios {
  cow = TextbookCow { name: 651, size: 20.0, days_in_milk: 139 }
  files = north_files([cow], (_, ago) => if 90 <= ago < 120 { 100.0 } else { 70.0 })
  expect_list(whole_days(files), "1,651,North,2,139,in a dip,2,9.9,69.6,1133.8,0.0,0.0\n")
}

// Cows 301 and 302 had 22 days that were 15% higher. 302 has since fallen, and 303 once did.
test "a spell of high readings makes no loss of her normal days, and hides no dip" with scenarios {
  cows = List.filled_by(3, at => TextbookCow {
    name: 301 + at,
    size: [20.0, 20.029, 20.011][at],
    days_in_milk: 110 + 10 * at,
  })

  files = textbook_files(cows, (cow, ago) => {
    if ago >= 70 { return none }
    percent = match (cow, ago) {
      (301 | 302, 8..=29) => 115.0
      (302, 0..=2) => 70.0
      (303, 46..=49) => 80.0
      else => 100.0
    }

    Milked { pen: pens_apart[cow - 301], percent }
  })

  rows = """
    1,302,South,2,120,in a dip,1,10.3,30.9,30.9,0.0,0.0
    2,303,East,2,130,no dip now,1,0.0,0.0,29.0,0.0,0.0
    3,301,North,2,110,no dip now,0,0.0,0.0,0.0,0.0,0.0

    """

  expect_list(files, rows)
}

test "a whole pen's spell of high readings makes no drop of its normal milk" with scenarios {
  files = north_files(staggered(311, 4, 60, apart: 10), (_, ago) => {
    if ago >= 42 { none } else if 7 <= ago < 22 { 115.0 } else { 100.0 }
  })

  rows = """
    1,311,North,2,60,no dip now,0,0.0,0.0,0.0,0.0,0.0
    2,312,North,2,70,no dip now,0,0.0,0.0,0.0,0.0,0.0
    3,313,North,2,80,no dip now,0,0.0,0.0,0.0,0.0,0.0
    4,314,North,2,90,no dip now,0,0.0,0.0,0.0,0.0,0.0

    """

  expect_list(files, rows)
}
