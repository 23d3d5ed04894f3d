import ./days { Day }
import ./herds { flat }
import ./lactations { Calving }

// Each day is a pen and her milk, where 0 is a missed reading. Under the `flat` curve, that milk is
// a tenth of her level.
fn cow(her_days: [(PenId, Int)]) -> Lactation {
  days = List.filled_by(her_days.size, date => {
    (pen, milk) = her_days[date]
    Day { date, pen, milk: if milk == 0 { none } else { milk } }
  })

  Lactation { cow: "7", calving: Calving { date: 0, number: 1 }, is_current: true, days }
}

fn levels_of(herd: [Lactation]) -> Levels {
  Levels.find(herd, List<Curve?>.filled(herd.size, flat), Hospitals.guess(herd))
}

fn level(herd: [Lactation], pen: PenId, date: DayNumber) -> Level? {
  levels_of(herd).get(pen, date)
}

fn level_of_one_day(milks: [Int]) -> Level? { level(milks.map(milk => cow([(0, milk)])), 0, 0) }

test "a pen has dropped only if more than half of its cows have" {
  expect level_of_one_day([800, 1000, 790, 810]) == 8100
  expect level_of_one_day([800, 1000, 790, 1000]) == 10_000
}

test "a good day counts as full" { expect level_of_one_day([1100, 1100, 1100, 1100]) == 10_000 }

test "missed readings don't lower a pen, and too few readings give it no level" {
  expect level_of_one_day([0, 0, 0, 0, 0, 990, 990, 990, 990]) == 9900
  expect level_of_one_day([0, 800, 800, 800]) is none
}

test "sick cows who are moved together don't make a pen drop" {
  herd = List.filled(6, cow([(0, 1000), (1, 600), (1, 600), (1, 600), (1, 600)]))
    + List.filled(6, cow(List.filled(5, (0, 1000))))
  expect level(herd, 1, each(1..5)) is none
}

test "a cow counts in her new pen after three normal days" {
  herd = List.filled(4, cow([(0, 1000), (1, 950), (1, 950), (1, 950), (1, 700)]))
    + List.filled(6, cow(List.filled(5, (0, 1000))))
  expect level(herd, 1, 3) is none and level(herd, 1, 4) == 7000
}

test "a pen that is moved as a whole can drop on the day" {
  expect level(List.filled(6, cow([(0, 1000), (1, 800)])), 1, 1) == 8000
}

test "only a drop from the pen's usual level is undone for fitting" {
  herd = List.filled(4, cow([(0, 800), (0, 800), (0, 790), (0, 400)]))
  levels = levels_of(herd)
  expect [0, 2, 3, 4].map(date => levels.correction(0, date)) == [1.0, 1.0, 2.0, 1.0]
}

test "a pen's share can be over full, and its earliest stands in for days that have none" {
  levels = levels_of(List.filled(4, cow([(0, 0), (0, 1500), (0, 1300), (0, 1400), (0, 1000)])))
  expect levels.share(0, 2) == 13_000.0 and levels.share(0, 0) is none
  expect levels.share_over(0, [0, 1, 2, 3]) == 14_000.0
  expect levels.share_over(0, [0]) == 15_000.0 and levels.share_over(1, [2]) == full_share
}

test "three cows who move together aren't a pen that moved" {
  movers = List.filled(3, cow([(0, 1000), (1, 600)]))
  expect level(movers + [cow([(1, 1000), (1, 600)])], 1, 1) is none
}

test "a moved cow's three normal days have to be in a row" {
  herd = List.filled(4, cow([(0, 1000), (1, 950), (1, 950), (1, 920), (1, 950), (1, 700)]))
    + List.filled(6, cow(List.filled(6, (0, 1000))))
  expect level(herd, 1, 5) is none
}

// Four residents are at 70%, and the newcomers are at `milk` on the last `ill_days` of eight.
fn has_level(newcomers: Size, milk: Int, ill_days: Size) -> Bool {
  movers = List.filled(
    newcomers,
    cow(List.filled(8 - ill_days, (0, 1000)) + List.filled(ill_days, (1, milk))),
  )
  level(List.filled(4, cow(List.filled(8, (1, 700)))) + movers, 1, 7) is not none
}

test "a pen has no level if a third of its cows are ill newcomers on three days in four" {
  expect not has_level(newcomers: 2, milk: 850, ill_days: 6)
  expect has_level(newcomers: 1, milk: 850, ill_days: 6)
  expect has_level(newcomers: 2, milk: 851, ill_days: 6)
  expect has_level(newcomers: 2, milk: 850, ill_days: 5)
}

test "a cow who joins a pen in its drop counts after three days of keeping up with it" {
  (milk, expected) = each((621, some(6210)), (620, none))
  residents = List.filled(4, cow(List.filled(4, (1, 1000)) + List.filled(3, (1, 700))))
  movers = List.filled(4, cow(List.filled(4, (0, 1000)) + List.filled(5, (1, milk))))
  others = List.filled(6, cow(List.filled(9, (0, 1000))))
  expect level(residents + movers + others, 1, 8) == expected
}

// They join pen 2 in its drop, keep up with it, and then go on together to `last_pen`.
test "a pen's level doesn't depend on how the pens are numbered" {
  last_pen = each(1, 3)
  movers =
    List.filled(5, cow(List.filled(2, (0, 1000)) + List.filled(3, (2, 700)) + [(last_pen, 700)]))
  residents = List.filled(4, cow(List.filled(2, (2, 1000)) + List.filled(4, (2, 700))))
  others = List.filled(6, cow(List.filled(6, (0, 1000))))
  leavers = List.filled(4, cow(List.filled(5, (last_pen, 1000))))
  expect level(movers + residents + others + leavers, last_pen, 5) == 7000
}

fn named_level(herd: [Lactation], hospitals: [PenId], pen: PenId, date: DayNumber) -> Level? {
  Levels.find(herd, List<Curve?>.filled(herd.size, flat), :named(Set.of(hospitals))).get(pen, date)
}

test "a named hospital has no level, and any other pen has one from its first day with 4 cows" {
  movers = each(3, 4)
  herd =
    List.filled(movers, cow([(0, 1000), (1, 600)])) + List.filled(6, cow([(0, 1000), (0, 900)]))
  expect named_level(herd, [], 1, 1) == if movers == 4 { some(6000) } else { none }
  expect named_level(herd, [0], 1, 1) == named_level(herd, [], 1, 1)
  expect named_level(herd, [0], 0, each(0, 1)) is none and named_level(herd, [1], 1, 1) is none
}
