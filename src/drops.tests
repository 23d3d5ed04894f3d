// Each day has every cow's milk as a percentage of her curve, where 0 is no reading.
fn search(days: [[Int; 6]]) -> Drops {
  var found = Search.new(6)
  for date, percents in days {
    var cows = List<CowShare>()
    for lactation, percent in percents {
      if percent > 0 { cows.push(CowShare { lactation, share: F64(percent * 100) }) }
    }

    if cows.size >= 4 {
      found.judge(0, date, cows, cows.any(cow => cow.share <= 9200.0))
    }

    found.remember(0, cows)
  }

  found.finish()
}

// Returns what the pen kept on the last day. Each stretch is a number of days that are all alike.
fn last_kept(stretches: [(Size, [Int; 6])]) -> F64? {
  days = stretches.flat_map(((count, percents)) => List.filled(count, percents))
  search(days).kept(0, days.size - 1)
}

const before = [100, 125, 125, 125, 125, 125]
const during = [80, 100, 100, 100, 100, 100]

test "a drop is measured from each cow's own earlier days, whatever the size of her curve" {
  expect last_kept([(5, before), (each(3, 300), during)]) == 8000.0
}

test "a drop takes most of her first 5 days before it, 3 days in it, and a cow whose curve hasn't sunk" {
  expect last_kept([(2, before), (30, during)]) is none
  expect last_kept([(5, before), (2, during)]) is none
  expect last_kept([(5, [125; 6]), (30, [100; 6])]) is none
}

test "a drop begins only if most of the pen is down, counting the cows who have no past" {
  expect last_kept([(5, [100, 100, 100, 100, 0, 0]), (3, [80, 80, 80, 80, 100, 100])]) == 8000.0
  expect last_kept([(5, [100, 100, 100, 100, 0, 0]), (3, [80, 80, 80, 100, 100, 100])]) is none
}

test "a drop goes on until the pen recovers, or under a third of it is from before" {
  start: List<(Size, [Int; 6])> = [(5, [100, 100, 100, 0, 0, 0]), (3, [80, 80, 80, 100, 0, 0])]
  expect last_kept(start + [(30, [80, 80, 0, 100, 100, 100])]) == 8000.0
  expect last_kept(start + [(1, [80, 0, 0, 100, 100, 100])]) is none
  expect last_kept(start + [(1, [100; 6])]) is none
}

test "days in a drop aren't taken as usual, even if the pen has no level on them" {
  unread = [80, 100, 100, 0, 0, 0]
  expect last_kept([(5, before), (1, during), (30, unread), (2, during)]) == 8000.0
}

test "coming back from a spell of high readings isn't a drop" {
  expect last_kept([(15, [90; 6]), (6, [130; 6]), (30, [90; 6])]) is none
}
