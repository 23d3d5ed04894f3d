import ./herds {
  end_records, miss_days, move_cow, scale_milk, scale_pen, steady_herd, today, uneven_herd,
}
import ./analysis

fn ranked(herd: Herd) -> List<Entry> { rank(herd, analysis.analyze(herd.lactations)) }
fn order(herd: Herd) -> List<Size> { ranked(herd).map(entry => entry.lactation) }

fn status_of(herd: Herd, cow: Size) -> Status {
  found = analysis.analyze(herd.lactations)
  entry = rank(herd, found).first_where(each => each.lactation == cow) else panic("she's in milk")
  entry.status(found.findings[cow], today)
}

// Cow 9 is in a deep dip and 5 in a shallow one, 12 has just recovered, and 7 was ill long ago.
fn ailing_herd(noise: F64 = 0.0, seed: Int = 1) -> Herd {
  var herd = steady_herd(noise, seed)
  scale_milk(edit herd, 9, 997, today, 50)
  scale_milk(edit herd, 5, 998, today, 70)
  scale_milk(edit herd, 12, 990, 998, 40)
  scale_milk(edit herd, 7, 950, 975, 30)
  herd
}

test "cows still in a dip come first, then recent losses, then old ones" {
  expect order(ailing_herd())[..6] == [9, 5, 12, 7, 0, 1]
  expect [9, 12, 7].map(cow => status_of(ailing_herd(), cow)) == [:in_dip, :recovering, :on_curve]
}

test "a cow who has just fallen ill comes before one in a long, slow decline" {
  var herd = steady_herd()
  scale_milk(edit herd, 14, 960, today, 75)
  scale_milk(edit herd, 21, 999, today, 60)
  expect order(herd)[..2] == [21, 14]
}

test "the totals are the milk that was taken away" {
  var herd = steady_herd()
  healthy = herd.lactations[4].days.map(day => Int(day.milk else panic("none was missed")))
  scale_milk(edit herd, 4, 991, today, 50)
  scale_pen(edit herd, 1, 981, 985, 80)
  entry = ranked(herd)[0]
  expect (entry.recent.own - healthy.last_items(7).sum() / 2).abs() <= 14 and entry.recent.pen == 0
  expect (entry.total.own - healthy.last_items(10).sum() / 2).abs() <= 20
  expect (entry.total.pen - healthy.last_items(20)[..5].sum() / 5).abs() <= 10
}

type Percent = Int where 30 <= it <= 99
type Days = Int where 0 <= it <= 20

test "a drop shared by her pen doesn't move her up the list" (
  percent: Percent,
  length: Days,
  ago: Days,
  seed: u8,
) {
  set_time_limit(120s)
  var herd = ailing_herd(noise: 0.02, seed: seed)
  before = order(herd)
  scale_pen(edit herd, 1, today - ago - length, today - ago, percent)
  after = order(herd)
  for cow in 1..30 by 3 { expect after.find(cow) == before.find(cow) }
}

test "a pen's drop and missed readings are named as such" {
  var herd = steady_herd()
  scale_pen(edit herd, 1, 998, today, 80)
  miss_days(edit herd, 2, 998, today)
  miss_days(edit herd, 3, 0, 998)
  expect [1, 2, 3].map(cow => status_of(herd, cow)) == [:pen_drop, :unread, :no_curve]
  expect order(herd) == order(steady_herd())
}

test "a cow who goes unread in a dip stays at the top, and loses nothing on those days" {
  var herd = steady_herd()
  scale_milk(edit herd, 8, 988, 990, 50)
  miss_days(edit herd, 8, 991, today)
  entry = ranked(herd)[0]
  expect entry.lactation == 8 and entry.is_in_dip() and entry.recent == Losses {}
}

test "sick cows in a hospital pen stay at the top" {
  var herd = steady_herd()
  herd.pens.push("Hospital")
  for cow in 20..26 {
    scale_milk(edit herd, cow, 990, today, 60)
    move_cow(edit herd, cow, 990, today, 3)
  }

  expect ranked(herd)[..6]
    .all(entry => entry.is_in_dip() and entry.pen == 3 and entry.total.pen == 0)
}

test "a cow leaves the list after 14 days with no record, or when she calves again" {
  var herd = steady_herd()
  end_records(edit herd, 0, today - 13)
  end_records(edit herd, 1, today - 14)
  herd.lactations[2].is_current = false
  expect order(herd)[..2] == [0, 3]
}

// Cows who calved together and follow the textbook shape, in a pen that has been at 70% since day
// `dropped`.
fn sunken_pen(cows: Size, dropped: Size) -> Herd {
  var herd = steady_herd()
  var cow = copy herd.lactations[29]
  for at, edit day in cow.days {
    t = F64(at + 1)
    size = if at < dropped { 2000.0 } else { 1400.0 }
    day.milk = (size * t.pow(0.2) * (-0.0035 * t).exp()).round().to_int() else panic("finite")
  }

  herd.lactations = List.filled(cows, cow)
  herd
}

test "a pen's drop is nobody's sharp fall, however long it lasts" (dropped: Days) {
  expect ranked(sunken_pen(each(4, 10), dropped)).all(entry => entry.total.own == 0)
}

test "a long pen drop is never counted as her own, and takes nothing from her earlier dip" {
  (cows, ill) = each((4, 1), (10, 1), (10, 4))
  var herd = sunken_pen(cows, each(8, 12, 15, 20, 40))
  from = herd.lactations[0].calving.date + 15
  to = each(from + 14, today)
  for cow in 0..ill { scale_milk(edit herd, cow, from, to, 55) }

  totals = herd.lactations.map(lactation => lactation.days.sum(day => day.milk else 0))
  for entry in ranked(herd) {
    taken = totals[cows - 1] - totals[entry.lactation]
    expect entry.is_in_dip() == (entry.lactation < ill and to == today)
    expect (entry.total.own > 0) == (taken > 0)

    // Ten cows get a shape of their own, which this drop bends. Her loss can then come out short,
    // or over by less than the 5% that makes a pen drop, so that her 45% shows as at most 50%.
    expect entry.total.own * 45 <= taken * 50
    if cows == 4 { expect (entry.total.own - taken).abs() * 500 <= taken }
  }
}

test "cows who stay ill in a hospital pen for months stay at the top" {
  var herd = steady_herd(noise: 0.02)
  herd.pens.push("Hospital")
  for cow in 20..26 {
    from = herd.lactations[cow].calving.date + 15
    scale_milk(edit herd, cow, from, today, 60)
    move_cow(edit herd, cow, from, today, 3)
  }

  expect ranked(herd)[..6]
    .all(entry => entry.is_in_dip() and entry.pen == 3 and entry.total.pen == 0)
}

test "a poor start before a sharp fall isn't put down to her pen" {
  var herd = steady_herd()
  miss_days(edit herd, 0, 0, 977)
  scale_milk(edit herd, 0, 978, 987, 80)
  scale_milk(edit herd, 0, 996, today, 50)
  entry = ranked(herd)[0]
  expect entry.lactation == 0 and entry.is_in_dip() and entry.total.pen == 0
}

test "a cow shows as unread on her third day with no total" {
  var herd = steady_herd()
  miss_days(edit herd, 0, today - 1, today)
  miss_days(edit herd, 1, today - 2, today)
  expect [0, 1].map(cow => status_of(herd, cow)) == [:on_curve, :unread]
}

fn down_today(herd: Herd, alert: Alert, hospitals: Set<PenId>? = none) -> List<Size> {
  rank(herd, analysis.analyze(herd.lactations, hospitals), alert)
    .filter_map(entry => if entry.is_down_today { entry.lactation } else { none })
    .sorted()
}

test "she's down at just the percentage of her whole curve, under her pen's level" {
  (pen_level, line) = each((10_000, 3200), (7000, 2000))
  (milk, short) = each<(Int, Int?)>((line, 800), (line + 1, none))
  finding = Finding.of([Outcome { date: today, milk, expected: 4000, pen_level }])
  expect short_today(finding, today, 20) == short
}

test "a pen's drop makes no cow down today, even on its first day" (
  percent: Percent,
  length: Days,
  has_declines: Bool,
) {
  set_time_limit(120s)
  var herd = steady_herd()
  scale_pen(edit herd, 1, today - each(0, length), today, percent)
  found = analysis.analyze(herd.lactations, none, has_declines)
  expect rank(herd, found, alert: 10) == rank(herd, found)
}

test "a cow who falls further than her pen is down by only the difference" {
  var herd = steady_herd()
  healthy = herd.lactations[4].days.last()?.milk else panic("none was missed")
  scale_pen(edit herd, 1, today, today, 70)
  scale_milk(edit herd, 4, today, today, 50)
  expect down_today(herd, 34) == [4] and down_today(herd, 36).is_empty()
  entry = rank(herd, analysis.analyze(herd.lactations), alert: 20)[0]
  expect (entry.latest_loss - healthy * 35 / 100).abs() <= 2
}

test "cows who fall together in a named hospital are all down today" {
  var herd = steady_herd()
  herd.pens.push("Hospital")
  for cow in 20..26 { move_cow(edit herd, cow, 990, today, 3) }
  scale_pen(edit herd, 3, today, today, 70)
  expect down_today(herd, 20, Set<PenId>.of([3])) == [20, 21, 22, 23, 24, 25]
  expect down_today(herd, 20, Set<PenId>()).is_empty()
}

test "a cow with no total today isn't down today, however bad yesterday was" {
  var herd = steady_herd()
  scale_milk(edit herd, 4, today - 1, today - 1, each(100, 60))
  miss_days(edit herd, 4, today, today)
  expect down_today(herd, 10).is_empty()
}

// A plain model of being down today, which looks at all of her days.
fn model_short(finding: Finding, alert: Int) -> Int? {
  if finding.dips.any(dip => finding.outcomes[dip.to - 1].date == today) { return none }
  day = try finding.outcomes.first_where(each => each.date == today)
  short = (day.expected * day.pen_level).ceil_div(10_000) - day.milk
  if F64(100 * short) / F64(day.expected) >= F64(alert) { short } else { none }
}

test "an alert changes just the latest figure and the status of the cows who are down today" (
  alert: Alert,
  seed: u8,
) {
  set_time_limit(120s)
  var herd = uneven_herd(spread: 0.001, noise: 0.04, seed: seed)
  for cow in 0..30 by 4 { scale_milk(edit herd, cow, today, today, 90 - cow * 3 / 2) }
  scale_pen(edit herd, 1, today - 1, today, 85)
  found = analysis.analyze(herd.lactations)
  (before, after) = (rank(herd, found), rank(herd, found, alert))
  expect after.size == before.size
  expect after
    .map(entry => (-entry.latest_loss, -entry.recent.own, -entry.total.own, entry.lactation))
    .is_sorted()

  for was in before {
    finding = found.findings[was.lactation]
    now = after.first_where(entry => entry.lactation == was.lactation) else panic("she's listed")
    expect not was.is_down_today and now.is_in_dip() == was.is_in_dip()
    if model_short(finding, alert) is some(short) {
      expect now == Entry { ..was, latest_loss: short, is_down_today: true }
      expect now.status(finding, today, own_decline: 70) is :down_today
    } else {
      expect now == was
    }
  }
}
