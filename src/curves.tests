const young = Shape { rise: 0.15, decline: 0.002 }
const grown = Shape { rise: 0.25, decline: 0.005 }

// Wood's curve, written out apart from the code that it checks.
fn wood(shape: Shape, size: F64, day: Int) -> F64 {
  size * F64(day + 1).pow(shape.rise) * (-shape.decline * F64(day + 1)).exp()
}

fn series(group: AgeGroup, shape: Shape, size: F64, from: Size = 0, to: Size = 300) -> Series {
  samples = List.filled_by(to - from, at => Sample {
    days_in_milk: from + at,
    log_milk: wood(shape, size, from + at).ln(),
  })

  Series { group, samples }
}

fn cows(count: Size, group: AgeGroup, shape: Shape) -> List<Series> {
  List.filled_by(count, at => series(group, shape, 1500.0 + 100.0 * F64(at)))
}

fn expect_follows(found: Curve?, shape: Shape, size: F64, tolerance: F64 = 0.002) {
  curve = found else panic("expected a curve")
  for day in [0, 10, 50, 150, 299] {
    expect (F64(curve.milk(day)) / wood(shape, size, day) - 1.0).abs() < tolerance
  }
}

test "each age group gets its own shape, and each cow her own scale" {
  found = fit(cows(5, :first, young) + cows(5, :mature, grown))
  expect_follows(found.curves[0], young, 1500.0)
  expect_follows(found.curves[9], grown, 1900.0)
  expect_follows(found.groups[2].typical, grown, 1700.0)
  expect found.groups.map(group => group.lactations) == [5, 0, 5]
}

test "culling the poor milkers early doesn't lift the tail" {
  culled = List.filled(10, series(:first, grown, 1000.0, to: 90))
  expect_follows(fit(cows(10, :first, grown) + culled).curves[0], grown, 1500.0, tolerance: 0.01)
}

test "a week of records is enough when the cows are at different stages" {
  week = List.filled_by(40, at => series(:first, young, 1500.0, from: at * 7, to: at * 7 + 7))
  expect_follows(fit(week).curves[20], young, 1500.0)
}

test "a small group borrows the herd's shape, and a small herd the textbook's" {
  expect fit(cows(5, :first, young) + cows(4, :second, grown)).groups.map(group => group.source)
    == [:group, :herd, :herd]
  expect fit(cows(4, :first, young)).groups[0].source == :textbook
}

test "a shape that doesn't rise and then fall isn't used" {
  shape = each(Shape { rise: -0.1, decline: 0.002 }, Shape { rise: 0.1, decline: -0.002 })
  expect fit(cows(5, :first, shape)).groups[0].source == :textbook
}

test "one wild reading doesn't move her scale" {
  var wild = series(:first, textbook_shape, 1500.0, to: 5)
  wild.samples[2].log_milk += 2.0
  expect_follows(fit([wild]).curves[0], textbook_shape, 1500.0)
}

test "a lactation with no samples has no curve" {
  expect fit([Series { group: :first, samples: [] }]).curves == [none]
}

test "a calving centuries ago still has a curve" {
  curve = fit([
    Series { group: :first, samples: [Sample { days_in_milk: 700_000, log_milk: 8.0 }] },
  ]).curves[0]
  expect curve?.milk(700_001) == 2981
}

test "days after the 365th don't shape a curve" {
  var long = series(:first, young, 1500.0, to: 500)
  for edit sample in long.samples[366..] { sample.log_milk -= 1.0 }
  expect_follows(fit(List.filled(5, long)).curves[0], young, 1500.0)
}

// A cow on the textbook shape, of whose milk every 30 days take a further `percent`.
fn declining(percent: F64, from: Size, to: Size) -> Series {
  var hers = series(:first, textbook_shape, 1500.0, from, to)
  for edit sample in hers.samples {
    sample.log_milk += F64(sample.days_in_milk - from) / 30.0 * (1.0 - percent / 100.0).ln()
  }

  hers
}

fn own_curve(hers: Series, guide: Guide = Guide {}) -> Curve {
  fit([hers], guides: [guide]).curves[0] else panic("she has samples")
}

test "her curve follows her own decline over her samples, and her group's shape outside them" {
  curve = own_curve(declining(5.0, from: 40, to: 101))
  expect curve.own_decline?.tenths() == 50
  for (day, kept) in [(0, 1.0), (40, 1.0), (70, 0.95), (100, 0.9025), (299, 0.9025)] {
    expect (F64(curve.milk(day)) - kept * wood(textbook_shape, 1500.0, day)).abs() <= 1.0
  }
}

test "without a guide, or with too few samples, her curve has only her group's shape" {
  expect fit([declining(5.0, from: 0, to: 200)]).curves[0]?.own_decline is none
  short = declining(5.0, from: 0, to: 45)
  expect own_curve(short) == fit([short]).curves[0]
}

test "a trial's days give her decline, and her samples her scale" {
  days = declining(5.0, from: 0, to: 200).samples
  curve =
    own_curve(series(:first, textbook_shape, 900.0, from: 0, to: 1), Guide { basis: :trial(days) })
  expect curve.own_decline?.tenths() == 50
  expect (F64(curve.milk(0)) - wood(textbook_shape, 900.0, 0)).abs() <= 1.0
}

test "her own decline stops where her curve is level, however late her last sample" {
  var hers = declining(each(-8.0, 8.0), from: 0, to: 100)
  hers.samples.push(Sample { days_in_milk: 700_000, log_milk: 8.0 })
  curve = own_curve(hers)
  expect curve.own_decline?.span.last == 99 and curve.milk(700_000) == curve.milk(730)
}
