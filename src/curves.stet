// Fits Wood's lactation curve, milk = scale × t^rise × e^(-decline × t), where t is 1 on the day of
// calving. Each age group gets a shape, and each cow a scale. The work is done on logarithms, where
// the curve is linear in all three numbers. A cow may also get a decline of her own.
import ./declines { Decline, Point, Span }
import ./lactations { AgeGroup }
import ./stats { Percentile, percentile_of }

// Later days don't shape a group's curve. They are few, and would pull hard on its tail.
const last_shaping_day = 365

// The curve is level from here on, so that a very old calving can't take it to nothing.
const last_falling_day = 730

// A shape of its own takes this many lactations, which together span this many days.
const min_lactations = 5
const min_span_days = 60

// When her days' sum of squares is this, their slope is as much chance as her own decline. That's
// for days that vary by 4%, and declines that vary by 3%.
const even_spread = 1600.0

// A day's milk that a curve is fitted to.
pub data Sample { days_in_milk: Size, log_milk: F64 }

// One lactation's samples, in order.
pub data Series { group: AgeGroup, samples: List<Sample> }

pub data Shape { rise: F64, decline: F64 }

// What a group's shape was fitted to. It falls back when it has too little to go on.
pub type Source = group | herd | textbook

pub data Curve { shape: Shape, log_scale: F64, own_decline: Decline? = none }

// In the end her own decline is fitted to the same samples as her scale. A trial has other days for
// it, and at first they're as they were read, with no drop added back.
pub type Basis = samples | trial(List<Sample>) | as_read(List<Sample>)

// How to fit one lactation's own decline. Her pen was at another level on each of `pen_stairs`.
pub data Guide { basis: Basis = :samples, pen_stairs: List<Span> = [] }

// `typical` is the curve of the group's median cow, and is none if the group is empty.
pub data GroupFit { source: Source, lactations: Size, typical: Curve? }

// `groups` is in the order of AgeGroup, and `curves` in that of the series.
pub data Fit { groups: List<GroupFit>, curves: List<Curve?> }

const textbook_shape = Shape { rise: 0.2, decline: 0.0035 }

const log_times: List<F64> = List.filled_by(last_falling_day + 1, day => F64(day + 1).ln())

// What a shape's rise and its decline are multiplied by on a day.
pub fn wood_terms(days_in_milk: Size) -> (F64, F64) {
  day = min(days_in_milk, last_falling_day)
  (log_times[day], F64(day + 1))
}

pub fn Shape.log_height(self, days_in_milk: Size) -> F64 {
  (log_time, time) = wood_terms(days_in_milk)
  @rise * log_time - @decline * time
}

// Whether it rises and then falls, no more steeply than a cow's milk can.
fn Shape.is_plausible(self) -> Bool { 0.0 < @rise <= 0.6 and 0.0 < @decline <= 0.01 }

pub fn Shape.peak_day(self) -> F64 { max(@rise / @decline - 1.0, 0.0) }

// Whether every group's shape is within a thousandth of what it was, both near its peak and at its
// end.
pub fn Fit.keeps_shapes(self, earlier: [GroupFit]) -> Bool {
  for at, group in @groups {
    (some(now), some(was)) = (group.typical, earlier[at].typical) else continue
    for day in [50, last_shaping_day] {
      if (now.shape.log_height(day) - was.shape.log_height(day)).abs() > 0.001 { return false }
    }
  }

  true
}

// The milk that a curve expects, in the same hundredths as a reading. The limit is far above what
// a plausible shape can make of any reading, and keeps the arithmetic on losses within an Int.
pub type Expected = Int where 1 <= it <= 100_000_000_000_000

fn Curve.log_height(self, days_in_milk: Size) -> F64 {
  height = @shape.log_height(days_in_milk)
  if @own_decline is some(decline) { height + decline.log_height(days_in_milk) } else { height }
}

// How much her own decline leaves of her group's shape on a day.
pub fn Curve.kept(self, days_in_milk: Size) -> F64 {
  (@own_decline?.log_height(days_in_milk) else 0.0).exp()
}

pub fn Curve.milk(self, days_in_milk: Size) -> Expected {
  milk = (@log_scale + @log_height(days_in_milk)).exp()
  milk.ceil().to_int() else panic("a plausible shape varies less than 1,500-fold, and a decline 8")
}

// How much more a day adds to its logarithm than to the textbook shape's, from one day to another.
pub fn Curve.extra_slope(self, from: Size, to: Size) -> F64 {
  textbook = textbook_shape.log_height(to) - textbook_shape.log_height(from)
  (@log_height(to) - @log_height(from) - textbook) / F64(to - from)
}

// A sample as the regression sees it.
data Observation { log_time: F64 = 0.0, time: F64 = 0.0, log_milk: F64 = 0.0 }

fn Sample.observation(self) -> Observation {
  Observation {
    log_time: log_times[@days_in_milk],
    time: F64(@days_in_milk + 1),
    log_milk: @log_milk,
  }
}

fn mean(observations: [Observation]) -> Observation {
  var total = Observation {}
  for observation in observations {
    total.log_time += observation.log_time
    total.time += observation.time
    total.log_milk += observation.log_milk
  }

  count = F64(observations.size)
  Observation {
    log_time: total.log_time / count,
    time: total.time / count,
    log_milk: total.log_milk / count,
  }
}

// The sums of products for a least-squares fit of y = log_milk to u = log_time and v = time.
data Scatter { uu: F64 = 0.0, uv: F64 = 0.0, vv: F64 = 0.0, uy: F64 = 0.0, vy: F64 = 0.0 }

// Adds how the observations vary around their own mean, and returns that mean.
fn Scatter.add(edit self, observations: [Observation]) -> Observation {
  center = mean(observations)
  for observation in observations {
    u = observation.log_time - center.log_time
    v = observation.time - center.time
    y = observation.log_milk - center.log_milk
    @uu += u * u
    @uv += u * v
    @vv += v * v
    @uy += u * y
    @vy += v * y
  }

  center
}

fn Scatter.solve(self) -> Shape {
  determinant = @uu * @vv - @uv * @uv
  Shape {
    rise: (@uy * @vv - @vy * @uv) / determinant,
    decline: (@uy * @uv - @vy * @uu) / determinant,
  }
}

// Returns how her observations vary, and how much of their slope is her own and not chance. If she
// can have a decline, they're compared just as for that, or it would make up for a bend in the
// shape.
fn Guide.scatter(self, samples: [Sample]) -> (Scatter, F64) {
  var hers = Scatter {}
  if declines.span_of(samples, sample => sample.days_in_milk) is none {
    _ = hers.add(samples.map(sample => sample.observation()))
    return (hers, 0.0)
  }

  for stair in declines.by_stair(samples, @pen_stairs, sample => sample.days_in_milk) {
    if not stair.is_empty() { _ = hers.add(stair.map(sample => sample.observation())) }
  }

  (hers, hers.vv / (hers.vv + even_spread))
}

// Adds `other`, less the part `freed` of what a slope of its own would explain.
fn Scatter.add_freed(edit self, other: Scatter, freed: F64) {
  kept = 1.0 - freed
  share = if freed > 0.0 { freed * other.uv / other.vv } else { 0.0 }
  @uu += other.uu - share * other.uv
  @uv += kept * other.uv
  @vv += kept * other.vv
  @uy += other.uy - share * other.vy
  @vy += kept * other.vy
}

// Each cow is compared with herself, so that culling the poor milkers doesn't lift the tail. The
// cows' means then count as one observation each, which carries the fit when the records are only a
// few weeks long.
fn fit_shape(all: [Series], guides: List<Guide>?, is_member: fn(Series) -> Bool) -> Shape? {
  var scatter = Scatter {}, means = List<Observation>(), first_day = last_shaping_day, last_day = 0

  // The cows' own declines would bend the rise, so it's fitted to what they leave unexplained.
  var for_rise = Scatter {}
  for at, series in all {
    if not is_member(series) { continue }
    samples = series.samples[
      ..series.samples.partition_point(each => each.days_in_milk <= last_shaping_day)
    ]
    if samples.is_empty() { continue }
    observations = samples.map(sample => sample.observation())
    if guides is some(each) {
      (hers, freed) = each[at].scatter(samples)
      scatter.add_freed(hers, 0.0)
      for_rise.add_freed(hers, freed)
      means.push(mean(observations))
    } else {
      means.push(scatter.add(observations))
    }

    first_day = min(first_day, samples[0].days_in_milk)
    last_day = max(last_day, samples[samples.size - 1].days_in_milk)
  }

  if means.size < min_lactations or last_day - first_day < min_span_days { return none }
  _ = scatter.add(means)
  var shape = scatter.solve()
  if guides is not none {
    _ = for_rise.add(means)
    shape.rise = for_rise.solve().rise
    shape.decline = (shape.rise * scatter.uv - scatter.vy) / scatter.vv
  }

  if shape.is_plausible() { shape } else { none }
}

// The days on which a curve is level play no part in her own decline.
pub fn falling_days(points: [Point]) -> [Point] {
  points[..points.partition_point(point => point.day <= last_falling_day)]
}

// Returns this curve with `decline` carried on over the whole lactation.
pub fn Curve.carrying(self, decline: Decline?) -> Curve {
  span = Span { first: 0, last: last_falling_day }
  Curve { ..self, own_decline: decline.map(each => Decline { ..each, span }) }
}

fn Shape.points(self, samples: [Sample]) -> List<Point> {
  samples.map(sample => Point {
    day: sample.days_in_milk,
    offset: sample.log_milk - @log_height(sample.days_in_milk),
  })
}

// Whether there are enough samples for a decline, and it runs from one of them to another.
pub spec fn is_within(decline: Decline, samples: [Sample]) -> Bool {
  samples.size >= 30
    and decline.span.last - decline.span.first >= 45
    and samples[0].days_in_milk == decline.span.first
    and samples.any(sample => sample.days_in_milk == decline.span.last)
}

// Whether no guide has other days to fit a decline to.
pub spec fn use_samples(guides: List<Guide>?) -> Bool {
  guides is not some(each) or every guide in each { guide.basis is :samples }
}

fn Guide.decline(self, shape: Shape, samples: [Sample]) -> Decline? {
  claim if @basis is :samples and result is some(decline) { is_within(decline, samples) }

  match @basis {
    :samples => declines.fit(falling_days(shape.points(samples)), @pen_stairs)
    :trial(days) => declines.fit(falling_days(shape.points(days)), @pen_stairs)
    :as_read(days) => declines.guess(falling_days(shape.points(days)), @pen_stairs)
  }
}

// A percentile is used and not a mean, so that one wild reading can't move her curve.
fn scale(shape: Shape, own_decline: Decline?, samples: [Sample], percentile: Percentile) -> Curve? {
  unscaled = Curve { shape, log_scale: 0.0, own_decline }
  offsets = samples.map(sample => sample.log_milk - unscaled.log_height(sample.days_in_milk))
  Curve { ..unscaled, log_scale: try percentile_of(offsets, percentile) }
}

fn group_shape(all: [Series], guides: List<Guide>?, group: AgeGroup) -> (Shape, Source) {
  if fit_shape(all, guides, series => series.group == group) is some(shape) {
    return (shape, :group)
  }

  if fit_shape(all, guides, _ => true) is some(shape) { return (shape, :herd) }
  (textbook_shape, :textbook)
}

// Returns a series' curve, or else one of some size that has the best shape there is for its group.
pub fn Fit.curve_or_shape(self, at: Size, group: AgeGroup) -> Curve {
  @curves[at] else @groups[Int(group)].typical else Curve { shape: textbook_shape, log_scale: 8.0 }
}

// Returns the shape of each age group.
pub fn shapes_of(all: [Series]) -> List<Shape> {
  AgeGroup.all.map(group => group_shape(all, none, group).0)
}

// Fits every curve. A cow's curve has `percentile` percent of her samples below it. She only has
// her own decline if there are `guides`, of which each series then has one.
pub fn fit(all: [Series], percentile: Percentile = 50, guides: List<Guide>? = none) -> Fit {
  claim result.curves.size == all.size
  claim every at, series in all { (result.curves[at] is none) == series.samples.is_empty() }
  claim every at, series in all {
    if result.curves[at]?.own_decline is some(decline) {
      guides is not none and if use_samples(guides) { is_within(decline, series.samples) }
    }
  }

  shapes = AgeGroup.all.map(group => group_shape(all, guides, group))
  var curves = List<Curve?>.filled(all.size, none)
  curves.parallel_each((at, edit curve) => {
    shape = shapes[Int(all[at].group)].0
    own_decline = if guides is some(each) { each[at].decline(shape, all[at].samples) } else { none }
    curve = scale(shape, own_decline, all[at].samples, percentile)
  })

  var groups = List<GroupFit>()
  for group in AgeGroup.all {
    (shape, source) = shapes[Int(group)]
    var scales = List<F64>()
    for at, series in all {
      if series.group == group and curves[at] is some(curve) { scales.push(curve.log_scale) }
    }

    typical = percentile_of(scales, 50).map(log_scale => Curve { shape, log_scale })
    groups.push(GroupFit { source, lactations: scales.size, typical })
  }

  Fit { groups, curves }
}
