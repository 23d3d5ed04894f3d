// Finds how much faster than her group's shape a cow's milk falls off. Her days are fitted as
// stairs that all have one slope, so that a step from one stair to the next is no part of it.
import ./stats { noise_of_gaps, percentile_of }

// A decline needs this many days, with the first and last this far apart.
const min_days = 30
const min_span_days = 45

// A decline is the percentage that she loses in this many days.
pub const period_days = 30
pub const max_percent = 8.0

// A reading is wild if it's this many times her days' noise from the median of the days around it.
const wild_noises = 4.0
const neighborhood = 5

// A step has to be this many standard errors, which chance seldom gives.
const step_errors = 4.5
const max_steps = 12

// A shorter stair is left out. It may be the end of an illness, with a steep slope of its own.
const min_stair_days = 8

// About how much a pen's drop may deepen or fade in a day.
const drop_slope = 0.0007

// `offset` is the logarithm of her milk over her group's shape.
pub data Point { day: Size, offset: F64 }

// Days in milk, from the first to the last.
pub data Span { first: Size, last: Size }

fn Span.has(self, day: Size) -> Bool { @first <= day <= @last }

pub type Tenths = Int where -80 <= it <= 80

// `slope` is what each day of the span adds to the logarithm of her milk.
pub data Decline { slope: F64, span: Span }

pub fn Decline.new(percent: F64, span: Span) -> Decline {
  Decline { slope: (1.0 - percent / 100.0).ln() / F64(period_days), span }
}

fn percent_of(slope: F64) -> F64 { 100.0 * (1.0 - (slope * F64(period_days)).exp()) }

// The percentage as it's printed.
pub fn Decline.tenths(self) -> Tenths {
  (10.0 * percent_of(@slope)).round().to_int(-80, 80) else panic("a decline is within its limits")
}

// It's 0 in the middle of the span, so that her scale can still be compared with other cows'.
pub fn Decline.log_height(self, day: Size) -> F64 {
  @slope * (F64(min(max(day, @span.first), @span.last)) - F64(@span.first + @span.last) / 2.0)
}

// Returns how each point differs from the one before.
fn changes(points: [Point], change: fn(Point, Point) -> F64) -> List<F64> {
  List.filled_by(points.size - 1, at => change(points[at], points[at + 1]))
}

fn median_change(points: [Point], change: fn(Point, Point) -> F64) -> F64 {
  percentile_of(changes(points, change), 50) else panic("there are several points")
}

// Returns how much the points vary, apart from a steady trend.
fn noise_about_trend(points: [Point]) -> F64 {
  trend = median_change(points, (a, b) => (b.offset - a.offset) / F64(b.day - a.day))
  noise_of_gaps(changes(points, (a, b) => (b.offset - a.offset - trend * F64(b.day - a.day)).abs()))
}

// Leaves out a few days that are far from any others. They're mostly the best days of a long dip,
// and would pull hard on the slope.
fn without_strays(points: [Point]) -> List<Point> {
  usual_gap = median_change(points, (a, b) => F64(b.day - a.day))
  var kept = List<Point>(), from = 0
  for to in 1..=points.size {
    if to < points.size and F64(points[to].day - points[to - 1].day) <= 4.0 * usual_gap { continue }
    if to - from >= neighborhood { kept.extend(points[from..to]) }
    from = to
  }

  kept
}

fn without_wild(points: [Point], noise: F64) -> List<Point> {
  var kept = List<Point>()
  for at, point in points {
    from = (at - neighborhood / 2).clamp(0, points.size - neighborhood)
    around = points[from..from + neighborhood]
    above = around.count(other => point.offset - other.offset > wild_noises * noise)
    below = around.count(other => other.offset - point.offset > wild_noises * noise)
    if max(above, below) * 2 < neighborhood { kept.push(point) }
  }

  kept
}

// Days only count as odd while they're few.
fn if_most(take kept: List<Point>, points: [Point]) -> List<Point> {
  if kept.size * 3 >= points.size * 2 { kept } else { copy points }
}

fn center(stair: [Point]) -> (F64, F64) {
  var days = 0.0, offsets = 0.0
  for point in stair {
    days += F64(point.day)
    offsets += point.offset
  }

  (days / F64(stair.size), offsets / F64(stair.size))
}

// The least-squares slope within the stairs. `spread` is the sum of the squares of their days.
data Line { slope: F64, spread: F64 }

fn line_through(stairs: [List<Point>]) -> Line {
  var spread = 0.0, products = 0.0
  for stair in stairs {
    (day, offset) = center(stair)
    for point in stair {
      spread += (F64(point.day) - day).powi(2)
      products += (F64(point.day) - day) * (point.offset - offset)
    }
  }

  Line { slope: if spread > 0.0 { products / spread } else { 0.0 }, spread }
}

// A step before the point `at` of a stair. `gain` is how much it takes off the squared errors.
data Step { stair: Size, at: Size, height: F64, gain: F64 }

// Returns the step that explains the most, once the slope has been fitted again with it.
fn best_step(stairs: [List<Point>]) -> Step? {
  line = line_through(stairs)
  var best: Step? = none
  for number, stair in stairs {
    (day, offset) = center(stair)
    var days = 0.0, errors = 0.0
    for at in 1..stair.size {
      days += F64(stair[at - 1].day) - day
      errors += stair[at - 1].offset - offset - line.slope * (F64(stair[at - 1].day) - day)

      // This is how many days' evidence there is for a step here that the slope can't mimic.
      weight = F64(at * (stair.size - at)) / F64(stair.size) - days * days / line.spread
      if weight <= 0.0 { continue }
      gain = errors * errors / weight
      if gain > (best?.gain else 0.0) {
        best = Step { stair: number, at, height: -errors / weight, gain }
      }
    }
  }

  best
}

// Puts each item on the first of the stairs that has its day. The last list has the rest.
pub fn by_stair<T: Copy>(items: [T], stairs: [Span], day: fn(T) -> Size) -> List<List<T>> {
  var lists = List.filled(stairs.size + 1, List<T>())
  for item in items {
    lists[stairs.find_where(span => span.has(day(item))) else stairs.size].push(item)
  }

  lists
}

// Returns the stairs that the points are on, starting from the `known` ones, and their noise.
fn find_stairs(points: [Point], known: [Span], min_height: F64 = 0.0) -> (List<List<Point>>, F64) {
  near = if_most(without_strays(points), points)

  noise = noise_about_trend(near)
  var stairs = by_stair(if_most(without_wild(near, noise), near), known, point => point.day)

  // The last days of a drop may have passed for normal ones.
  if edit stairs.last() is some(rest) and known.size > 0 and rest.size >= neighborhood {
    rest = if_most(without_strays(rest), rest)
  }

  stairs.retain(stair => not stair.is_empty())
  for _ in 0..max_steps {
    step = best_step(stairs) else break
    is_clear = step.gain > (step_errors * noise).powi(2)
    if not is_clear or step.height.abs() <= max(noise, min_height) { break }
    later = stairs[step.stair].split_off(step.at)
    stairs.push(later)
    if stairs.any(stair => stair.size >= min_stair_days) {
      stairs.retain(stair => stair.size >= min_stair_days)
    }
  }

  (stairs, noise)
}

// Returns the days on which the points step up or down by more than `min_height`.
pub fn steps(points: [Point], min_height: F64) -> List<Size> {
  if points.size < min_days { return [] }
  find_stairs(points, [], min_height).0.map(stair => stair[0].day).sorted().split_off(1)
}

// Returns the days that a decline would apply to, or none if there are too few for one.
pub fn span_of<T>(items: [T], day: fn(T) -> Size) -> Span? {
  if items.size < min_days { return none }
  span = Span { first: day(items[0]), last: day(items[items.size - 1]) }
  if span.last - span.first < min_span_days { none } else { span }
}

fn held(slope: F64, span: Span) -> Decline {
  Decline.new(percent_of(slope).clamp(-max_percent, max_percent), span)
}

// `points` are in order of day. Those on one of her pen's stairs are only compared with one
// another, so it doesn't matter how much of a drop has been added back.
pub fn fit(points: [Point], pen_stairs: [Span] = []) -> Decline? {
  claim (result is not none)
    == (points.size >= 30 and points[points.size - 1].day - points[0].day >= 45)
  claim if result is some(decline) {
    decline.span.first == points[0].day and decline.span.last == points[points.size - 1].day
  }

  span = try span_of(points, point => point.day)
  held(line_through(find_stairs(points, pen_stairs).0).slope, span)
}

// As `fit`, before her pen's drops have been added back at all. A drop may deepen or fade, so this
// goes by her other days as far as they can be trusted.
pub fn guess(points: [Point], pen_drops: [Span]) -> Decline? {
  whole = try fit(points, pen_drops)
  others = points.filter(point => not pen_drops.any(drop => drop.has(point.day)))
  if others.size < neighborhood or others.size == points.size { return whole }
  (stairs, noise) = find_stairs(others, [])
  line = line_through(stairs)
  evidence = line.spread * drop_slope.powi(2)
  trust = evidence / (evidence + noise.powi(2))
  held(trust * line.slope + (1.0 - trust) * whole.slope, whole.span)
}
