// Works out how well each pen milked on each day, from how its cows did against their own curves.
import time { DayNumber }
import ./curves { Curve }
import ./days { PenId }
import ./declines { Point, Span }
import ./dips { max_days_apart }
import ./drops { Drops, Search }
import ./hospitals { Hospitals }
import ./lactations { Lactation }
import ./losses { Level, full_level, is_drop }
import ./shares { CowShare, Tally, full_share, level_of, tallies_of }
import ./spells
import ./stats { noise_of, percentile_of }

// A smaller step in a pen's share may only be its cows coming and going.
const min_step = 0.025

// A smaller rise in a pen's share can't make a drop of its normal days.
const min_rise = 0.04

// A cow is new for her first days of records.
const new_days = 7

// The tilt of the shapes is measured over stretches of a tenth of a pen's days.
const tilt_parts = 10

// A healthy herd may lose this much more of its milk in a day than the textbook shape does.
const max_extra_decline = 0.0015

type Shares = Map<(PenId, DayNumber), F64>

// Only a pen and day with enough cows has a level, and a hospital pen has none. A pen beats its
// `usual` on one day in four, and `first` is its earliest share. `risen` has how many times its
// usual share it gave, on each day of a spell of high readings.
pub type Levels {
  by_day: Shares,
  risen: Map<(PenId, DayNumber), F64>,
  corrections: Map<(PenId, DayNumber), F64> = Map(),  // those that aren't 1
  usual: Map<PenId, Level>,
  first: Map<PenId, F64>,
  pub readonly drops: Drops,
}

pub fn Levels.share(self, pen: PenId, date: DayNumber) -> F64? { try @by_day.get((pen, date)) }

pub fn Levels.get(self, pen: PenId, date: DayNumber, baseline: F64 = 1.0) -> Level? {
  level_of(try @share(pen, date) / baseline)
}

pub fn Levels.first_share(self, pen: PenId) -> F64 { @first.get(pen) else full_share }

// Returns the pen's median share on these dates, or its earliest if it had none on them.
pub fn Levels.share_over(self, pen: PenId, dates: [DayNumber]) -> F64 {
  percentile_of(dates.filter_map(date => @share(pen, date)), 50) else @first_share(pen)
}

fn Levels.rise(self, pen: PenId, date: DayNumber) -> F64 { @risen.get((pen, date)) else 1.0 }

// Returns what to multiply a day's milk by to undo her pen's drop or rise, before a curve is
// fitted. This goes by the pen's usual level, or one that it was `once_at` if that's higher, and
// not by the curves. Otherwise curves that were all too high would look like one long drop, and
// undoing it would keep them too high.
pub fn Levels.correction(self, pen: PenId, date: DayNumber, once_at: Level? = none) -> F64 {
  if once_at is some(level) and level > (@usual.get(pen) else full_level) {
    return @find_correction(pen, date, level)
  }

  @corrections.get((pen, date)) else 1.0
}

fn Levels.find_correction(self, pen: PenId, date: DayNumber, once_at: Level? = none) -> F64 {
  if @risen.get((pen, date)) is some(rise) { return 1.0 / rise }
  level = @get(pen, date) else return 1.0
  usual = max(@usual[pen], once_at else 1)
  is_down = level < usual and is_drop(level * full_level / usual)
  factor = if is_down { F64(usual) / F64(level) } else { 1.0 }

  // That misses a drop that has become usual, or that most of the curves have sunk to.
  kept = @drops.kept(pen, date) else return factor
  if is_drop(level_of(kept * factor)) { full_share / kept } else { factor }
}

fn Levels.is_down(self, pen: PenId, date: DayNumber) -> Bool {
  @correction(pen, date) > 1.0 or @drops.is_long(pen, date)
}

// Returns the stretches that she spent in her pens' drops. A drop that's near the line comes and
// goes, so a short break doesn't end one.
pub fn Levels.drops_of(self, lactation: Lactation) -> List<Span> {
  var spans = List<Span>()
  for record in lactation.days {
    if not @is_down(record.pen, record.date) { continue }
    day = lactation.days_in_milk(record.date)
    if edit spans.last() is some(span) and day - span.last <= max_days_apart {
      span.last = day
    } else {
      spans.push(Span { first: day, last: day })
    }
  }

  spans
}

// A pen's share stepped up or down on this day, apart from its drops.
pub data PenStep { pen: PenId, date: DayNumber }

// A drop that's near the line may not be added back, and one cow's days are too uneven to show it
// as a step. A whole pen's aren't.
pub fn Levels.steps(self) -> List<PenStep> {
  var by_pen = Map<PenId, List<(DayNumber, F64)>>(), steps = List<PenStep>()
  for (pen, date), share in @by_day {
    if not @is_down(pen, date) { by_pen.get_or_insert(pen, []).push((date, share)) }
  }

  for pen, days in by_pen {
    first = days[0].0
    points = days.map(((date, share)) => Point { day: date - first, offset: share.ln() })
    for day in declines.steps(points, min_step) { steps.push(PenStep { pen, date: first + day }) }
  }

  steps.sorted_by(step => step.date)
}

// Returns her pens' drops, and then the stretch that leads up to each of their `steps`.
pub fn Levels.stairs_of(self, lactation: Lactation, steps: [PenStep]) -> List<Span> {
  var stairs = @drops_of(lactation)
  for step in steps {
    at = lactation.days.partition_point(day => day.date < step.date)
    if at > 0 and lactation.days.get(at)?.pen == step.pen {
      stairs.push(Span { first: 0, last: lactation.days_in_milk(lactation.days[at - 1].date) })
    }
  }

  stairs
}

// A pen's shares, in order of date.
type History = List<(DayNumber, F64)>

// Returns what a day typically adds to the logarithm of every pen's share. A rise in much of the
// herd tilts the shapes, and would then look like the end of a slide.
fn tilt_of(histories: Map<PenId, History>) -> F64 {
  var slopes = List<F64>()
  for _, days in histories {
    apart = max(days.size / tilt_parts, 1)
    for at in apart..days.size {
      (then, now) = (days[at - apart], days[at])
      slopes.push((now.1 / then.1).ln() / F64(now.0 - then.0))
    }
  }

  percentile_of(slopes, 50) else 0.0
}

// Returns the tilt that would take the median cow's curve to the textbook shape.
fn textbook_tilt(lactations: [Lactation], curves: [Curve?]) -> F64 {
  var slopes = List<F64>()
  for at, lactation in lactations {
    curve = curves[at] else continue
    [first, .., last] = lactation.days else continue
    slopes.push(
      curve.extra_slope(lactation.days_in_milk(first.date), lactation.days_in_milk(last.date))
    )
  }

  -(percentile_of(slopes, 50) else 0.0)
}

// Whether half of these cows or more are new.
fn are_mostly_new(cows: [CowShare], date: DayNumber, lactations: [Lactation]) -> Bool {
  cows.count(cow => date - lactations[cow.lactation].days[0].date < new_days) * 2 >= cows.size
}

// Splits a pen's days wherever new cows take it over. Their curves may have sunk to a drop that's
// still to come, so the step in its share says nothing about its milk.
fn eras_of(pen: PenId, days: History, mostly_new: Set<(PenId, DayNumber)>) -> List<History> {
  var eras = List<History>(), was_new = false
  for day in days {
    is_new = mostly_new.has((pen, day.0))
    if eras.is_empty() or (is_new and not was_new) { eras.push([]) }
    eras[eras.size - 1].push(day)
    was_new = is_new
  }

  eras
}

fn Levels.add_spells(edit self, pen: PenId, days: History, tilt: F64) {
  readings = days.map(((date, share)) => share.ln() - tilt * F64(date - days[0].0))
  for spell in spells.find(readings, noise_of(readings), min_rise) {
    for (date, _) in days[spell.from..spell.to] { @risen[(pen, date)] = spell.height.exp() }
  }
}

fn Levels.new(
  take by_day: Shares,
  mostly_new: Set<(PenId, DayNumber)>,
  to_textbook: F64,
) -> Levels {
  var histories = Map<PenId, History>()
  for (pen, date), share in by_day { histories.get_or_insert(pen, []).push((date, share)) }

  // Milk that falls faster than a healthy herd's is sliding, and coming back from that is no spell.
  var tilt = tilt_of(histories)
  if tilt < to_textbook - max_extra_decline { tilt = to_textbook }
  var levels = Levels { by_day, risen: Map(), usual: Map(), first: Map(), drops: Drops.new() }
  for pen, days in histories {
    for era in eras_of(pen, days, mostly_new) { levels.add_spells(pen, era, tilt) }
    shares = days.map(((date, share)) => share / levels.rise(pen, date))
    levels.usual[pen] = level_of(shares.sorted()[shares.size * 3 / 4])
    levels.first[pen] = shares[0]
  }

  levels
}

// `all` has each pen's days in order of date.
fn Levels.find_drops(self, all: [Tally], lactations: Size) -> Drops {
  var search = Search.new(lactations)
  for day in all {
    rise = @rise(day.pen, day.date)
    cows = day.cows.map(cow => CowShare { ..cow, share: cow.share / rise })
    if @by_day.has((day.pen, day.date)) { search.judge(day.pen, day.date, cows, day.has_low_cow) }
    search.remember(day.pen, cows)
  }

  search.finish()
}

// Whether no named hospital has a level on any day.
pub spec fn Levels.leave_out(self, hospitals: Hospitals) -> Bool {
  every key, _ in @by_day { not hospitals.names(key.0) }
}

// `curves` has the curve of each lactation. The drops are searched for unless they're `known`.
pub fn Levels.find(
  lactations: [Lactation],
  curves: [Curve?],
  hospitals: Hospitals,
  known: Drops? = none,
) -> Levels {
  claim result.leave_out(hospitals)

  tallies = tallies_of(lactations, curves, hospitals)
  var by_day: Shares = Map(), mostly_new = Set<(PenId, DayNumber)>()
  for day in tallies {
    by_day[(day.pen, day.date)] = day.share else continue
    if are_mostly_new(day.cows, day.date, lactations) { mostly_new.add((day.pen, day.date)) }
  }

  var levels = Levels.new(by_day, mostly_new, textbook_tilt(lactations, curves))
  levels.drops = known else levels.find_drops(tallies, lactations.size)
  for (pen, date) in levels.by_day.keys() {
    factor = levels.find_correction(pen, date)
    if factor != 1.0 { levels.corrections[(pen, date)] = factor }
  }

  levels
}
