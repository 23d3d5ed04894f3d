// Works out how well each pen milked on each day, from how its cows did against their own curves.
import time { DayNumber }
import ./curves { Curve }
import ./days { PenId }
import ./declines { Point, Span }
import ./dips { max_days_apart }
import ./drops { CowShare, Drops, Search }
import ./lactations { Lactation }
import ./losses { Level, full_level, is_drop, low_percent }
import ./spells
import ./stats { noise_of, percentile_of }

// With fewer cows than this, a pen's drop can't be told from a few sick cows.
const min_cows = 4

// While the hospitals are guessed, a cow who is moved counts toward her new pen after this many
// normal readings in a row there. Otherwise the cows in a hospital would excuse one another.
const settling_days = 3

// A new cow is taken to be ill at this share or less. That's well past low, which a healthy cow
// often is for a day.
const ill_share = 8500.0

// A smaller step in a pen's share may only be its cows coming and going.
const min_step = 0.025

// A smaller rise in a pen's share can't make a drop of its normal days.
const min_rise = 0.04

// A cow is new for her first days of records.
const new_days = 7

// The tilt of the shapes is measured over stretches of a tenth of a pen's days.
const tilt_parts = 10

// A healthy herd may lose this much more of its milk in a day than the textbook shape does.
const max_extra_decline = 0.0015

data Move { date: DayNumber, from: PenId, to: PenId }

// The moves that most of a pen made together. Those cows are still the same pen.
pub type GroupMoves { moves: Set<Move> }

// The user has named the hospital pens, or else they're guessed from the milk of cows who moved.
pub type Hospitals = named(Set<PenId>) | guessed(GroupMoves)

pub fn Hospitals.guess(lactations: [Lactation]) -> Hospitals {
  var headcounts = Map<(DayNumber, PenId), Int>(), movers = Map<Move, Int>()
  for lactation in lactations {
    for at in 1..lactation.days.size {
      from = lactation.days[at - 1].pen
      day = lactation.days[at]
      headcounts.increment((day.date, from))
      if day.pen != from { movers.increment(Move { date: day.date, from, to: day.pen }) }
    }
  }

  movers.retain(
    (move, count) => count >= min_cows and count * 2 > headcounts[(move.date, move.from)]
  )
  :guessed(GroupMoves { moves: Set.of(movers.keys()) })
}

// Whether a cow who makes this move has to milk normally before she counts toward her new pen.
fn Hospitals.doubts(self, move: Move) -> Bool {
  self is :guessed(together) and not together.moves.has(move)
}

pub spec fn Hospitals.names(self, pen: PenId) -> Bool { self is :named(pens) and pens.has(pen) }

// A pen's share on a day is its median cow's milk, in ten-thousandths of her curve. Unlike a level,
// it can be over full. That's all that shows of a drop so long that the curves have sunk to it.
type Shares = Map<(PenId, DayNumber), F64>

// Only a pen and day with enough cows has a level, and a hospital pen has none. A pen beats its
// `usual` on one day in four, and `first` is its earliest share. `risen` has how many times its
// usual share it gave, on each day of a spell of high readings.
pub type Levels {
  by_day: Shares,
  risen: Map<(PenId, DayNumber), F64>,
  corrections: Map<(PenId, DayNumber), F64> = Map(),  // those that aren't 1
  usual: Map<PenId, Level>,
  first: Map<PenId, F64>,
  pub readonly drops: Drops,
}

pub const full_share = F64(full_level)

pub fn level_of(share: F64) -> Level { share.ceil().to_int_clamped(1, full_level) }

pub fn Levels.share(self, pen: PenId, date: DayNumber) -> F64? { try @by_day.get((pen, date)) }

pub fn Levels.get(self, pen: PenId, date: DayNumber, baseline: F64 = 1.0) -> Level? {
  level_of(try @share(pen, date) / baseline)
}

pub fn Levels.first_share(self, pen: PenId) -> F64 { @first.get(pen) else full_share }

// Returns the pen's median share on these dates, or its earliest if it had none on them.
pub fn Levels.share_over(self, pen: PenId, dates: [DayNumber]) -> F64 {
  percentile_of(dates.filter_map(date => @share(pen, date)), 50) else @first_share(pen)
}

fn Levels.rise(self, pen: PenId, date: DayNumber) -> F64 { @risen.get((pen, date)) else 1.0 }

// Returns what to multiply a day's milk by to undo her pen's drop or rise, before a curve is
// fitted. This goes by the pen's usual level, or one that it was `once_at` if that's higher, and
// not by the curves. Otherwise curves that were all too high would look like one long drop, and
// undoing it would keep them too high.
pub fn Levels.correction(self, pen: PenId, date: DayNumber, once_at: Level? = none) -> F64 {
  if once_at is some(level) and level > (@usual.get(pen) else full_level) {
    return @find_correction(pen, date, level)
  }

  @corrections.get((pen, date)) else 1.0
}

fn Levels.find_correction(self, pen: PenId, date: DayNumber, once_at: Level? = none) -> F64 {
  if @risen.get((pen, date)) is some(rise) { return 1.0 / rise }
  level = @get(pen, date) else return 1.0
  usual = max(@usual[pen], once_at else 1)
  is_down = level < usual and is_drop(level * full_level / usual)
  factor = if is_down { F64(usual) / F64(level) } else { 1.0 }

  // That misses a drop that has become usual, or that most of the curves have sunk to.
  kept = @drops.kept(pen, date) else return factor
  if is_drop(level_of(kept * factor)) { full_share / kept } else { factor }
}

fn Levels.is_down(self, pen: PenId, date: DayNumber) -> Bool {
  @correction(pen, date) > 1.0 or @drops.is_long(pen, date)
}

// Returns the stretches that she spent in her pens' drops. A drop that's near the line comes and
// goes, so a short break doesn't end one.
pub fn Levels.drops_of(self, lactation: Lactation) -> List<Span> {
  var spans = List<Span>()
  for record in lactation.days {
    if not @is_down(record.pen, record.date) { continue }
    day = lactation.days_in_milk(record.date)
    if edit spans.last() is some(span) and day - span.last <= max_days_apart {
      span.last = day
    } else {
      spans.push(Span { first: day, last: day })
    }
  }

  spans
}

// A pen's share stepped up or down on this day, apart from its drops.
pub data PenStep { pen: PenId, date: DayNumber }

// A drop that's near the line may not be added back, and one cow's days are too uneven to show it
// as a step. A whole pen's aren't.
pub fn Levels.steps(self) -> List<PenStep> {
  var by_pen = Map<PenId, List<(DayNumber, F64)>>(), steps = List<PenStep>()
  for (pen, date), share in @by_day {
    if not @is_down(pen, date) { by_pen.get_or_insert(pen, []).push((date, share)) }
  }

  for pen, days in by_pen {
    first = days[0].0
    points = days.map(((date, share)) => Point { day: date - first, offset: share.ln() })
    for day in declines.steps(points, min_step) { steps.push(PenStep { pen, date: first + day }) }
  }

  steps.sorted_by(step => step.date)
}

// Returns her pens' drops, and then the stretch that leads up to each of their `steps`.
pub fn Levels.stairs_of(self, lactation: Lactation, steps: [PenStep]) -> List<Span> {
  var stairs = @drops_of(lactation)
  for step in steps {
    at = lactation.days.partition_point(day => day.date < step.date)
    if at > 0 and lactation.days.get(at)?.pen == step.pen {
      stairs.push(Span { first: 0, last: lactation.days_in_milk(lactation.days[at - 1].date) })
    }
  }

  stairs
}

// A pen's shares, in order of date.
type History = List<(DayNumber, F64)>

// Returns what a day typically adds to the logarithm of every pen's share. A rise in much of the
// herd tilts the shapes, and would then look like the end of a slide.
fn tilt_of(histories: Map<PenId, History>) -> F64 {
  var slopes = List<F64>()
  for _, days in histories {
    apart = max(days.size / tilt_parts, 1)
    for at in apart..days.size {
      (then, now) = (days[at - apart], days[at])
      slopes.push((now.1 / then.1).ln() / F64(now.0 - then.0))
    }
  }

  percentile_of(slopes, 50) else 0.0
}

// Returns the tilt that would take the median cow's curve to the textbook shape.
fn textbook_tilt(lactations: [Lactation], curves: [Curve?]) -> F64 {
  var slopes = List<F64>()
  for at, lactation in lactations {
    curve = curves[at] else continue
    [first, .., last] = lactation.days else continue
    slopes.push(
      curve.extra_slope(lactation.days_in_milk(first.date), lactation.days_in_milk(last.date))
    )
  }

  -(percentile_of(slopes, 50) else 0.0)
}

// Whether half of these cows or more are new.
fn are_mostly_new(cows: [CowShare], date: DayNumber, lactations: [Lactation]) -> Bool {
  cows.count(cow => date - lactations[cow.lactation].days[0].date < new_days) * 2 >= cows.size
}

// Splits a pen's days wherever new cows take it over. Their curves may have sunk to a drop that's
// still to come, so the step in its share says nothing about its milk.
fn eras_of(pen: PenId, days: History, mostly_new: Set<(PenId, DayNumber)>) -> List<History> {
  var eras = List<History>(), was_new = false
  for day in days {
    is_new = mostly_new.has((pen, day.0))
    if eras.is_empty() or (is_new and not was_new) { eras.push([]) }
    eras[eras.size - 1].push(day)
    was_new = is_new
  }

  eras
}

fn Levels.add_spells(edit self, pen: PenId, days: History, tilt: F64) {
  readings = days.map(((date, share)) => share.ln() - tilt * F64(date - days[0].0))
  for spell in spells.find(readings, noise_of(readings), min_rise) {
    for (date, _) in days[spell.from..spell.to] { @risen[(pen, date)] = spell.height.exp() }
  }
}

fn Levels.new(
  take by_day: Shares,
  mostly_new: Set<(PenId, DayNumber)>,
  to_textbook: F64,
) -> Levels {
  var histories = Map<PenId, History>()
  for (pen, date), share in by_day { histories.get_or_insert(pen, []).push((date, share)) }

  // Milk that falls faster than a healthy herd's is sliding, and coming back from that is no spell.
  var tilt = tilt_of(histories)
  if tilt < to_textbook - max_extra_decline { tilt = to_textbook }
  var levels = Levels { by_day, risen: Map(), usual: Map(), first: Map(), drops: Drops.new() }
  for pen, days in histories {
    for era in eras_of(pen, days, mostly_new) { levels.add_spells(pen, era, tilt) }
    shares = days.map(((date, share)) => share / levels.rise(pen, date))
    levels.usual[pen] = level_of(shares.sorted()[shares.size * 3 / 4])
    levels.first[pen] = shares[0]
  }

  levels
}

// `all` has each pen's days in order of date.
fn Levels.find_drops(self, all: [Counted], lactations: Size) -> Drops {
  var search = Search.new(lactations)
  for day in all {
    rise = @rise(day.pen, day.date)
    cows = day.cows.map(cow => CowShare { ..cow, share: cow.share / rise })
    if @by_day.has((day.pen, day.date)) { search.judge(day.pen, day.date, cows, day.has_low_cow) }
    search.remember(day.pen, cows)
  }

  search.finish()
}

// Returns the share that more than half of the cows were at or under.
fn median_share(take shares: List<F64>) -> F64? {
  if shares.size < min_cows { none } else { percentile_of(shares, 50) }
}

// Returns how many normal days in a row she has had, after one with this share in a pen at `level`.
fn count_normal(so_far: Int, share: F64, level: Level) -> Int {
  if share > F64(level - full_level * low_percent / 100) { so_far + 1 } else { 0 }
}

// A cow was moved to a pen on this day.
data Arrival { lactation: Size, date: DayNumber }

// A cow who was moved, and hasn't yet had her normal days against her own curve.
data Newcomer { arrival: Arrival, share: F64 }

// The cows who had a complete day in a pen. `residents` has all but the newcomers.
data PenDay { residents: List<CowShare> = [], newcomers: List<Newcomer> = [] }

fn PenDay.has_low_cow(self) -> Bool {
  low = full_share * F64(100 - low_percent) / 100.0
  @residents.any(cow => cow.share <= low) or @newcomers.any(cow => cow.share <= low)
}

// The cows who count toward a pen on a day.
data Counted { pen: PenId, date: DayNumber, cows: List<CowShare>, has_low_cow: Bool }

type PenDays = Map<(DayNumber, PenId), PenDay>

fn pen_days(lactations: [Lactation], curves: [Curve?], hospitals: Hospitals) -> PenDays {
  var all: PenDays = Map()
  for number, lactation in lactations {
    curve = curves[number] else continue
    var normal_days = settling_days, moved_on = lactation.calving.date
    for at, day in lactation.days {
      from = if at == 0 { day.pen } else { lactation.days[at - 1].pen }
      if from != day.pen and hospitals.doubts(Move { date: day.date, from, to: day.pen }) {
        (normal_days, moved_on) = (0, day.date)
      }

      milk = day.milk else continue
      share = F64((milk * full_level).ceil_div(curve.milk(lactation.days_in_milk(day.date))))
      edit cows = all.get_or_insert((day.date, day.pen), PenDay {})
      if normal_days >= settling_days {
        cows.residents.push(CowShare { lactation: number, share })
      } else {
        cows.newcomers.push(Newcomer {
          arrival: Arrival { lactation: number, date: moved_on },
          share,
        })

        normal_days = count_normal(normal_days, share, full_level)
      }
    }
  }

  all
}

// A pen is a hospital if, on three days in four, a third of its cows are ill newcomers. Its few
// residents are then mostly cows who were moved before they fell, and they mustn't excuse the rest.
fn likely_hospitals(all: PenDays) -> Set<PenId> {
  var days = Map<PenId, Int>(), ill_days = Map<PenId, Int>()
  for (_, pen), cows in all {
    count = cows.residents.size + cows.newcomers.size
    if count < min_cows { continue }
    days.increment(pen)
    if cows.newcomers.count(cow => cow.share <= ill_share) * 3 >= count { ill_days.increment(pen) }
  }

  Set.of(ill_days.keys().filter(pen => ill_days[pen] * 4 >= days[pen] * 3))
}

// Whether no named hospital has a level on any day.
pub spec fn Levels.leave_out(self, hospitals: Hospitals) -> Bool {
  every key, _ in @by_day { not hospitals.names(key.0) }
}

// `curves` has the curve of each lactation. The drops are searched for unless they're `known`.
pub fn Levels.find(
  lactations: [Lactation],
  curves: [Curve?],
  hospitals: Hospitals,
  known: Drops? = none,
) -> Levels {
  claim result.leave_out(hospitals)

  all = pen_days(lactations, curves, hospitals)
  hospital_pens = if hospitals is :named(pens) { pens } else { likely_hospitals(all) }

  // While a pen is down, a newcomer's day is normal if she keeps up with it. Otherwise the pen
  // would lose its level once its residents had moved on.
  var by_day: Shares = Map(), normal_days = Map<Arrival, Int>()
  var searched = List<Counted>(), mostly_new = Set<(PenId, DayNumber)>()
  for (date, pen) in all.keys().sorted() {
    cows = all[(date, pen)]
    joined = cows.newcomers.filter(cow => (normal_days.get(cow.arrival) else 0) >= settling_days)
    counted = cows.residents
      + joined.map(cow => CowShare { lactation: cow.arrival.lactation, share: cow.share })
    var level: Level = full_level
    if not hospital_pens.has(pen) and median_share(counted.map(cow => cow.share)) is some(share) {
      by_day[(pen, date)] = share
      if are_mostly_new(counted, date, lactations) { mostly_new.add((pen, date)) }
      if is_drop(level_of(share)) { level = level_of(share) }
    }

    if known is none {
      searched.push(Counted { pen, date, cows: counted, has_low_cow: cows.has_low_cow() })
    }

    for cow in cows.newcomers {
      edit days = normal_days.get_or_insert(cow.arrival, 0)
      if days < settling_days { days = count_normal(days, cow.share, level) }
    }
  }

  var levels = Levels.new(by_day, mostly_new, textbook_tilt(lactations, curves))
  levels.drops = known else levels.find_drops(searched, lactations.size)
  for (pen, date) in levels.by_day.keys() {
    factor = levels.find_correction(pen, date)
    if factor != 1.0 { levels.corrections[(pen, date)] = factor }
  }

  levels
}
