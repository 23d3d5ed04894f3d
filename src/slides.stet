// Works out what a moved cow is allowed for a slow slide in her new pen. Its own cows' curves
// follow such a slide, so its level doesn't show it, but she meets all of it when she comes.
import time { DayNumber }
import ./curves { Shape }
import ./days { Day, PenId }
import ./declines { Point, Span }
import ./lactations { Lactation }
import ./losses { Level, full_level }
import ./pens { Levels }
import ./shares { level_of }
import ./stats { median_by }
import ./trends { Height, Trends }

// A smaller slide gives her no dip.
const min_slide = 0.03

// A slide has to be this many standard errors, or it may just be how its pen's cows decline.
const slide_errors = 2.0

// Two pens are taken to have stood alike on this many of their first days.
const first_days = 7

// What she can give in a pen is the median of her best run of this many days there.
const proving_days = 14

// A move is measured over this many days on each side.
const move_days = 5

// The moves between two pens near a day are up to this many on each side of it, and at least
// `min_moves` in all.
const nearby_moves = 4
const min_moves = 3

// Where the shapes fit badly, each cow in a pen may gain this much on hers while she's there. That
// adds up in its height, as one cow follows another.
const misfit = 0.15

// On this day she was allowed to give the part `kept` of what she would have in her `home` pen.
// Chance could account for `doubt` of that.
pub data Allowance { date: DayNumber, home: PenId, kept: F64, doubt: F64 }

pub fn Allowance.level(self, levels: Levels) -> Level {
  level_of(@kept * F64(levels.get(@home, @date) else full_level))
}

// One lactation's allowances, in order of date.
pub data Slid { days: List<Allowance> = [] }

// Returns none unless her pen has a level, and the allowance is clearly under it.
pub fn Slid.on(self, day: Day, levels: Levels) -> Allowance? {
  claim if levels.share(day.pen, day.date) is none { result is none }

  allowed = try @days.get(@days.partition_point(each => each.date < day.date))
  if allowed.date != day.date { return none }
  shown = try levels.get(day.pen, day.date)
  if F64(allowed.level(levels)) < F64(shown) * (1.0 - allowed.doubt) { allowed } else { none }
}

// Returns the height on the last day up to this one, or else the first.
fn height_on(days: [Height], date: DayNumber) -> Height {
  days[max(days.partition_point(day => day.date <= date) - 1, 0)]
}

fn height_from(days: [Height], date: DayNumber) -> F64 {
  from = min(days.partition_point(day => day.date < date), days.size - 1)
  median_by(days[from..].first_items(first_days), day => day.height)
}

// Returns how far `pen` was above `other` when they first both had cows.
fn first_gap(pen: [Height], other: [Height]) -> F64 {
  began = max(pen[0].date, other[0].date)
  height_from(pen, began) - height_from(other, began)
}

// A complete day outside the hospitals. `lead` is her milk against her pen's height.
data StayDay { date: DayNumber, pen: PenId, lead: F64 }

fn stay_days(lactation: Lactation, trends: Trends) -> List<StayDay> {
  lactation.days.filter_map(day => {
    heights = trends.of(day.pen)
    if heights.is_empty() { return none }
    lead = trends.offset(lactation, day.date, try day.milk) - height_on(heights, day.date).height
    StayDay { date: day.date, pen: day.pen, lead }
  })
}

fn take_off_decline(edit days: [StayDay], lactation: Lactation) {
  points = days.map(day => Point { day: lactation.days_in_milk(day.date), offset: day.lead })
  stays = days.chunks_by(day => day.pen).map(stay => Span {
    first: lactation.days_in_milk(stay[0].date),
    last: lactation.days_in_milk(stay[stay.size - 1].date),
  })

  decline = declines.fit(curves.falling_days(points), stays) else return
  for at, edit day in days { day.lead -= decline.log_height(points[at].day) }
}

// Returns her best lead so far on each day of a stay, so that falling ill there doesn't lower it.
fn best_leads(stay: [StayDay]) -> List<F64> {
  var best = -F64.infinity(), all = List<F64>()
  for from in 0..stay.size by proving_days {
    run = stay.first_items(from + proving_days).last_items(proving_days)
    best = max(best, median_by(run, day => day.lead))
    all.grow_to(min(from + proving_days, stay.size), best)
  }

  all
}

// A cow gave `gain` more after a move than the two pens' heights would have it.
data MoveGain { date: DayNumber, gain: F64 }

// The moves from one pen to another, in order of date.
type MoveGains = Map<(PenId, PenId), List<MoveGain>>

fn moves_of(herd: [List<StayDay>], trends: Trends) -> MoveGains {
  var moves: MoveGains = Map()
  for days in herd {
    stays = days.chunks_by(day => day.pen)
    for at in 1..stays.size {
      (before, after) = (stays[at - 1].last_items(move_days), stays[at].first_items(move_days))
      (from, to) = (before[0].pen, after[0].pen)
      change = median_by(after, day => day.lead) - median_by(before, day => day.lead)
      gain = change + first_gap(trends.of(to), trends.of(from))
      moves.get_or_insert((from, to), []).push(MoveGain { date: after[0].date, gain })
    }
  }

  for _, edit each in moves { each.sort_by(move => move.date) }
  moves
}

// Returns the typical move near a day, or none if there are too few.
fn typical_move(moves: [MoveGain], date: DayNumber) -> MoveGain? {
  next = moves.partition_point(move => move.date <= date)
  near = moves[max(next - nearby_moves, 0)..].first_items(min(next, nearby_moves) + nearby_moves)
  if near.size < min_moves { return none }
  MoveGain { date: near[near.size / 2].date, gain: median_by(near, move => move.gain) }
}

// How many more times one pen's cows have been replaced than another's, by a date.
fn turnover_gap(pen: [Height], other: [Height], date: DayNumber) -> F64 {
  height_on(pen, date).turnover - height_on(other, date).turnover
}

// Her home is the last pen in which she needed no allowance. She's allowed what a later one has
// slid beside it, but no more than she has herself, nor than the cows who made the same move about
// then.
fn Slid.find(days: [StayDay], trends: Trends, moves: MoveGains) -> Slid {
  var slid = Slid {}, home = days.first()?.pen else 0, home_lead = 0.0
  for stay in days.chunks_by(day => day.pen) {
    (pen, leads) = (stay[0].pen, best_leads(stay))
    if pen != home {
      (heights, at_home) = (trends.of(pen), trends.of(home))
      start = first_gap(heights, at_home)
      others = moves.get((home, pen)) else []
      for at, day in stay {
        (here, there) = (height_on(heights, day.date), height_on(at_home, day.date))
        usual = typical_move(others, day.date)
          else MoveGain { date: max(heights[0].date, at_home[0].date), gain: 0.0 }
        gain = max(max(leads[at] + start - home_lead, usual.gain), 0.0)
        kept = here.height - there.height - start + gain
        unchecked =
          turnover_gap(heights, at_home, day.date) - turnover_gap(heights, at_home, usual.date)
        chance = slide_errors * (here.variance + there.variance).sqrt()
        doubt = max(min_slide, chance + misfit * unchecked.abs())
        if kept < -doubt {
          slid.days.push(Allowance { date: day.date, home, kept: kept.exp(), doubt })
        }
      }
    }

    if slid.days.last()?.date != stay[stay.size - 1].date {
      (home, home_lead) = (pen, leads[stay.size - 1])
    }
  }

  slid
}

// Returns each lactation's allowances. `shapes` has each age group's.
pub fn find(
  herd: [Lactation],
  take shapes: List<Shape>,
  hospitals: Set<PenId>,
  has_declines: Bool,
) -> List<Slid> {
  trends = Trends.find(herd, shapes, hospitals)
  var days = List.filled(herd.size, List<StayDay>())
  days.parallel_each((at, edit hers) => {
    hers = stay_days(herd[at], trends)

    // A cow who never moved is allowed nothing.
    if hers.all(day => day.pen == hers[0].pen) { hers.clear() }
    if has_declines { take_off_decline(edit hers, herd[at]) }
  })

  moves = moves_of(days, trends)
  var all = List.filled(herd.size, Slid {})
  all.parallel_each((at, edit slid) => { slid = Slid.find(days[at], trends, moves) })
  all
}
