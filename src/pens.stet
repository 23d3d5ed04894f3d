// Works out how well each pen milked on each day, from how its cows did against their own curves.
import sorted
import time { DayNumber }
import ./curves { Curve }
import ./days { PenId }
import ./lactations { Lactation }
import ./losses { Level, full_level, is_drop, low_percent }

// With fewer cows than this, a pen's drop can't be told from a few sick cows.
const min_cows = 4

// A cow who is moved counts toward her new pen after this many normal readings in a row there.
// Otherwise the cows in a hospital pen would excuse one another.
const settling_days = 3

data Move { date: DayNumber, from: PenId, to: PenId }

// The moves that most of a pen made together. Those cows are still the same pen.
pub type GroupMoves { moves: Set<Move> }

pub fn GroupMoves.find(lactations: [Lactation]) -> GroupMoves {
  var headcounts = Map<(DayNumber, PenId), Int>(), movers = Map<Move, Int>()
  for lactation in lactations {
    for at in 1..lactation.days.size {
      from = lactation.days[at - 1].pen
      day = lactation.days[at]
      headcounts.increment((day.date, from))
      if day.pen != from { movers.increment(Move { date: day.date, from, to: day.pen }) }
    }
  }

  movers.retain(
    (move, count) => count >= min_cows and count * 2 > headcounts[(move.date, move.from)]
  )
  GroupMoves { moves: Set.of(movers.keys()) }
}

// Only a pen and day with enough cows has a level. A pen beats its `usual` on one day in four.
pub type Levels { by_day: Map<(PenId, DayNumber), Level>, usual: Map<PenId, Level> }

pub fn Levels.get(self, pen: PenId, date: DayNumber) -> Level? { try @by_day.get((pen, date)) }

// Returns what to multiply a day's milk by to undo her pen's drop, before a curve is fitted to it.
// This goes by the pen's usual level and not by the curves. Otherwise curves that were all too high
// would look like one long drop, and undoing it would keep them too high.
pub fn Levels.correction(self, pen: PenId, date: DayNumber) -> F64 {
  level = @get(pen, date) else return 1.0
  usual = @usual[pen]
  if level < usual and is_drop(level * full_level / usual) { F64(usual) / F64(level) } else { 1.0 }
}

fn usual_levels(by_day: Map<(PenId, DayNumber), Level>) -> Map<PenId, Level> {
  var by_pen = Map<PenId, List<Level>>(), usual = Map<PenId, Level>()
  for (pen, _), level in by_day { by_pen.get_or_insert(pen, []).push(level) }
  for pen, levels in by_pen { usual[pen] = levels.sorted()[levels.size * 3 / 4] }
  usual
}

// Returns the level that more than half of the cows were at or under. Each of `shares` is a cow's
// milk in ten-thousandths of her curve.
fn median_level(take shares: List<Int>) -> Level? {
  if shares.size < min_cows { return none }
  middle = shares.size / 2
  sorted.select_nth(edit shares, middle, (a, b) => a < b)
  min(shares[middle], full_level)
}

// `curves` has the curve of each lactation.
pub fn Levels.find(lactations: [Lactation], curves: [Curve?], group_moves: GroupMoves) -> Levels {
  var shares = Map<(PenId, DayNumber), List<Int>>()
  for number, lactation in lactations {
    curve = curves[number] else continue
    var normal_days = settling_days
    for at, day in lactation.days {
      from = if at == 0 { day.pen } else { lactation.days[at - 1].pen }
      if from != day.pen and not group_moves.moves.has(Move { date: day.date, from, to: day.pen }) {
        normal_days = 0
      }

      milk = day.milk else continue
      share = (milk * full_level).ceil_div(curve.milk(lactation.days_in_milk(day.date)))
      if normal_days >= settling_days {
        shares.get_or_insert((day.pen, day.date), []).push(share)
      } else {
        normal_days = if share * 100 > full_level * (100 - low_percent) {
          normal_days + 1
        } else {
          0
        }
      }
    }
  }

  var by_day = Map<(PenId, DayNumber), Level>()
  for pen_day, cows in shares {
    if median_level(cows) is some(level) { by_day[pen_day] = level }
  }

  Levels { usual: usual_levels(by_day), by_day }
}
