// Works out how well each pen milked on each day, from how its cows did against their own curves.
import time { DayNumber }
import ./curves { Curve }
import ./days { PenId }
import ./drops { Drops }
import ./hospitals { Hospitals }
import ./lactations { Lactation }
import ./losses { Level, full_level, is_drop }
import ./pen_spells { Rises }
import ./shares { Tally, full_share, level_of, tallies_of }
import ./stats { percentile_of }

// A pen beats its usual level on one day in four.
const usual_percentile = 75

// A day on which a pen has a level.
pub data PenDay {
  share: F64,
  usual: Level,
  rise: F64,   // how many times its usual share it gave, if it was in a spell, and otherwise 1
  kept: F64?,  // what its cows gave of their earlier shares, if it was in a drop
}

// Returns what to multiply a cow's milk by to undo her pen's drop or rise. This goes by the pen's
// usual level, or one that it was `once_at` if that's higher, and not by the curves. Otherwise
// curves that were all too high would look like one long drop, and undoing it would keep them too
// high.
pub fn PenDay.correction(self, once_at: Level?) -> F64 {
  if @rise != 1.0 { return 1.0 / @rise }
  (level, usual) = (level_of(@share), max(@usual, once_at else 1))
  is_down = level < usual and is_drop(level * full_level / usual)
  factor = if is_down { F64(usual) / F64(level) } else { 1.0 }

  // That misses a drop that has become usual, or that most of the curves have sunk to.
  kept = @kept else return factor
  if is_drop(level_of(kept * factor)) { full_share / kept } else { factor }
}

// Only a pen and day with enough cows has a level, and a hospital pen has none. `by_day` is in
// order of date, and `first` has each pen's earliest share.
pub type Levels {
  pub readonly by_day: Map<(PenId, DayNumber), PenDay>,
  first: Map<PenId, F64>,
  pub readonly drops: Drops,
}

pub fn Levels.share(self, pen: PenId, date: DayNumber) -> F64? { @by_day.get((pen, date))?.share }

pub fn Levels.get(self, pen: PenId, date: DayNumber, baseline: F64 = 1.0) -> Level? {
  level_of(try @share(pen, date) / baseline)
}

pub fn Levels.first_share(self, pen: PenId) -> F64 { @first.get(pen) else full_share }

// Returns the pen's median share on these dates, or its earliest if it had none on them.
pub fn Levels.share_over(self, pen: PenId, dates: [DayNumber]) -> F64 {
  percentile_of(dates.filter_map(date => @share(pen, date)), 50) else @first_share(pen)
}

// There's nothing to undo on a day that the pen has no level.
pub fn Levels.correction(self, pen: PenId, date: DayNumber, once_at: Level? = none) -> F64 {
  @by_day.get((pen, date))?.correction(once_at) else 1.0
}

pub fn Levels.is_down(self, pen: PenId, date: DayNumber) -> Bool {
  @correction(pen, date) > 1.0 or @drops.is_long(pen, date)
}

// Returns each pen's shares in order of date, with its spells taken off.
fn plain_shares(tallies: [Tally], rises: Rises) -> Map<PenId, List<F64>> {
  var by_pen = Map<PenId, List<F64>>()
  for day in tallies {
    share = day.share else continue
    by_pen.get_or_insert(day.pen, []).push(share / rises.on(day.pen, day.date))
  }

  by_pen
}

// Whether no named hospital has a level on any day.
pub spec fn Levels.leave_out(self, hospitals: Hospitals) -> Bool {
  every key, _ in @by_day { not hospitals.names(key.0) }
}

// `curves` has the curve of each lactation. The drops are searched for unless they're `known`.
pub fn Levels.find(
  lactations: [Lactation],
  curves: [Curve?],
  hospitals: Hospitals,
  known: Drops? = none,
) -> Levels {
  claim result.leave_out(hospitals)

  tallies = tallies_of(lactations, curves, hospitals)
  rises = Rises.find(tallies, lactations, curves)
  drops = known else Drops.find(tallies, rises, lactations.size)
  var usual = Map<PenId, Level>(), first = Map<PenId, F64>()
  for pen, shares in plain_shares(tallies, rises) {
    usual[pen] = level_of(percentile_of(shares, usual_percentile) else panic("it has a share"))
    first[pen] = shares[0]
  }

  var by_day = Map<(PenId, DayNumber), PenDay>()
  for day in tallies {
    share = day.share else continue
    (rise, kept) = (rises.on(day.pen, day.date), drops.kept(day.pen, day.date))
    by_day[(day.pen, day.date)] = PenDay { share, usual: usual[day.pen], rise, kept }
  }

  Levels { by_day, first, drops }
}
