// Finds the spells of high readings that whole pens had.
import time { DayNumber }
import ./curves { Curve }
import ./days { PenId }
import ./lactations { Lactation }
import ./shares { Tally }
import ./spells
import ./stats { noise_of, percentile_of }

// A smaller rise in a pen's share can't make a drop of its normal days.
const min_rise = 0.04

// A cow is new for her first days of records.
const new_days = 7

// The tilt of the shapes is measured over stretches of a tenth of a pen's days.
const tilt_parts = 10

// A healthy herd may lose this much more of its milk in a day than the textbook shape does.
const max_extra_decline = 0.0015

// How many times its usual share a pen gave, on each day of a spell.
pub type Rises { by_day: Map<(PenId, DayNumber), F64> }

// Returns 1 for a day that's in no spell.
pub fn Rises.on(self, pen: PenId, date: DayNumber) -> F64 { @by_day.get((pen, date)) else 1.0 }

data PastShare { date: DayNumber, share: F64, is_mostly_new: Bool }

// A pen's shares, in order of date.
type History = List<PastShare>

fn histories_of(tallies: [Tally], lactations: [Lactation]) -> Map<PenId, History> {
  var histories = Map<PenId, History>()
  for day in tallies {
    share = day.share else continue
    new_cows = day.cows.count(cow => day.date - lactations[cow.lactation].days[0].date < new_days)
    histories.get_or_insert(day.pen, [])
      .push(PastShare { date: day.date, share, is_mostly_new: new_cows * 2 >= day.cows.size })
  }

  histories
}

// Returns what a day typically adds to the logarithm of every pen's share. A rise in much of the
// herd tilts the shapes, and would then look like the end of a slide.
fn tilt_of(histories: Map<PenId, History>) -> F64 {
  var slopes = List<F64>()
  for _, days in histories {
    apart = max(days.size / tilt_parts, 1)
    for at in apart..days.size {
      (then, now) = (days[at - apart], days[at])
      slopes.push((now.share / then.share).ln() / F64(now.date - then.date))
    }
  }

  percentile_of(slopes, 50) else 0.0
}

// Returns the tilt that would take the median cow's curve to the textbook shape.
fn textbook_tilt(lactations: [Lactation], curves: [Curve?]) -> F64 {
  var slopes = List<F64>()
  for at, lactation in lactations {
    curve = curves[at] else continue
    [first, .., last] = lactation.days else continue
    slopes.push(
      curve.extra_slope(lactation.days_in_milk(first.date), lactation.days_in_milk(last.date))
    )
  }

  -(percentile_of(slopes, 50) else 0.0)
}

// Splits a pen's days wherever new cows take it over. Their curves may have sunk to a drop that's
// still to come, so the step in its share says nothing about its milk.
fn eras_of(days: History) -> List<History> {
  var eras = List<History>(), was_new = false
  for day in days {
    if eras.is_empty() or (day.is_mostly_new and not was_new) { eras.push([]) }
    eras[eras.size - 1].push(day)
    was_new = day.is_mostly_new
  }

  eras
}

fn Rises.add_spells(edit self, pen: PenId, days: History, tilt: F64) {
  readings = days.map(day => day.share.ln() - tilt * F64(day.date - days[0].date))
  for spell in spells.find(readings, noise_of(readings), min_rise) {
    for day in days[spell.from..spell.to] { @by_day[(pen, day.date)] = spell.height.exp() }
  }
}

// `tallies` are in order of date, and `curves` has the curve of each lactation.
pub fn Rises.find(tallies: [Tally], lactations: [Lactation], curves: [Curve?]) -> Rises {
  histories = histories_of(tallies, lactations)
  to_textbook = textbook_tilt(lactations, curves)

  // Milk that falls faster than a healthy herd's is sliding, and coming back from that is no spell.
  var tilt = tilt_of(histories)
  if tilt < to_textbook - max_extra_decline { tilt = to_textbook }
  var rises = Rises { by_day: Map() }
  for pen, days in histories {
    for era in eras_of(days) { rises.add_spells(pen, era, tilt) }
  }

  rises
}
