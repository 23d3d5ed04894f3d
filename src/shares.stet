// Finds each pen's share on each day, which is its median cow's milk in ten-thousandths of her
// curve. Unlike a level, a share can be over full. That's all that shows of a drop so long that the
// curves have sunk to it.
import time { DayNumber }
import ./curves { Curve }
import ./days { PenId }
import ./hospitals { Hospitals }
import ./lactations { Lactation }
import ./losses { Level, full_level, is_drop }
import ./newcomers { Probation, rolls_of }
import ./stats { percentile_of }

// With fewer cows than this, a pen's drop can't be told from a few sick cows.
pub const min_cows = 4

pub const full_share = F64(full_level)

pub fn level_of(share: F64) -> Level { share.ceil().to_int_clamped(1, full_level) }

// A cow's milk on a day, in ten-thousandths of her curve.
pub data CowShare { lactation: Size, share: F64 }

// The cows who count toward a pen on a day. It has no `share` if they're too few, or if it's a
// hospital.
pub data Tally { pen: PenId, date: DayNumber, cows: List<CowShare>, share: F64?, has_low_cow: Bool }

// Returns the share that more than half of the cows were at or under.
fn median_share(cows: [CowShare]) -> F64? {
  if cows.size < min_cows { none } else { percentile_of(cows.map(cow => cow.share), 50) }
}

// Returns every pen's days, in order of date. `curves` has the curve of each lactation.
pub fn tallies_of(lactations: [Lactation], curves: [Curve?], hospitals: Hospitals) -> List<Tally> {
  claim every tally in result { tally.share is none or not hospitals.names(tally.pen) }

  var rolls = rolls_of(lactations, curves, hospitals)
  hospital_pens = hospitals.pens(rolls)
  var tallies = List<Tally>(), probation = Probation.new()
  for (date, pen) in rolls.keys().sorted() {
    edit roll = rolls[(date, pen)]
    has_low_cow = roll.has_low_cow()
    cows = replace(edit roll.residents, []) + probation.passed(roll.newcomers)
    share = if hospital_pens.has(pen) { none } else { median_share(cows) }
    level = level_of(share else full_share)
    probation.add_day(roll.newcomers, if is_drop(level) { level } else { full_level })
    tallies.push(Tally { pen, date, cows, share, has_low_cow })
  }

  tallies
}
