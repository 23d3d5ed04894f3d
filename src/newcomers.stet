// Sorts the cows in each pen into residents and newcomers. While the hospitals are guessed, a cow
// who is moved is on probation before she counts toward her new pen.
import time { DayNumber }
import ./curves { Curve }
import ./days { PenId }
import ./hospitals { Hospitals, Move }
import ./lactations { Lactation }
import ./losses { Level, full_level, low_percent }
import ./shares { CowShare, full_share }

// She has passed after this many normal readings in a row.
const probation_days = 3

// A cow was moved to a pen on this day.
pub data Arrival { lactation: Size, date: DayNumber }

// A cow who was moved, and hasn't yet had her normal days against her own curve.
pub data Newcomer { arrival: Arrival, share: F64 }

// The cows who had a complete day in a pen. `residents` has all but the newcomers.
pub data Roll { residents: List<CowShare> = [], newcomers: List<Newcomer> = [] }

pub fn Roll.has_low_cow(self) -> Bool {
  low = full_share * F64(100 - low_percent) / 100.0
  @residents.any(cow => cow.share <= low) or @newcomers.any(cow => cow.share <= low)
}

pub type Rolls = Map<(DayNumber, PenId), Roll>

// Returns how many normal days in a row she has had, after one with this share in a pen at `level`.
fn count_normal(so_far: Int, share: F64, level: Level) -> Int {
  if share > F64(level - full_level * low_percent / 100) { so_far + 1 } else { 0 }
}

// `curves` has the curve of each lactation.
pub fn rolls_of(lactations: [Lactation], curves: [Curve?], hospitals: Hospitals) -> Rolls {
  var rolls: Rolls = Map()
  for number, lactation in lactations {
    curve = curves[number] else continue
    var normal_days = probation_days, moved_on = lactation.calving.date
    for at, day in lactation.days {
      from = if at == 0 { day.pen } else { lactation.days[at - 1].pen }
      if from != day.pen and hospitals.doubts(Move { date: day.date, from, to: day.pen }) {
        (normal_days, moved_on) = (0, day.date)
      }

      milk = day.milk else continue
      share = F64((milk * full_level).ceil_div(curve.milk(lactation.days_in_milk(day.date))))
      edit roll = rolls.get_or_insert((day.date, day.pen), Roll {})
      if normal_days >= probation_days {
        roll.residents.push(CowShare { lactation: number, share })
      } else {
        arrival = Arrival { lactation: number, date: moved_on }
        roll.newcomers.push(Newcomer { arrival, share })
        normal_days = count_normal(normal_days, share, full_level)
      }
    }
  }

  rolls
}

// While a pen is down, a newcomer can also pass by keeping up with it. Otherwise the pen would
// lose its level once its residents had moved on. This is given the days in order of date.
pub type Probation { normal_days: Map<Arrival, Int> }

pub fn Probation.new() -> Probation { Probation { normal_days: Map() } }

// Returns those of the newcomers who have passed in that way.
pub fn Probation.passed(self, newcomers: [Newcomer]) -> List<CowShare> {
  newcomers
    .filter(cow => (@normal_days.get(cow.arrival) else 0) >= probation_days)
    .map(cow => CowShare { lactation: cow.arrival.lactation, share: cow.share })
}

// Counts the newcomers' day, on which they had to keep up with a pen at `level`.
pub fn Probation.add_day(edit self, newcomers: [Newcomer], level: Level) {
  for cow in newcomers {
    edit days = @normal_days.get_or_insert(cow.arrival, 0)
    if days < probation_days { days = count_normal(days, cow.share, level) }
  }
}
