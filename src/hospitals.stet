// Says which pens are hospitals. They get no level, or their ill cows would excuse one another.
import time { DayNumber }
import ./days { PenId }
import ./lactations { Lactation }
import ./newcomers { Rolls }
import ./shares { min_cows }

// A new cow is taken to be ill at this share or less. That's well past low, which a healthy cow
// often is for a day.
const ill_share = 8500.0

pub data Move { date: DayNumber, from: PenId, to: PenId }

// The moves that most of a pen made together. Those cows are still the same pen.
pub type GroupMoves { moves: Set<Move> }

// The user has named the hospital pens, or else they're guessed from the milk of cows who moved.
pub type Hospitals = named(Set<PenId>) | guessed(GroupMoves)

pub fn Hospitals.guess(lactations: [Lactation]) -> Hospitals {
  var headcounts = Map<(DayNumber, PenId), Int>(), movers = Map<Move, Int>()
  for lactation in lactations {
    for at in 1..lactation.days.size {
      from = lactation.days[at - 1].pen
      day = lactation.days[at]
      headcounts.increment((day.date, from))
      if day.pen != from { movers.increment(Move { date: day.date, from, to: day.pen }) }
    }
  }

  movers.retain(
    (move, count) => count >= min_cows and count * 2 > headcounts[(move.date, move.from)]
  )
  :guessed(GroupMoves { moves: Set.of(movers.keys()) })
}

// Whether a cow who makes this move has to milk normally before she counts toward her new pen.
pub fn Hospitals.doubts(self, move: Move) -> Bool {
  self is :guessed(together) and not together.moves.has(move)
}

pub spec fn Hospitals.names(self, pen: PenId) -> Bool { self is :named(pens) and pens.has(pen) }

// A pen is a hospital if, on three days in four, a third of its cows are ill newcomers. Its few
// residents are then mostly cows who were moved before they fell, and they mustn't excuse the rest.
fn likely_hospitals(rolls: Rolls) -> Set<PenId> {
  var days = Map<PenId, Int>(), ill_days = Map<PenId, Int>()
  for (_, pen), roll in rolls {
    count = roll.residents.size + roll.newcomers.size
    if count < min_cows { continue }
    days.increment(pen)
    if roll.newcomers.count(cow => cow.share <= ill_share) * 3 >= count { ill_days.increment(pen) }
  }

  Set.of(ill_days.keys().filter(pen => ill_days[pen] * 4 >= days[pen] * 3))
}

pub fn Hospitals.pens(self, rolls: Rolls) -> Set<PenId> {
  if self is :named(pens) { pens } else { likely_hospitals(rolls) }
}
