// Gives each of a cow's days to the calving that it follows.
import time { DayNumber }
import ./days { Day, is_by_date }

// How many times a cow has calved.
pub type LactationNumber = Int where it >= 1

pub table AgeGroup | title: Str {
  first            | "First lactation"
  second           | "Second lactation"
  mature           | "Third and later"
}

pub table age_group(number: LactationNumber) -> AgeGroup {
  1    => :first
  2    => :second
  else => :mature
}

pub data Calving { date: DayNumber, number: LactationNumber }

// The days from one calving to the next, in order. `is_current` is true of her latest calving.
pub data Lactation { cow: Text, calving: Calving, is_current: Bool, days: List<Day> }

pub fn Lactation.age_group(self) -> AgeGroup { age_group(@calving.number) }

// The day of calving is day 0.
pub fn Lactation.days_in_milk(self, date: DayNumber) -> Size { date - @calving.date }

// Whether each lactation's days are in order, with no date twice.
pub spec fn are_by_date(herd: [Lactation]) -> Bool {
  every lactation in herd { is_by_date(lactation.days) }
}

// One cow's calvings, each on a later day than the one before.
pub type Calvings = List<Calving>
  where every later in 0..it.size {
    every earlier in 0..later { it[earlier].date < it[later].date }
  }

// Whether this calving is the cow's latest on or before the date.
pub spec fn is_latest(calvings: [Calving], calving: Calving, date: Int) -> Bool {
  calving.date <= date
    and every other in calvings { other.date <= calving.date or other.date > date }
}

pub spec fn has_calved(calvings: [Calving], date: Int) -> Bool {
  calvings.any(calving => calving.date <= date)
}

// How many lactations have this day of this cow's.
pub spec fn holders(herd: [Lactation], cow: Str, date: Int) -> Int {
  herd.count(lactation => lactation.cow == cow and lactation.days.any(day => day.date == date))
}

fn days_of_calving(calvings: Calvings, at: Size, days: [Day]) -> List<Day> {
  require at < calvings.size
  claim result == days.filter(day => is_latest(calvings, calvings[at], day.date))
  claim if is_by_date(days) { is_by_date(result) }

  is_last = at + 1 == calvings.size
  days.filter(
    day => calvings[at].date <= day.date and (is_last or day.date < calvings[at + 1].date)
  )
}

// Returns a lactation for each calving. A day before her first calving is in none of them.
pub fn split(cow: Str, calvings: Calvings, days: [Day]) -> List<Lactation> {
  claim result.size == calvings.size
  claim every at, lactation in result {
    lactation.cow == cow
      and lactation.calving == calvings[at]
      and lactation.is_current == (at + 1 == calvings.size)
      and lactation.days == days.filter(day => is_latest(calvings, calvings[at], day.date))
  }

  // No day is in two lactations, and no day since a calving is lost.
  claim every day in days {
    every later in 0..result.size {
      every earlier in 0..later {
        not (result[earlier].days.has(day) and result[later].days.has(day))
      }
    }
  }

  claim every day in days {
    if calvings.any(calving => calving.date <= day.date) {
      result.any(lactation => lactation.days.has(day))
    }
  }

  claim every day in days {
    holders(result, cow, day.date) == Int(has_calved(calvings, day.date))
  }

  claim if is_by_date(days) {
    every lactation in result { is_by_date(lactation.days) }
  }

  List.filled_by(calvings.size, at => Lactation {
    cow,
    calving: calvings[at],
    is_current: at + 1 == calvings.size,
    days: days_of_calving(calvings, at, days),
  })
}
