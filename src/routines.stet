// Says how many milkings a pen is due on each day.
import time { DayNumber }
import ./days { Milking }

// A number of milkings a day, and the date that it applies from.
pub data Setting { from: Int, milkings: Milking }

// The date of a setting that was given none.
pub const from_the_start = Int.min_value()

// One pen's settings and the herd's, each in the order given, and the highest milking in the
// records.
pub data Routine { own: List<Setting> = [], herd: List<Setting> = [], highest: Milking }

spec fn has_begun(settings: [Setting], date: Int) -> Bool {
  settings.any(setting => setting.from <= date)
}

// Whether this is the latest setting that has begun, or the last given of a tie.
spec fn is_latest_at(settings: [Setting], date: Int, at: Int) -> Bool {
  0 <= at < settings.size and settings[at].from <= date and every place, other in settings {
    other.from > date
      or other.from < settings[at].from
      or (other.from == settings[at].from and place <= at)
  }
}

spec fn is_latest(settings: [Setting], date: Int, milkings: Int) -> Bool {
  any at, setting in settings {
    setting.milkings == milkings and is_latest_at(settings, date, at)
  }
}

fn latest(settings: [Setting], date: DayNumber) -> Milking? {
  claim never panics
  claim (result is not none) == has_begun(settings, date)
  claim if result is some(milkings) { is_latest(settings, date, milkings) }

  var found: Size? = none
  for at, setting in settings {
    invariant if found is some(best) {
      is_latest_at(settings[..at], date, best)
    } else {
      not has_begun(settings[..at], date)
    }

    is_later = if found is some(best) { setting.from >= settings[best].from } else { true }
    if setting.from <= date and is_later { found = at }
  }

  settings[try found].milkings
}

pub fn Routine.due(self, date: DayNumber) -> Milking {
  claim never panics
  claim if has_begun(@own, date) {
    is_latest(@own, date, result)
  } else if has_begun(@herd, date) {
    is_latest(@herd, date, result)
  } else {
    result == @highest
  }

  latest(@own, date) else latest(@herd, date) else @highest
}
