// Finds the spells of high readings in a cow's or a pen's days. Each day is a logarithm of milk
// against a curve, whose size makes no difference.
import ./stats { median }

// The usual level is the median of this many normal days, and is found again every week.
const usual_days = 28
const days_between_updates = 7

// At first it's the median of this many.
const first_days = 3

// A spell starts with a week that's mostly high, or the last `min_days` or more.
const onset_days = 7
const min_days = 3

// A rise has to be this many standard errors, and its first week nearly as many.
const rise_errors = 3.0
const onset_errors = 2.0

// A spell is over once the days since its last have come this far short of it, in days' milk.
const ending = 0.3

// A day this far down is no part of the usual level.
const low = 0.08

// The days `from..to` were `height` above the `usual` level before them.
pub data Spell { from: Size, to: Size, usual: F64, height: F64 } where from < to

// The level follows a slow rise, but never goes back by more than chance. Otherwise recovering
// from a slide would be a spell.
type Usual { noise: F64, days: List<F64> = [], level: F64 = 0.0, floor: F64 = -F64.infinity() }

// The standard error of the median of so many days.
fn Usual.error(self, days: Size) -> F64 { 1.25 * @noise / F64(min(days, usual_days)).sqrt() }

fn Usual.update(edit self) {
  middle = median(@days.last_items(usual_days))
  @floor = max(@floor, middle - 2.0 * @error(@days.size))
  @level = max(middle, @floor)
}

fn Usual.add(edit self, day: F64) {
  if day < @level - max(low, 3.0 * @noise) { return }
  @days.push(day)
  if @days.size < days_between_updates or @days.size % days_between_updates == 0 { @update() }
}

// The standard error of how far the median of so many days is from the level.
fn Usual.doubt(self, days: Size) -> F64 { @error(days).hypot(@error(@days.size)) }

// Returns how many of these days are in a stretch that stays above `line`, on the whole.
fn days_above(days: [F64], line: F64) -> Size {
  var margin = 0.0, best = 0.0, count = 0
  for at, day in days {
    margin += day - line
    if margin > best { (best, count) = (margin, at + 1) }
    if margin < best - ending { break }
  }

  count
}

fn spell_at(days: [F64], from: Size, usual: Usual, min_height: F64) -> Spell? {
  if days[from] <= usual.level + min_height { return none }
  onset = days[from..].first_items(onset_days)
  if onset.count(day => day > usual.level + min_height) * 2 <= onset.size { return none }
  rise = median(onset) - usual.level
  if rise <= onset_errors * usual.doubt(onset.size) { return none }
  count = days_above(days[from..], usual.level + rise / 2.0)
  if count < min_days { return none }

  // Only its first weeks are measured, so that a steady climb doesn't add up to a spell.
  measured = days[from..from + count].first_items(usual_days)
  height = median(measured) - usual.level
  if height <= max(min_height, rise_errors * usual.doubt(measured.size)) { return none }
  Spell { from, to: from + count, usual: usual.level, height }
}

// Returns every rise from the level of the first days at `from`, however long it lasts.
fn rises(days: [F64], from: Size, noise: F64, min_height: F64) -> List<Spell> {
  var at = from + first_days, found = List<Spell>()
  var usual = Usual { noise, days: copy days[from..at] }
  usual.update()
  while at < days.size {
    if spell_at(days, at, usual, min_height) is some(spell) {
      found.push(spell)
      at = spell.to
    } else {
      usual.add(days[at])
      at += 1
    }
  }

  found
}

// Whether a spell rose from a level that the days since `from` had kept to. Otherwise it may be the
// end of a poor start, so the fewer those are, the sooner it has to reach its height.
fn rose_from_level(spell: Spell, days: [F64], from: Size) -> Bool {
  before = days[from..spell.from]
  if before.size >= usual_days { return true }
  span = if before.size < 2 * min_days { min_days } else { onset_days }
  step = median(days[spell.from..spell.to].first_items(span)) - median(before.last_items(span))
  step > spell.height * 2.0 / 3.0
}

// Returns the rises of over `min_height`, in order, which together cover under half of the days.
pub fn find(days: [F64], noise: F64, min_height: F64) -> List<Spell> {
  var from = 0
  while from + first_days < days.size {
    found = rises(days, from, noise, min_height)
    first = found.first() else break
    high = found.sum(spell => spell.to - spell.from)
    normal = days.count(day => (day - first.usual).abs() <= max(first.height / 2.0, 2.0 * noise))
    if rose_from_level(first, days, from) and high * 2 < days.size and high <= normal * 2 {
      return found
    }

    // The days before the first rise were a poor start.
    from = first.from
  }

  []
}
