// Totals each cow's losses, and puts the cows in order of need.
import time { DayNumber }
import ./analysis { Analysis, Finding }
import ./days { PenId }
import ./herd { Herd }
import ./lactations { Lactation }

pub const recent_days = 7

// A cow with no record in this many days is taken to be dry or gone.
pub const in_milk_days = 14

// Milk lost in her own dips, and in her pen's drops.
pub data Losses { own: Int = 0, pen: Int = 0 }

pub table Status | label: Str {
  in_dip         | "in a dip"
  recovering     | "recovering"
  unread         | "no reading"
  pen_drop       | "pen drop"
  on_curve       | "no dip now"
  no_curve       | "too few readings"
}

// A cow in milk. `lactation` is a position in the herd's list, and `total` is since she calved.
pub data Entry { lactation: Size, pen: PenId, is_in_dip: Bool, recent: Losses, total: Losses }

fn losses_since(finding: Finding, first_date: Int) -> Losses {
  var losses = Losses {}
  for day in finding.outcomes {
    if day.date < first_date { continue }
    if finding.is_in_dip(day.date) { losses.own += day.own_loss() }
    losses.pen += day.pen_loss()
  }

  losses
}

pub fn is_in_milk(lactation: Lactation, today: DayNumber) -> Bool {
  lactation.is_current and lactation.days.last() is some(last) and today - last.date < in_milk_days
}

fn entry_for(herd: Herd, analysis: Analysis, at: Size) -> Entry {
  claim result.lactation == at

  lactation = herd.lactations[at]
  finding = analysis.findings[at]

  // Missed readings don't show that she has recovered, so this goes by her last complete day.
  is_in_dip = finding.outcomes.last() is some(last)
    and herd.today - last.date < in_milk_days
    and finding.is_in_dip(last.date)

  Entry {
    lactation: at,
    pen: lactation.days[lactation.days.size - 1].pen,
    is_in_dip,
    recent: losses_since(finding, herd.today - recent_days + 1),
    total: losses_since(finding, lactation.calving.date),
  }
}

// Whether `a` is in more need than `b`. Only her own losses count, and never her pen's.
spec fn needs_more(a: Entry, b: Entry) -> Bool {
  if a.is_in_dip != b.is_in_dip { return a.is_in_dip }
  if a.recent.own != b.recent.own { return a.recent.own > b.recent.own }
  a.total.own > b.total.own
}

// Returns the cows in milk, the most in need first. Ties stay in the herd's order, which is by
// name.
pub fn rank(herd: Herd, analysis: Analysis) -> List<Entry> {
  claim every later in 0..result.size {
    every earlier in 0..later { not needs_more(result[later], result[earlier]) }
  }

  claim every at, lactation in herd.lactations {
    result.count(entry => entry.lactation == at) == Int(is_in_milk(lactation, herd.today))
  }

  var entries = List<Entry>()
  for at, lactation in herd.lactations {
    invariant every other in 0..herd.lactations.size {
      entries.count(entry => entry.lactation == other)
        == Int(other < at and is_in_milk(herd.lactations[other], herd.today))
    }

    if is_in_milk(lactation, herd.today) { entries.push(entry_for(herd, analysis, at)) }
  }

  entries.sort_by(entry => (not entry.is_in_dip, -entry.recent.own, -entry.total.own))
  entries
}

// A cow is shown as unread, and not as well, after this many days with no complete day.
const unread_days = 3

pub fn Entry.status(self, finding: Finding, today: DayNumber) -> Status {
  last = finding.outcomes.last() else return :no_curve
  if @is_in_dip { return :in_dip }
  if today - last.date >= unread_days { return :unread }
  if @recent.own > 0 { return :recovering }
  if last.pen_loss() > 0 { :pen_drop } else { :on_curve }
}
