// Totals each cow's losses, and puts the cows in order of need.
import time { DayNumber }
import ./days { PenId, is_by_date }
import ./declines { Tenths }
import ./dips { a_shared_drop_makes_no_dip, are_shared_drops }
import ./findings { Analysis, Finding }
import ./herd { Herd }
import ./lactations { Lactation }
import ./losses { Outcome, a_shared_drop_is_not_hers }

part proofs/ranking

pub const recent_days = 7

// A cow with no record in this many days is taken to be dry or gone.
pub const in_milk_days = 14

// How far short a cow has to be to be down today, as a percentage of her curve.
pub type Alert = Int where 10 <= it <= 50

// Milk lost in her own dips, and in her pen's drops.
pub data Losses { own: Int = 0, pen: Int = 0 }

pub table Status | label: Str {
  in_dip         | "in a dip"
  down_today     | "down today"
  recovering     | "recovering"
  unread         | "no reading"
  pen_drop       | "pen drop"
  fading         | "fading"
  on_curve       | "no dip now"
  no_curve       | "too few readings"
}

// A cow in milk.
pub data Entry {
  lactation: Size,  // a position in the herd's list
  pen: PenId,
  latest_loss: Int,  // her own loss on her last complete day if she's in a dip or down today, or 0
  is_down_today: Bool,
  recent: Losses,
  total: Losses,  // since she calved
}

pub fn Entry.is_in_dip(self) -> Bool { @latest_loss > 0 and not @is_down_today }

// A day's own loss only counts if it's in a dip.
spec fn counted_loss(finding: Finding, day: Outcome) -> Int {
  if finding.is_in_dip(day.date) { day.own_loss() } else { 0 }
}

spec fn shortfall(finding: Finding) -> Int {
  finding.outcomes.sum(day => max(day.expected - day.milk, 0))
}

fn losses_since(finding: Finding, first_date: Int) -> Losses {
  claim result.own == finding.outcomes.sum(day => if day.date >= first_date {
    counted_loss(finding, day)
  } else {
    0
  })

  claim result.pen
    == finding.outcomes.sum(day => if day.date >= first_date { day.pen_loss() } else { 0 })

  var losses = Losses {}
  for day in finding.outcomes {
    if day.date < first_date { continue }
    if finding.is_in_dip(day.date) { losses.own += day.own_loss() }
    losses.pen += day.pen_loss()
  }

  losses
}

pub fn is_in_milk(lactation: Lactation, today: DayNumber) -> Bool {
  claim if is_by_date(lactation.days) {
    result == (lactation.is_current and lactation.days.any(day => day.date > today - 14))
  }

  lactation.is_current and lactation.days.last() is some(last) and today - last.date < in_milk_days
}

// Missed readings don't show that she has recovered, so this goes by her last complete day.
fn latest_loss(finding: Finding, today: DayNumber) -> Int {
  last = finding.outcomes.last() else return 0
  if today - last.date < in_milk_days and finding.is_in_dip(last.date) {
    last.own_loss()
  } else {
    0
  }
}

// Returns how much she was short, or none unless she's down today.
fn short_today(finding: Finding, today: DayNumber, alert: Alert?) -> Int? {
  percent = try alert
  last = try finding.outcomes.last()
  if last.date != today or finding.is_in_dip(today) { return none }
  if last.own_loss() * 100 >= last.expected * percent { last.own_loss() } else { none }
}

// Whether her last complete day is today, is in no dip, and is short by the alert's percentage.
spec fn is_down(finding: Finding, today: Int, alert: Alert?) -> Bool {
  alert is some(percent)
    and finding.outcomes.last() is some(last)
    and last.date == today
    and not finding.is_in_dip(last.date)
    and last.own_loss() * 100 >= last.expected * percent
}

// Whether an entry's figures are those of these days.
spec fn Entry.adds_up(self, finding: Finding, today: Int, alert: Alert?) -> Bool {
  days = finding.outcomes
  @total.own == days.sum(day => counted_loss(finding, day))
    and @total.pen == days.sum(day => day.pen_loss())
    and @recent.own
      == days.sum(day => if today - day.date < 7 { counted_loss(finding, day) } else { 0 })
    and @recent.pen == days.sum(day => if today - day.date < 7 { day.pen_loss() } else { 0 })
    and @is_down_today == is_down(finding, today, alert)
    and @latest_loss
      == if days.last() is some(last) and today - last.date < 14 {
        if @is_down_today { last.own_loss() } else { counted_loss(finding, last) }
      } else {
        0
      }
}

// Whether no milk is counted twice, and no dip is missing from her figures.
spec fn Entry.is_fair(self, finding: Finding, today: Int) -> Bool {
  @total.own + @total.pen <= shortfall(finding)
    and 0 <= @recent.own <= @total.own
    and 0 <= @recent.pen <= @total.pen
    and (@total.own > 0) == (finding.dips.size > 0)
    and @is_in_dip()
      == (finding.outcomes.last() is some(last)
        and today - last.date < 14
        and finding.is_in_dip(last.date))
}

// Whether each lactation has a finding, with no day from before her calving.
spec fn has_findings(herd: Herd, analysis: Analysis) -> Bool {
  analysis.findings.size == herd.lactations.size and every at, finding in analysis.findings {
    every day in finding.outcomes { day.date >= herd.lactations[at].calving.date }
  }
}

// Whether a bad day today is never passed over, and no alarm is raised without a reading that is
// that far under her curve, and under her pen too.
spec fn Entry.warns_truly(self, finding: Finding, today: Int, percent: Int) -> Bool {
  days = finding.outcomes
  every day in days {
    if day.date == today
        and day.milk * 10_000 <= day.expected * (day.pen_level - 100 * percent)
        and days.all(other => other.date <= today) {
      @is_in_dip() or @is_down_today
    }
  }
    and (not @is_down_today or any day in days {
      day.date == today
        and 0 < @latest_loss <= day.expected - day.milk
        and (day.milk - 1) * 10_000 < day.expected * (day.pen_level - 100 * percent)
    })
}

fn entry_for(herd: Herd, analysis: Analysis, at: Size, alert: Alert?) -> Entry {
  proved require has_findings(herd, analysis)
  claim result.lactation == at and result.adds_up(analysis.findings[at], herd.today, alert)
  claim result.is_fair(analysis.findings[at], herd.today) by {
    totals_are_fair(result, analysis.findings[at], herd.today, alert)
  }

  claim if alert is some(percent) {
    result.warns_truly(analysis.findings[at], herd.today, percent)
  }

  lactation = herd.lactations[at]
  finding = analysis.findings[at]
  short = short_today(finding, herd.today, alert)

  Entry {
    lactation: at,
    pen: lactation.days[lactation.days.size - 1].pen,
    latest_loss: short else latest_loss(finding, herd.today),
    is_down_today: short is not none,
    recent: losses_since(finding, herd.today - recent_days + 1),
    total: losses_since(finding, lactation.calving.date),
  }
}

// Whether `a` is in more need than `b`. Only her own losses count, and never her pen's. The latest
// day comes before the week, or a cow who has just fallen ill would wait behind every slow decline.
spec fn needs_more(a: Entry, b: Entry) -> Bool {
  if a.latest_loss != b.latest_loss { return a.latest_loss > b.latest_loss }
  if a.recent.own != b.recent.own { return a.recent.own > b.recent.own }
  a.total.own > b.total.own
}

// Returns the cows in milk, the most in need first. Ties stay in the herd's order, which is by
// name.
pub fn rank(herd: Herd, analysis: Analysis, alert: Alert? = none) -> List<Entry> {
  proved require has_findings(herd, analysis)
  claim every later in 0..result.size {
    every earlier in 0..later { not needs_more(result[later], result[earlier]) }
  }

  claim every at, lactation in herd.lactations {
    result.count(entry => entry.lactation == at) == Int(is_in_milk(lactation, herd.today))
  }

  // Only a greater need takes a cow out of the herd's order.
  claim every later in 0..result.size {
    every earlier in 0..later {
      needs_more(result[earlier], result[later])
        or result[earlier].lactation < result[later].lactation
    }
  }

  claim every entry in result {
    entry.lactation < analysis.findings.size
      and entry.adds_up(analysis.findings[entry.lactation], herd.today, alert)
      and entry.is_fair(analysis.findings[entry.lactation], herd.today)
  }

  claim if alert is some(percent) {
    every entry in result {
      entry.warns_truly(analysis.findings[entry.lactation], herd.today, percent)
    }
  }

  var entries = List<Entry>()
  for at, lactation in herd.lactations {
    invariant every later in 0..entries.size {
      entries[later].lactation < at
        and every earlier in 0..later { entries[earlier].lactation < entries[later].lactation }
    }

    if is_in_milk(lactation, herd.today) { entries.push(entry_for(herd, analysis, at, alert)) }
  }

  entries.sort_by(entry => (-entry.latest_loss, -entry.recent.own, -entry.total.own))
  entries
}

// Whether `a` is above `b` on a list.
spec fn is_above(list: [Entry], a: Int, b: Int) -> Bool {
  any later in 0..list.size {
    any earlier in 0..later { list[earlier].lactation == a and list[later].lactation == b }
  }
}

spec fn is_no_worse(now: Entry, was: Entry) -> Bool {
  now.latest_loss <= was.latest_loss
    and now.recent.own <= was.recent.own
    and now.total.own <= was.total.own
}

// With the curves held fixed, a cow who fell no further than her pen only passes a cow whose own
// loss shrank, and never one whose days are as they were.
pub proof fn a_shared_drop_passes_only_a_smaller_loss(
  herd: Herd,
  before: Analysis,
  dropped: Herd,
  after: Analysis,
  her: Size,
  other: Size,
  alert: Alert?,
) {
  require has_findings(herd, before)
    and has_findings(dropped, after)
    and dropped.today == herd.today
  require max(her, other) < min(before.findings.size, after.findings.size)
  require are_shared_drops(before.findings[her].outcomes, after.findings[her].outcomes)

  // None of the figures that she's ordered by grows.
  claim if rank(herd, before, alert) returns was and rank(dropped, after, alert) returns now {
    every a in was {
      every b in now {
        if a.lactation == her and b.lactation == her { is_no_worse(b, a) }
      }
    }
  }

  claim if rank(herd, before, alert) returns was
      and rank(dropped, after, alert) returns now
      and is_above(was, other, her)
      and is_above(now, her, other) {
    after.findings[other].outcomes != before.findings[other].outcomes and any earlier in was {
      any later in now {
        earlier.lactation == other and later.lactation == other and needs_more(earlier, later)
      }
    }
  }

  if rank(herd, before, alert) returns was and rank(dropped, after, alert) returns now {
    prove every a in was {
      every b in now {
        if a.lactation == her and b.lactation == her { is_no_worse(b, a) }
      }
    } by {
      no_figure_grows(a, before.findings[her], b, after.findings[her], herd.today, alert)
    }

    prove every a in was {
      every b in now {
        if a.lactation == other
            and b.lactation == other
            and after.findings[other].outcomes == before.findings[other].outcomes {
          not needs_more(a, b)
        }
      }
    } by {
      no_figure_grows(b, after.findings[other], a, before.findings[other], herd.today, alert)
    }
  }
}

// One bad day isn't a dip. An alert only changes the latest figure of a cow who is down today.
pub proof fn an_alert_changes_no_loss(herd: Herd, analysis: Analysis, alert: Alert) {
  require has_findings(herd, analysis)
  claim if rank(herd, analysis, none) returns was and rank(herd, analysis, alert) returns now {
    every a in was {
      not a.is_down_today and every b in now {
        if a.lactation == b.lactation {
          b.recent == a.recent
            and b.total == a.total
            and b.is_in_dip() == a.is_in_dip()
            and (b.is_down_today or b.latest_loss == a.latest_loss)
        }
      }
    }
  }
}

// A cow is shown as unread, and not as well, after this many days with no complete day.
pub const unread_days = 3

// A cow is fading if her own decline is printed as 6.0 or more.
pub fn is_fading(own_decline: Tenths?) -> Bool { own_decline is some(tenths) and tenths >= 60 }

pub fn Entry.status(
  self,
  finding: Finding,
  today: DayNumber,
  own_decline: Tenths? = none,
) -> Status {
  // Only a fading cow reads "fading", and never in place of a dip or as "no dip now".
  claim if result is :fading {
    own_decline is some(tenths) and tenths >= 60 and not @is_in_dip()
  }

  claim if own_decline is some(tenths) and tenths >= 60 { result is not :on_curve }

  // "Down today" replaces any other status, but never "in a dip".
  claim if finding.outcomes.size > 0 {
    (result is :down_today) == @is_down_today and (result is :in_dip) == @is_in_dip()
  }

  last = finding.outcomes.last() else return :no_curve
  if @is_in_dip() { return :in_dip }
  if @is_down_today { return :down_today }
  if today - last.date >= unread_days { return :unread }
  if @recent.own > 0 { return :recovering }
  if last.pen_loss() > 0 { return :pen_drop }
  if is_fading(own_decline) { :fading } else { :on_curve }
}
