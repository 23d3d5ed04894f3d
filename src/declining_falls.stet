// Finds a sharp fall when her curve may have a decline of her own. That has to come from her days
// before the fall, or what she did since could hide it, and it mustn't pass for a recovery.
part of falls

import ./declines { Decline, Point, Span, max_percent }

// A decline and the days that it's fitted to depend on each other, so each is found this often.
const passes = 3

// Where she stands in a dip is the median of this many of its last days.
const standing_days = 21

// To recover, she has to come up from this far under her curve, or stay this much above where she
// stood for two weeks. Otherwise her uneven days alone could take her over the low line.
const clearly_low = 0.88
const clear_rise = 1.06
const rise_days = 14

fn decline_of(days: [CompleteDay], lactation: Lactation) -> Decline? {
  points = days.map(day => Point { day: lactation.days_in_milk(day.date), offset: day.size.ln() })
  decline = try declines.fit(curves.falling_days(points))

  // One that would print as 0.0 mustn't tip a fall that's right on the line.
  if decline.tenths() == 0 { Decline { ..decline, slope: 0.0 } } else { decline }
}

fn rises_from(standing: F64, days: [CompleteDay]) -> Bool {
  days.size >= min_well_days
    and median_by(days.first_items(rise_days), day => day.size) >= clear_rise * standing
}

// Returns the days of `after` that she's well on by her own doing. `seem_well` are those that are
// well once her decline is carried on, under which a day keeps the part `kept` of her size.
fn truly_well(
  before: [CompleteDay],
  after: [CompleteDay],
  seem_well: Set<DayNumber>,
  kept: fn(CompleteDay) -> F64,
) -> List<CompleteDay> {
  var well = copy before, first_low = 0
  for at, day in after {
    // One wild reading mustn't carry her decline through a dip.
    is_alone = at > first_low and after.get(at + 1) is some(next) and not seem_well.has(next.date)
    if not seem_well.has(day.date) or is_alone { continue }
    if at > first_low and day.date - well[well.size - 1].date > max_days_apart {
      // It has been long enough for her curve to have moved.
      size = median_by(well, each => each.size / kept(each))
      (then, now) = (size * kept(well[well.size - 1]), size * kept(day))
      standing = median_by(after[first_low..at].last_items(standing_days), each => each.size)

      // However she came by it, milk that's still a sharp fall from then is no recovery.
      if low * now <= fallen * then { break }

      // Her curve has come down to her. If that's by a whole dip's depth, it's no longer hers.
      is_reached = now < then and clearly_low * now < standing <= low * then
      if is_reached and not rises_from(standing, after[at..]) {
        if now <= low * then { break }
        continue
      }
    }

    well.push(day)
    first_low = at + 1
  }

  well.split_off(before.size)
}

// Returns her well days from her fall on. `days` are sized against `peers` alone.
fn Fall.recovered_days(
  self,
  days: [CompleteDay],
  lactation: Lactation,
  peers: Curve,
) -> List<CompleteDay> {
  before = days.filter(day => not @unwell.has(day.date))
  after = days.filter(day => day.date >= @began)

  // If she fell too early to have a decline, the days since have to show it.
  var decline = decline_of(before, lactation) else decline_of(days, lactation)
  var well = List<CompleteDay>()
  for _ in 0..passes {
    curve = peers.carrying(decline)
    seem_well = well_after(
      before.map(day => day.against(curve, lactation)),
      after.map(day => day.against(curve, lactation)),
    )

    well = truly_well(
      before,
      after,
      Set.of(seem_well.map(day => day.date)),
      day => curve.kept(lactation.days_in_milk(day.date)),
    )

    decline = decline_of(copy before + copy well, lactation)
  }

  well
}

fn CompleteDay.against(self, curve: Curve, lactation: Lactation) -> CompleteDay {
  CompleteDay { ..self, size: @size / curve.kept(lactation.days_in_milk(@date)) }
}

// Whether she's ever a quarter under an earlier day for three days, faster than a decline could go.
fn has_plunged(days: [CompleteDay]) -> Bool {
  kept_in_a_day = steepest(max_percent).slope.exp()
  var highest = 0.0, running = 0
  for day in days {
    running = if day.size <= fallen * highest { running + 1 } else { 0 }
    if running == fall_days { return true }
    highest = max(highest * kept_in_a_day, day.size)
  }

  false
}

fn steepest(percent: F64) -> Decline { Decline.new(percent, Span { first: 0, last: 0 }) }

// Returns a fall that her own decline may yet explain.
fn possible_fall(days: [CompleteDay], lactation: Lactation, peers: Curve, levels: Levels) -> Fall? {
  if find(lactation, peers, levels, may_recover: false) is some(fall) { return fall }

  // If she holds up well, a fall may only show against a curve that does too. That search is slow
  // for any other cow.
  if not has_plunged(days) { return none }
  find(lactation, peers.carrying(steepest(-max_percent)), levels, may_recover: false)
}

// As `find`, on a curve that has the decline of her days before the fall.
pub fn find_with_decline(
  lactation: Lactation,
  peers: Curve,
  levels: Levels,
  may_recover: Bool,
) -> Fall? {
  days = complete_days(lactation, peers, levels)
  var fall = try possible_fall(days, lactation, peers, levels)
  for _ in 0..passes {
    began = fall.began
    curve = peers.carrying(decline_of(days.filter(day => day.date < began), lactation))
    fall = try find(lactation, curve, levels, may_recover: false)
    if fall.began == began { break }
  }

  if may_recover {
    for day in fall.recovered_days(days, lactation, peers) { _ = fall.unwell.swap_remove(day.date) }
  }

  fall
}
