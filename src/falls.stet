// Finds whether a cow has had a sharp fall, and if so on which days she was well. It doesn't go by
// her own curve, which sinks to her low days once there are enough of them.
import time { DayNumber }
import ./curves { Curve, Series }
import ./days { Day, DayMilk, PenId }
import ./dips { max_days_apart }
import ./lactations { Lactation }
import ./losses { Level, Outcome, full_level, is_drop, low_percent }
import ./pens { Levels }
import ./shares { full_share, level_of }
import ./stats { Percentile, median_by, percentile_of }

part declining_falls, proofs/falls

// A sharp fall is `fall_days` complete days running on which she gave at most `fallen` of her milk,
// after at least `min_well_days` outside dips.
const min_well_days = 5
const fall_days = 3
pub const fallen = 0.75

// A day is low at this much of her curve, or less.
const low = F64(100 - low_percent) / 100.0

// She's well again once her days have beaten the low line by this much of a day's milk, which takes
// three days on her curve. Otherwise a long dip's best days would pile up and pull her curve down.
const recovery = 0.2

// Between well days that are further apart than this, even her better days are part of a long dip.
const max_chance_days = 28

// `size` is her milk against her age group's curve, allowing for her pen. It's steady while she's
// well, and a curve of hers is just a size.
data CompleteDay { date: DayNumber, pen: PenId, milk: DayMilk, share: F64, size: F64 }

// Keeps numbers in order as they arrive.
type Ranked { values: List<F64> = [] }

fn Ranked.add(edit self, value: F64) {
  @values.insert(@values.partition_point(other => other <= value), value)
}

fn Ranked.at(self, percentile: Percentile) -> F64 { @values[@values.size * percentile / 100] }

fn Ranked.median_above(self, floor: F64) -> F64 {
  @values[(@values.partition_point(value => value <= floor) + @values.size) / 2]
}

// Her milk as a part of what `peers` would give, if it kept just the share that her pen did.
spec fn against_pen(day: Day, lactation: Lactation, peers: Curve, levels: Levels) -> F64 {
  expected = peers.milk(max(day.date - lactation.calving.date, 0))
  F64(day.milk else 0) * 10_000.0
    / (F64(expected) * (levels.share(day.pen, day.date) else 10_000.0))
}

spec fn is_among(days: [CompleteDay], day: CompleteDay) -> Bool {
  days.any(each => identical(each, day))
}

fn complete_days(lactation: Lactation, peers: Curve, levels: Levels) -> List<CompleteDay> {
  claim every each in result {
    lactation.days.any(
      day => day.date == each.date
        and day.milk == each.milk
        and day.date >= lactation.calving.date
        and identical(each.size, against_pen(day, lactation, peers, levels))
    )
  }

  lactation.days.filter_map(day => {
    milk = try day.milk
    expected = F64(peers.milk(lactation.days_in_milk(day.date)))
    share = levels.share(day.pen, day.date) else full_share
    size = F64(milk) * full_share / (expected * share)
    CompleteDay { date: day.date, pen: day.pen, milk, share, size }
  })
}

// Returns the days before `start` that are outside her dips under `curve`. The rest of `days` are
// looked at too, since a day or two may only become a dip with them.
fn outside_dips(days: [CompleteDay], start: Size, curve: F64) -> List<CompleteDay> {
  claim start <= days.size and every day in result { is_among(days[..start], day) }

  found = dips.find(days.map(day => Outcome {
    date: day.date,
    milk: (day.size / curve * full_share).to_int_clamped(1, full_level),
    expected: full_level,
    pen_level: full_level,
  }))

  var well = List<CompleteDay>()
  for at, day in days[..start] {
    if not found.any(dip => dip.has(at)) { well.push(day) }
  }

  well
}

// Returns her well days before `start`. `guess` only serves to find the curve that they give her.
fn well_before(days: [CompleteDay], start: Size, guess: F64) -> List<CompleteDay> {
  claim start <= days.size and every day in result { is_among(days[..start], day) }

  outside_dips(days, start, median_by(outside_dips(days, start, guess), day => day.size))
}

// Returns how much of its milk her pen has kept, from her `recent` well days to `day`. That goes by
// its deepest fall in the days `between`. A rise doesn't make up for one, since a pen's share also
// rises when cows join who have never been seen to give more.
fn pen_kept(
  recent: [CompleteDay],
  between: [CompleteDay],
  day: CompleteDay,
  levels: Levels,
) -> F64 {
  var best = levels.share_over(day.pen, recent.map(each => each.date)), kept = 1.0

  // A pen that she has moved to may have dropped before she came.
  if recent.any(each => each.pen != day.pen) { best = max(best, levels.first_share(day.pen)) }
  for each in between {
    share = levels.share(day.pen, each.date) else continue
    best = max(best, share)
    kept = min(kept, share / best)
  }

  min(kept, day.share / best)
}

// Whether one size is less than a quarter under another.
spec fn keeps_up(size: F64, other: F64) -> Bool { size > 0.0 and size > 0.75 * other }

// Whether `run` is a sharp fall. It follows `earlier`, of which `well` are the days outside dips.
fn is_sharp(
  run: [CompleteDay],
  earlier: [CompleteDay],
  well: [CompleteDay],
  levels: Levels,
) -> Bool {
  claim if result { well.size >= 5 }
  claim if result {
    every day in run { well.any(other => not keeps_up(day.size, other.size)) }
  }

  if well.size < min_well_days { return false }
  curve = median_by(well, day => day.size)
  recent = well.last_items(min_well_days)
  recent_milk = median_by(recent, day => F64(day.milk))
  recent_share = median_by(recent, day => day.share)
  between = earlier.filter(day => day.date > well[well.size - 1].date)
  run.all(day => {
    kept = pen_kept(recent, between, day, levels)

    // Her size also shrinks when her pen's share rises, which is no fall of hers.
    rise = max(day.share / recent_share, 1.0)
    proof a_rise_shrinks_nothing(day.size, rise, fallen * curve)
    day.size * rise <= fallen * curve and F64(day.milk) <= fallen * recent_milk * kept
  })
}

fn is_unbroken(run: [CompleteDay]) -> Bool {
  every at in 1..run.size { run[at].date - run[at - 1].date <= max_days_apart }
}

// Returns her well days if the last of `days` end a sharp fall. `earlier` has the sizes of the days
// before it, and `first_size` is what she began at.
fn fall_at_end(
  days: [CompleteDay],
  earlier: Ranked,
  first_size: F64,
  levels: Levels,
) -> List<CompleteDay>? {
  claim if result is some(well) { is_fall(days, days.size - 3, well) }

  start = days.size - fall_days
  run = days[start..]

  // Her earlier dips may be most of her days, so they're first looked for under a high curve. It's
  // no higher than she began, since a level that she only rose to may be a spell of high readings.
  middle = earlier.at(50)
  high = max(middle, min(earlier.at(75), first_size))

  // Her well days can't give a curve above this, which saves looking for them on most days.
  highest = earlier.median_above(low * earlier.median_above(low * high))
  if run.any(day => day.size > fallen * highest) or not is_unbroken(run) { return none }
  for guess in [high, middle] {
    well = well_before(days, start, guess)
    if is_sharp(run, days[..start], well, levels) { return well }
  }

  none
}

// Whether `well` has five days from before `start`, and she's a quarter under one of them on each
// of the three days from there.
spec fn is_fall(days: [CompleteDay], start: Int, well: [CompleteDay]) -> Bool {
  0 <= start <= days.size - 3
    and well.size >= 5
    and every day in well { is_among(days[..start], day) }
    and every day in days[start..start + 3] {
      well.any(other => not keeps_up(day.size, other.size))
    }
}

// Returns where her first sharp fall starts, and her well days before it.
fn first_fall(days: [CompleteDay], levels: Levels) -> (Size, List<CompleteDay>)? {
  claim if result is some((start, well)) { is_fall(days, start, well) }

  // Whether a fall starts on a day depends on no day after its third.
  claim if result is some((start, well)) {
    identical(fall_ending(days[..start + 3], levels), some(well))
  }

  claim every end in 0..=days.size {
    if fall_ending(days[..end], levels) is not none {
      result is some((start, _)) and start + 3 <= end
    }
  }

  if days.size < min_well_days + fall_days { return none }
  first_size = median_by(days[..min_well_days], day => day.size)
  var earlier = Ranked {}
  for at in 0..days.size - fall_days {
    invariant identical(earlier.values, ranked_sizes(days[..at]))
    invariant every end in 0..at + 4 { fall_ending(days[..end], levels) is none }

    earlier.add(days[at].size)
    start = at + 1
    if start < min_well_days { continue }
    prove identical(earlier.values, ranked_sizes(days[..start + 3][..start]))
    prove identical(days[..start + 3][..5], days[..5])
    if fall_at_end(days[..start + fall_days], earlier, first_size, levels) is some(well) {
      return (start, well)
    }
  }

  none
}

// What a Ranked holds once it has been given these days' sizes.
spec fn ranked_sizes(days: [CompleteDay]) -> [F64] {
  require days.size <= Size.max_items()
  claim result.size == days.size

  last = days.last() else return []
  sizes = ranked_sizes(days[..days.size - 1])
  at = sizes.partition_point(other => other <= last.size)
  sizes[..at] + [last.size] + sizes[at..]
}

// What `first_fall` makes of the last three of these days, going by these days alone.
spec fn fall_ending(days: [CompleteDay], levels: Levels) -> List<CompleteDay>? {
  if not 8 <= days.size <= Size.max_items() { return none }
  earlier = Ranked { values: ranked_sizes(days[..days.size - 3]) }
  fall_at_end(days, earlier, median_by(days[..5], day => day.size), levels)
}

// With her peers' curve and her pen's levels held fixed, later days never undo or move a fall.
pub proof fn a_fall_is_never_forgotten(days: [CompleteDay], so_far: Size, levels: Levels) {
  require so_far <= days.size
  claim if first_fall(days[..so_far], levels) returns some(fall)
      and first_fall(days, levels) returns later {
    identical(later, some(fall))
  }
}

// Returns `stretch` without its low days, if those are most of it.
fn well_part(stretch: [CompleteDay], curve: F64) -> List<CompleteDay> {
  // Low days are never most of what's taken as well.
  claim result.count(day => day.size > 0.92 * curve) * 2 >= result.size

  normal = stretch.filter(day => day.size > low * curve)
  if normal.size * 2 >= stretch.size { stretch } else { normal }
}

// Whether she's 8% or more under her median well day on every one of `days`.
spec fn stays_low(well: [CompleteDay], days: [CompleteDay]) -> Bool {
  well.size > 0 and every day in days { day.size / median_by(well, each => each.size) <= 0.92 }
}

// Returns her well days from a fall on. Each is judged by the median well day before it, so a later
// dip is found just as the first was. A day waits until `margin` says that she's well or ill.
fn well_after(before: [CompleteDay], days: [CompleteDay]) -> List<CompleteDay> {
  claim if stays_low(before, days) { result.is_empty() }

  var sizes = Ranked { values: before.map(day => day.size).sorted() }
  var well = List<CompleteDay>(), first_waiting = 0, margin = 0.0
  for at, day in days {
    invariant if stays_low(before, days) {
      well.is_empty()
        and margin == 0.0
        and identical(sizes.at(50), median_by(before, each => each.size))
    }

    curve = sizes.at(50)
    margin += day.size / curve - low
    if 0.0 < margin < recovery and at + 1 < days.size { continue }
    if margin > 0.0 {
      for each in well_part(days[first_waiting..at + 1], curve) {
        sizes.add(each.size)
        well.push(each)
      }
    }

    (first_waiting, margin) = (at + 1, margin.clamp(0.0, recovery))
  }

  with_chance_days(well, days, sizes.at(50))
}

// Returns her `well` days among `days`, with those between them that don't make a dip under
// `curve`. Her low days would otherwise be left out far more often than her high ones, and lift her
// curve.
fn with_chance_days(well: [CompleteDay], days: [CompleteDay], curve: F64) -> List<CompleteDay> {
  claim if well.is_empty() { result.is_empty() }

  var all = List<CompleteDay>()
  for day in well {
    if all.last() is some(last) and day.date - last.date <= max_chance_days {
      from = days.partition_point(each => each.date <= last.date)
      between = days[from..days.partition_point(each => each.date < day.date)]
      if not between.is_empty() { all.extend(outside_dips(between, between.size, curve)) }
    }

    all.push(day)
  }

  all
}

// A cow who has had a sharp fall. `unwell` has the days that her curve isn't fitted to, and
// `pen_level` is where her pen stood on her well days before the fall. A drop from there is undone
// even if it has become usual for her pen, or it would pull her curve down.
pub data Fall { began: DayNumber, unwell: Set<DayNumber>, pen_level: Level }

// `peers` is any curve with her age group's shape. Unless she `may_recover`, every day from her
// fall on is taken as unwell.
pub fn find(lactation: Lactation, peers: Curve, levels: Levels, may_recover: Bool) -> Fall? {
  // She has no sharp fall while she keeps up with her pen, however deep or long its drop.
  claim if every day in lactation.days {
    every other in lactation.days {
      day.milk is none
        or other.milk is none
        or keeps_up(
          against_pen(day, lactation, peers, levels),
          against_pen(other, lactation, peers, levels),
        )
    }
  } {
    result is none
  }

  // However long she stays low after a fall, her only well days are those from before it.
  claim if complete_days(lactation, peers, levels) returns all
      and first_fall(all, levels) returns found {
    if found is some((from, well)) {
      result is some(fall)
        and every day in well { not fall.unwell.has(day.date) }
        and if stays_low(well, all[from..]) {
          every day in all {
            fall.unwell.has(day.date) or well.any(each => each.date == day.date)
          }
        }
    } else {
      result is none
    }
  }

  days = complete_days(lactation, peers, levels)
  (start, before) = try first_fall(days, levels)
  prove days.any(other => not keeps_up(days[start].size, other.size))
  var unwell = Set.of(days.map(day => day.date))
  for day in before { _ = unwell.swap_remove(day.date) }
  if may_recover {
    for day in well_after(before, days[start..]) { _ = unwell.swap_remove(day.date) }
  }

  Fall { began: days[start].date, unwell, pen_level: level_of(median_by(before, day => day.share)) }
}

// Marks as unwell the days that `series` left out, so that the rest are those behind her curve.
pub fn Fall.narrow_to(edit self, series: Series, lactation: Lactation) {
  fitted = Set.of(series.samples.map(sample => sample.days_in_milk))
  for day in lactation.days {
    if not fitted.has(lactation.days_in_milk(day.date)) { @unwell.add(day.date) }
  }
}

// Returns a pen's median share on her well days, as it would be with her own milk on her curve.
fn Fall.baseline(self, pen: PenId, lactation: Lactation, curve: Curve, levels: Levels) -> F64? {
  ratios = lactation.days.filter_map(day => {
    milk = try day.milk
    if @unwell.has(day.date) { return none }
    share = levels.share(pen, day.date)
      else if day.pen == pen { levels.first_share(pen) } else { full_share }

    // A drop that she had in another pen says nothing about this one, so it's undone.
    correction = if day.pen == pen { 1.0 } else { levels.correction(day.pen, day.date, @pen_level) }
    given = F64(milk) * correction
    share / full_share * F64(curve.milk(lactation.days_in_milk(day.date))) / given
  })

  percentile_of(ratios, 50)
}

// In a very long pen drop her pen mates' curves sink and hers doesn't, so the drop would look like
// her own. For each of her pens that has sunk like that, this returns what to divide its share by.
pub fn Fall.sunken_pens(
  self,
  lactation: Lactation,
  curve: Curve,
  levels: Levels,
) -> Map<PenId, F64> {
  var sunken = Map<PenId, F64>()
  for pen in Set.of(lactation.days.map(day => day.pen)) {
    if @baseline(pen, lactation, curve, levels) is some(baseline)
        and is_drop(level_of(full_share / baseline)) {
      sunken[pen] = baseline
    }
  }

  sunken
}
