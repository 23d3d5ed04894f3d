// Spots faults in the records that would quietly hide cows or skew their curves.
import time { DayNumber }
import ./herd { Herd, Unmatched }
import ./lactations { Lactation }
import ./ranking { in_milk_days, is_in_milk, unread_days }

// A pen with fewer cow-days than this says little about its meters.
const min_pen_days = 10

// Fewer unread cows than this may just have been dried off or sold.
const min_unread_cows = 4

// A break this long, this late in a lactation, looks like a dry period.
const dry_days = 30
const late_day = 150

const max_names = 3

fn some_names(names: [Text]) -> Text {
  listed = names.first_items(max_names).join(", ")
  if names.size > max_names { "{listed} and {names.size - max_names} more" } else { listed }
}

pub fn skipped_records(found: Unmatched?) -> Text? {
  unmatched = try found
  "Left out {unmatched.count.with_noun("record", "records")} with no calving, "
    + "the first for cow {unmatched.cow} on line {unmatched.line}."
}

data DayCounts { all: Int = 0, missed: Int = 0 }

fn pens_lacking_readings(herd: Herd) -> Text? {
  var counts = List.filled(herd.pens.size, DayCounts {})
  for lactation in herd.lactations {
    for day in lactation.days {
      counts[day.pen].all += 1
      if day.milk is none { counts[day.pen].missed += 1 }
    }
  }

  var pens = List<Text>()
  for pen, count in counts {
    if count.all >= min_pen_days and count.missed * 2 > count.all { pens.push(herd.pens[pen]) }
  }

  if pens.is_empty() { return none }
  "Most days lack a reading in pen {some_names(pens)}. "
    + "If that's because it's milked less often, pass --milkings."
}

data CowCounts { all: Int = 0, unread: Int = 0 }

// Names the pens in which most cows are unread, in order of name. `counts` is by PenId.
fn mostly_unread(herd: Herd, counts: [CowCounts]) -> Text? {
  var pens = List<(Text, Int)>()
  for pen, count in counts {
    if count.unread >= min_unread_cows and count.unread * 2 > count.all {
      pens.push((herd.pens[pen], count.unread))
    }
  }

  if pens.is_empty() { return none }
  pens.sorted().map(((name, cows)) => "{name} ({cows} cows)").join(", ")
}

// A pen's cows are those who were in milk there at its own last record, and not on the report's
// day. Otherwise the warning would stop just as they left the list.
fn unread_pens(herd: Herd) -> Text? {
  var last_dates = List<DayNumber?>.filled(herd.pens.size, none)
  for lactation in herd.lactations {
    for day in lactation.days {
      last_dates[day.pen] = max(last_dates[day.pen] else day.date, day.date)
    }
  }

  var counts = List.filled(herd.pens.size, CowCounts {})
  for lactation in herd.lactations {
    last = lactation.days.last() else continue
    if not is_in_milk(lactation, last_dates[last.pen] else panic("she has a record there")) {
      continue
    }

    edit count = counts[last.pen]
    count.all += 1
    if not lactation.days.any(day => day.milk is not none and herd.today - day.date < unread_days) {
      count.unread += 1
    }
  }

  names = try mostly_unread(herd, counts)
  "Cows have gone unread in pen {names}. Check the meters, unless they were dried off."
}

// The alert can't see a cow on the list who has no total on the report's day.
fn unchecked_pens(herd: Herd) -> Text? {
  var counts = List.filled(herd.pens.size, CowCounts {})
  for lactation in herd.lactations {
    if not is_in_milk(lactation, herd.today) { continue }
    last = lactation.days[lactation.days.size - 1]
    edit count = counts[last.pen]
    count.all += 1
    if last.date != herd.today or last.milk is none { count.unread += 1 }
  }

  names = try mostly_unread(herd, counts)
  "Cows were not checked for the alert in pen {names}, since they have no complete day on "
    + "{time.Date.from_day_number(herd.today)}. To check an earlier day, pass it as --as-of."
}

// A dry cow may have no rows, or rows of 0, so this goes by her complete days.
fn has_dry_period(lactation: Lactation) -> Bool {
  days = lactation.days.filter(day => day.milk is not none)
  for at in 1..days.size {
    before = days[at - 1].date
    if lactation.days_in_milk(before) >= late_day and days[at].date - before > dry_days {
      return true
    }
  }

  false
}

fn missing_calvings(herd: Herd) -> Text? {
  var cows: List<Text> =
    herd.lactations.filter_map(each => if has_dry_period(each) { each.cow } else { none })
  cows.dedup()
  if cows.is_empty() { return none }
  "A calving may be missing for cow {some_names(cows)}: milking starts again after a month's break."
}

// One mistyped year would move the report's day, and so make every other cow look dry.
fn stray_dates(herd: Herd) -> Text? {
  var cows_by_date = Map<DayNumber, Int>()
  for lactation in herd.lactations {
    for day in lactation.days { cows_by_date.increment(day.date) }
  }

  var most_later = 0
  for date in reverse cows_by_date.keys().sorted() {
    cows = cows_by_date[date]
    if herd.today - date >= in_milk_days and cows > most_later * 2 {
      return "Most cows have no record after {time.Date.from_day_number(date)}. "
        + "To report on that day, pass it as --as-of."
    }

    most_later = max(most_later, cows)
  }

  none
}

pub fn find(herd: Herd, has_alert: Bool = false) -> List<Text> {
  [
    skipped_records(herd.unmatched),
    stray_dates(herd),
    pens_lacking_readings(herd),
    missing_calvings(herd),
    unread_pens(herd),
    if has_alert { unchecked_pens(herd) } else { none },
  ].filter_map(each => each)
}
