// Works out what a moved cow is allowed for a slow slide in her new pen. Its own cows' curves
// follow such a slide, so its level doesn't show it, but she meets all of it when she comes.
import time { DayNumber }
import ./curves { Shape, percentile_of }
import ./days { Day, PenId }
import ./declines { Point, Span }
import ./lactations { Lactation }
import ./losses { Level, full_level }
import ./pens { Levels, level_of }
import ./trends { Height, Trends }

// A smaller slide gives her no dip.
const min_slide = 0.03

// A slide has to be this many standard errors, or it may just be how its pen's cows decline.
const slide_errors = 2.0

// Two pens are taken to have stood alike on this many of their first days.
const first_days = 7

// What she can give in a pen is the median of her best run of this many days there.
const proving_days = 14

// On this day she was allowed to give the part `kept` of what she would have in her `home` pen.
// Chance could account for `doubt` of that.
pub data Allowance { date: DayNumber, home: PenId, kept: F64, doubt: F64 }

pub fn Allowance.level(self, levels: Levels) -> Level {
  level_of(@kept * F64(levels.get(@home, @date) else full_level))
}

// One lactation's allowances, in order of date.
pub data Slid { days: List<Allowance> = [] }

// Returns none unless her pen has a level, and the allowance is clearly under it.
pub fn Slid.on(self, day: Day, levels: Levels) -> Allowance? {
  claim if levels.share(day.pen, day.date) is none { result is none }

  allowed = try @days.get(@days.partition_point(each => each.date < day.date))
  if allowed.date != day.date { return none }
  shown = try levels.get(day.pen, day.date)
  if F64(allowed.level(levels)) < F64(shown) * (1.0 - allowed.doubt) { allowed } else { none }
}

// Returns the height on the last day up to this one, or else the first.
fn height_on(days: [Height], date: DayNumber) -> Height {
  days[max(days.partition_point(day => day.date <= date) - 1, 0)]
}

fn height_from(days: [Height], date: DayNumber) -> F64 {
  from = min(days.partition_point(day => day.date < date), days.size - 1)
  percentile_of(days[from..].first_items(first_days).map(day => day.height), 50)
    else panic("it has a day")
}

// Returns how far `pen` was above `other` when they first both had cows.
fn first_gap(pen: [Height], other: [Height]) -> F64 {
  began = max(pen[0].date, other[0].date)
  height_from(pen, began) - height_from(other, began)
}

// A complete day outside the hospitals. `lead` is her milk against her pen's height.
data StayDay { date: DayNumber, pen: PenId, lead: F64 }

fn stay_days(lactation: Lactation, trends: Trends) -> List<StayDay> {
  lactation.days.filter_map(day => {
    heights = trends.of(day.pen)
    if heights.is_empty() { return none }
    lead = trends.offset(lactation, day.date, try day.milk) - height_on(heights, day.date).height
    StayDay { date: day.date, pen: day.pen, lead }
  })
}

fn take_off_decline(edit days: [StayDay], lactation: Lactation) {
  points = days.map(day => Point { day: lactation.days_in_milk(day.date), offset: day.lead })
  stays = days.chunks_by(day => day.pen).map(stay => Span {
    first: lactation.days_in_milk(stay[0].date),
    last: lactation.days_in_milk(stay[stay.size - 1].date),
  })

  decline = declines.fit(curves.falling_days(points), stays) else return
  for at, edit day in days { day.lead -= decline.log_height(points[at].day) }
}

// Returns her best lead so far on each day of a stay, so that falling ill there doesn't lower it.
fn best_leads(stay: [StayDay]) -> List<F64> {
  var best = -F64.infinity(), all = List<F64>()
  for from in 0..stay.size by proving_days {
    run = stay.first_items(from + proving_days).last_items(proving_days)
    best = max(best, percentile_of(run.map(day => day.lead), 50) else panic("it has a day"))
    all.grow_to(min(from + proving_days, stay.size), best)
  }

  all
}

// Her home is the highest pen that she has been in. She's allowed what a later one has slid beside
// it, but no more than she has herself.
fn Slid.find(lactation: Lactation, trends: Trends, has_declines: Bool) -> Slid {
  var days = stay_days(lactation, trends), slid = Slid {}
  if days.all(day => day.pen == days[0].pen) { return slid }
  if has_declines { take_off_decline(edit days, lactation) }
  var home = days[0].pen, home_lead = 0.0
  for stay in days.chunks_by(day => day.pen) {
    (heights, at_home) = (trends.of(stay[0].pen), trends.of(home))
    start = first_gap(heights, at_home)
    leads = best_leads(stay)
    var gap = 0.0
    for number, day in stay {
      (here, there) = (height_on(heights, day.date), height_on(at_home, day.date))
      gap = here.height - there.height - start
      doubt = max(min_slide, slide_errors * (here.variance + there.variance).sqrt())
      kept = gap + max(leads[number] + start - home_lead, 0.0)
      if kept < -doubt {
        slid.days.push(Allowance { date: day.date, home, kept: kept.exp(), doubt })
      }
    }

    if gap >= 0.0 { (home, home_lead) = (stay[0].pen, leads[stay.size - 1]) }
  }

  slid
}

// Returns each lactation's allowances. `shapes` has each age group's.
pub fn find(
  herd: [Lactation],
  take shapes: List<Shape>,
  hospitals: Set<PenId>,
  has_declines: Bool,
) -> List<Slid> {
  trends = Trends.find(herd, shapes, hospitals)
  var all = List.filled(herd.size, Slid {})
  all.parallel_each((at, edit slid) => { slid = Slid.find(herd[at], trends, has_declines) })
  all
}
