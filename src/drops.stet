// Finds the pens' drops by comparing each cow with her own earlier days. A pen's level can't show
// a drop that its cows' curves have sunk to, but this doesn't depend on the size of any curve.
import sorted
import time { DayNumber }
import ./days { PenId }
import ./lactations { Lactation }
import ./losses { is_drop }
import ./pen_spells { Rises }
import ./shares { CowShare, Tally, full_share, level_of }
import ./stats { percentile_of }

// A cow can show a drop once she has had this many complete days outside any.
const min_days_before = 5

// A shorter drop sinks no curve, and in a small pen it may be chance.
const min_drop_days = 3

// A drop of this many days can bend a small herd's shapes.
const min_long_days = 14

// Her shares on the days so far that her pen wasn't down.
data Past { shares: List<F64> = [], median: F64? = none, next_count: Size = min_days_before }

// The median is only found again once she has a quarter more days, which saves much time.
fn Past.add(edit self, share: F64) {
  @shares.push(share)
  if @shares.size < @next_count { return }
  middle = @shares.size / 2
  sorted.select_nth(edit @shares, middle, (a, b) => a < b)
  (@median, @next_count) = (@shares[middle], @shares.size + @shares.size / 4)
}

// `kept` is the median cow's share, in ten-thousandths of what hers was before the drop.
data DropDay { date: DayNumber, kept: F64, has_low_cow: Bool }

pub type Drops {
  kept_by_day: Map<(PenId, DayNumber), F64> = Map(),
  long_days: Set<(PenId, DayNumber)> = Set(),
}

// Returns how much of its milk a pen kept, or none if it wasn't in a drop.
pub fn Drops.kept(self, pen: PenId, date: DayNumber) -> F64? { try @kept_by_day.get((pen, date)) }

pub fn Drops.has_long(self) -> Bool { not @long_days.is_empty() }

pub fn Drops.is_long(self, pen: PenId, date: DayNumber) -> Bool { @long_days.has((pen, date)) }

// Returns the first day that she spent in a long drop.
pub fn Drops.first_long_day(self, lactation: Lactation) -> DayNumber? {
  lactation.days.first_where(day => @is_long(day.pen, day.date))?.date
}

fn Drops.add(edit self, pen: PenId, days: [DropDay]) {
  if days.size >= min_long_days { @long_days.extend(days.map(day => (pen, day.date))) }

  // If every curve has sunk to a drop, it can give nobody a dip, and the curves are left as they
  // are.
  if days.size < min_drop_days or not days.any(day => day.has_low_cow) { return }
  for day in days { @kept_by_day[(pen, day.date)] = day.kept }
}

// Goes through the pens' days in order of date, with the cows who count toward each. A day is
// judged if it has a level, and then remembered. `open` has the drops that haven't yet ended.
type Search { pasts: List<Past>, open: Map<PenId, List<DropDay>> = Map(), found: Drops = Drops {} }

fn Search.new(lactations: Size) -> Search { Search { pasts: List.filled(lactations, Past {}) } }

// A drop begins when most of the pen's cows are down. It goes on while most of those with a past
// are, so long as they're a third of all. Otherwise a few missed readings could end it.
fn Search.judge(edit self, pen: PenId, date: DayNumber, cows: [CowShare], has_low_cow: Bool) {
  kept = cows.filter_map(cow => full_share * cow.share / try @pasts[cow.lactation].median)
  down = kept.count(share => is_drop(level_of(share)))
  goes_on = @open.has(pen) and down * 2 > kept.size and kept.size * 3 >= cows.size
  if down * 2 > cows.size or goes_on {
    median = percentile_of(kept, 50) else panic("some cows are down")
    @open.get_or_insert(pen, []).push(DropDay { date, kept: median, has_low_cow })
  } else if @open.swap_remove(pen) is some(days) {
    @found.add(pen, days)
  }
}

// A cow who calves during a drop gets no past from it. Giving her one with the drop undone would
// pass a false drop on from cow to cow for ever.
fn Search.remember(edit self, pen: PenId, cows: [CowShare]) {
  if @open.has(pen) { return }
  for cow in cows { @pasts[cow.lactation].add(cow.share) }
}

fn Search.finish(take self) -> Drops {
  for pen, days in @open { @found.add(pen, days) }
  @found
}

// `tallies` are in order of date. A pen's spells are taken off first, so that the end of one isn't
// a drop.
pub fn Drops.find(tallies: [Tally], rises: Rises, lactations: Size) -> Drops {
  var search = Search.new(lactations)
  for day in tallies {
    rise = rises.on(day.pen, day.date)
    cows = day.cows.map(cow => CowShare { ..cow, share: cow.share / rise })
    if day.share is not none { search.judge(day.pen, day.date, cows, day.has_low_cow) }
    search.remember(day.pen, cows)
  }

  search.finish()
}
