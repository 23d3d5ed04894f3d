// Percentiles and noise, which one wild reading can't move as it would a mean.
import sorted

// Take two days that vary normally. Half of the time they're under `median_gap` standard deviations
// apart, and four times in five they're under `wide_gap`. Those are 0.674 and 1.282 times the
// square root of 2.
const median_gap = 0.95
const wide_gap = 1.81

pub type Percentile = Int where 0 <= it < 100

// Returns the value that has `percentile` percent of them below it, or none if there are none.
pub fn percentile_of(take values: List<F64>, percentile: Percentile) -> F64? {
  if values.is_empty() { return none }
  at = values.size * percentile / 100
  sorted.select_nth(edit values, at, (a, b) => a < b)
  values[at]
}

// Of two values in the middle, the median is the higher.
pub fn median(values: [F64]) -> F64 {
  percentile_of(copy values, 50) else panic("there are some values")
}

// Returns the median `value` of some items. It sorts them, which is a little slower than `median`
// but lets the proofs about sharp falls see which value it picks.
pub fn median_by<T>(items: [T], value: fn(T) -> F64) -> F64 {
  claim items.any(item => identical(value(item), result))

  items.map(value).sorted()[items.size / 2]
}

// Returns how much some days in a row vary. If that's normally, it's their standard deviation.
pub fn noise_of(days: [F64]) -> F64 {
  gaps = List.filled_by(max(days.size - 1, 0), at => (days[at + 1] - days[at]).abs())
  (percentile_of(gaps, 50) else 0.0) / median_gap
}

// As `noise_of`, from the gaps between days. This still works if most of those are 0, as they are
// for milk that's read in whole units.
pub fn noise_of_gaps(take gaps: List<F64>) -> F64 { (percentile_of(gaps, 80) else 0.0) / wide_gap }
