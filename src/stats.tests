import random

test "a percentile is the value that a sort would put there" (
  values: List<u8>,
  percentile: Percentile,
) {
  expect percentile_of(values.map(value => F64(value)), percentile)
    == values.sorted().get(values.size * percentile / 100).map(value => F64(value))
}

test "of two in the middle, the median is the higher" {
  expect median([4.0, 1.0, 3.0, 2.0]) == 3.0 and median_by([4, 1, 3, 2], item => F64(item)) == 3.0
}

test "either measure of noise is the standard deviation of days that vary normally" {
  var rng = random.new(1)
  days = List.filled_by(10_000, _ => 0.04 * rng.normal())
  gaps = List.filled_by(days.size - 1, at => (days[at + 1] - days[at]).abs())
  for noise in [noise_of(days), noise_of_gaps(gaps)] { expect (noise - 0.04).abs() < 0.001 }
}
