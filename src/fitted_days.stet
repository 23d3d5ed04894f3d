// Picks the days that a cow's curve is fitted to.
import ./curves { Sample, Series }
import ./days { Day, is_by_date }
import ./falls { Fall }
import ./findings { Finding }
import ./lactations { Lactation }
import ./usual { Factors }

// A lactation with fewer complete days than this gets no curve.
const min_days = 5

pub spec fn has_day(series: Series, days_in_milk: Int) -> Bool {
  series.samples.any(sample => sample.days_in_milk == days_in_milk)
}

pub spec fn is_fitted(day: Day, lactation: Lactation, series: Series) -> Bool {
  has_day(series, day.date - lactation.calving.date)
}

// Whether a day was read in full, and she has enough such days for a curve.
pub spec fn is_usable(day: Day, lactation: Lactation) -> Bool {
  day.milk is not none and lactation.days.count(each => each.milk is not none) >= 5
}

// Whether the series is for her age group, and has only days of hers that were read in full.
pub spec fn is_series_of(series: Series, lactation: Lactation) -> Bool {
  series.group == lactation.age_group() and every sample in series.samples {
    lactation.days.any(
      day => day.milk is not none and day.date == lactation.calving.date + sample.days_in_milk
    )
  }
}

// `factor` gives what to multiply a day's milk by, or none to leave the day out.
pub fn series_of(lactation: Lactation, factor: fn(Day) -> F64?) -> Series {
  proved require is_by_date(lactation.days)
  claim is_series_of(result, lactation)
  claim every day in lactation.days {
    is_fitted(day, lactation, result) == (is_usable(day, lactation) and factor(day) is not none)
  }

  has_enough = lactation.days.count(day => day.milk is not none) >= min_days
  samples = lactation.days.filter_map(day => {
    if not has_enough { return none }
    milk = F64(try day.milk) * try factor(day)
    Sample { days_in_milk: lactation.days_in_milk(day.date), log_milk: milk.ln() }
  })

  Series { group: lactation.age_group(), samples }
}

pub spec fn are_series_of(all: [Series], herd: [Lactation]) -> Bool {
  all.size == herd.size and every at, lactation in herd { is_series_of(all[at], lactation) }
}

pub fn as_read(lactation: Lactation) -> Series {
  proved require is_by_date(lactation.days)
  claim is_series_of(result, lactation)

  series_of(lactation, _ => 1.0)
}

// As `series_of`, but after a sharp fall it has only her well days.
pub fn well_series(lactation: Lactation, fall: Fall?, factor: fn(Day) -> F64?) -> Series {
  proved require is_by_date(lactation.days)
  claim is_series_of(result, lactation)

  series_of(lactation, day => {
    if fall is some(hers) and hers.unwell.has(day.date) { none } else { factor(day) }
  })
}

// Whether the series has all of her usable days, except for those in these dips.
pub spec fn leaves_out_dips(series: Series, lactation: Lactation, finding: Finding) -> Bool {
  every day in lactation.days {
    is_fitted(day, lactation, series)
      == (is_usable(day, lactation) and not finding.is_in_dip(day.date))
  }
}

// Returns the days to fit her next curve to. They leave out her dips, and `factors` bring them to
// her usual level, from her pen's drops and slides and from any spells. After a sharp fall they're
// only her well days, whatever her last curve made of the rest.
pub fn next_series(
  lactation: Lactation,
  finding: Finding,
  fall: Fall?,
  factors: Factors,
) -> Series {
  proved require is_by_date(lactation.days)
  claim is_series_of(result, lactation)
  claim if fall is none { leaves_out_dips(result, lactation, finding) }

  // After a sharp fall, she's fitted to no unwell day, and to every well one that's in no dip.
  claim if fall is some(hers) {
    every day in lactation.days {
      if hers.unwell.has(day.date) {
        not is_fitted(day, lactation, result)
      } else if is_usable(day, lactation) and not finding.is_in_dip(day.date) {
        is_fitted(day, lactation, result)
      }
    }
  }

  series = well_series(lactation, fall, day => {
    if finding.is_in_dip(day.date) { none } else { factors.on(day.date) }
  })

  // With so few days to go on, a new shape can put all of her well days under her curve.
  if series.samples.is_empty() and fall is not none {
    return well_series(lactation, fall, day => factors.on(day.date))
  }

  series
}
