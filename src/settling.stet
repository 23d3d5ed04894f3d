// Makes the final fit. Unlike a trial, it takes no day back from a dip, unless she has none left.
import ./curves { Sample }
import ./drops { Drops }
import ./findings { Analysis, Finding }
import ./fitted_days { has_day, well_series }
import ./lactations { Lactation }
import ./study { Plan, Study }

fn is_in_dip(sample: Sample, lactation: Lactation, finding: Finding) -> Bool {
  finding.is_in_dip(lactation.calving.date + sample.days_in_milk)
}

// Whether the lactation at this position had a dip on this date, under one of the fits so far.
pub spec fn was_in_dip(at: Int, date: Int) -> Bool {
  any Study.compare returned round {
    round.findings.get(at) is some(finding) and finding.is_in_dip(date)
  }
}

// Gives each cow who has no sample left her days as they were read, or just her well ones after a
// fall. Undoing a drop that's no longer there can put all of her days under her curve, but the milk
// that was read can't. A cow only gets this once.
fn start_over(edit plan: Plan, study: Study, edit done: Set<Size>) {
  proved require plan.is_for(study.herd)
  claim plan.is_for(study.herd)
  claim every at, series in old plan.series {
    series.samples.is_empty() or identical(plan.series[at], series)
  }

  for at, edit series in plan.series {
    if not series.samples.is_empty() or done.has(at) { continue }
    done.add(at)
    series = well_series(study.herd[at], plan.falls[at], _ => 1.0)
  }
}

// Refits until none of the samples is inside a dip of the curves that they give. A round that
// doesn't end the loop removes a sample, and no cow starts over twice, so it does end.
pub fn settle(study: Study, edit plan: Plan) -> Analysis {
  proved require plan.is_for(study.herd)
  claim result.is_of(study.herd) and result.excuses_nobody_in(study.hospitals, study.herd)

  // The curves are fitted to just the samples that are left, and none of those is inside a dip.
  claim last curves.fit(given, percentile, guided) returned fit
    and identical(guided, plan.guides)
    and percentile == 50
    and identical(fit, result.fit)
    and identical(given, plan.series)

  claim plan.is_for(study.herd)
  claim every at, series in plan.series {
    every sample in series.samples { not is_in_dip(sample, study.herd[at], result.findings[at]) }
  }

  claim every at, series in plan.series {
    if result.fit.curves[at]?.own_decline is some(decline) {
      plan.guides is not none
        and if curves.use_samples(plan.guides) { curves.is_within(decline, series.samples) }
    }
  }

  // A sample is only removed for being in a dip.
  claim every at, series in old plan.series {
    every sample in series.samples {
      has_day(plan.series[at], sample.days_in_milk)
        or was_in_dip(at, study.herd[at].calving.date + sample.days_in_milk)
    }
  }

  var started_over = Set<Size>(), known: Drops? = none
  loop {
    invariant every at, series in old plan.series {
      every sample in series.samples {
        has_day(plan.series[at], sample.days_in_milk)
          or was_in_dip(at, study.herd[at].calving.date + sample.days_in_milk)
      }
    }

    start_over(edit plan, study, edit started_over)
    analysis = study.compare(curves.fit(plan.series, 50, plan.guides), plan.falls, known)
    known = analysis.levels.drops
    var is_settled = true
    for at, series in plan.series {
      if series.samples.any(sample => is_in_dip(sample, study.herd[at], analysis.findings[at])) {
        is_settled = false
      }
    }

    if is_settled { return analysis }
    for at, edit series in plan.series {
      series.samples.retain(sample => not is_in_dip(sample, study.herd[at], analysis.findings[at]))
    }
  }
}
