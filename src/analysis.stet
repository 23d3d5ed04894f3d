// Works out the curves, the pens' levels and the dips. Each depends on the others, so it goes in
// stages:
//
// 1. study.stet fixes what no fit changes, which is the hospitals and what's allowed for slides.
// 2. start.stet fits the days as they were read, and takes out long drops and sharp falls.
// 3. trials.stet fits them again and again, and picks each cow's days afresh from the last fit.
// 4. settling.stet takes days out and refits, until no day that's fitted is in a dip.
import ./curves { Series }
import ./days { PenId }
import ./declines { Decline }
import ./falls { Fall }
import ./findings { Analysis, Finding }
import ./fitted_days { are_series_of, is_fitted, is_usable }
import ./lactations { Lactation, are_by_date }
import ./settling { settle, was_in_dip }
import ./start { Start }
import ./study { Study }
import ./trials

// Whether every sample is a complete day of hers that's outside these dips.
spec fn has_no_dip_day(all: [Series], herd: [Lactation], findings: [Finding]) -> Bool {
  are_series_of(all, herd) and findings.size == herd.size and every at, series in all {
    every sample in series.samples {
      not findings[at].is_in_dip(herd[at].calving.date + sample.days_in_milk)
    }
  }
}

// Whether each cow who has had no sharp fall has every usable day that no fit has put in a dip.
spec fn has_her_other_days(all: [Series], herd: [Lactation], falls: [Fall?]) -> Bool {
  all.size == herd.size and falls.size == herd.size and every at, lactation in herd {
    every day in lactation.days {
      if falls[at] is none and is_usable(day, lactation) {
        is_fitted(day, lactation, all[at]) or was_in_dip(at, day.date)
      }
    }
  }
}

// Whether a decline starts and stops on complete days outside her dips, so that it isn't carried
// into one that's still open.
spec fn ends_on_well_days(decline: Decline, lactation: Lactation, finding: Finding) -> Bool {
  (first, last) =
    (lactation.calving.date + decline.span.first, lactation.calving.date + decline.span.last)
  last - first >= 45
    and not finding.is_in_dip(first)
    and not finding.is_in_dip(last)
    and lactation.days.any(day => day.date == first and day.milk is not none)
    and lactation.days.any(day => day.date == last and day.milk is not none)
}

// `named` has the hospital pens, or is none if they're to be guessed. If it `has_declines`, a cow
// with enough days gets her own.
pub fn analyze(
  herd: [Lactation],
  named: Set<PenId>? = none,
  has_declines: Bool = false,
) -> Analysis {
  proved require are_by_date(herd)
  claim result.is_of(herd)
  claim if named is some(pens) { result.excuses_nobody_in(:named(pens), herd) }

  // No day in a final dip is fitted, and only a dip or a sharp fall keeps a usable day out.
  claim last curves.fit(all, percentile, _) returned fit
    and identical(fit, result.fit)
    and percentile == 50
    and has_no_dip_day(all, herd, result.findings)

  // Her own decline is fitted to those same days, and only if it was asked for.
  claim last curves.fit(_, _, guides) returned _ and curves.use_samples(guides)
  claim every at, lactation in herd {
    if result.fit.curves[at]?.own_decline is some(decline) {
      has_declines and ends_on_well_days(decline, lactation, result.findings[at])
    }
  }

  claim last curves.fit(all, _, _) returned _
    and last trials.run returned tried
    and has_her_other_days(all, herd, tried.falls)

  study = Study.new(herd, named, has_declines)
  start = Start.find(study)
  var plan = trials.run(study, start)

  // The trials leave out just the days in their last dips, and settling only takes more dips out.
  prove has_her_other_days(plan.series, herd, plan.falls)
  analysis = settle(study, edit plan)
  prove has_her_other_days(plan.series, herd, plan.falls)
  analysis
}
