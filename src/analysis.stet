// Settles the curves, the pens' levels and the dips, each of which depends on the others.
import ./curves { Fit, Guide, Sample, Series }
import ./days { PenId }
import ./declines { Decline }
import ./drops { Drops }
import ./falls { Fall }
import ./findings { Analysis, Finding, compare }
import ./fitted_days {
  are_series_of, as_read, has_day, is_fitted, is_usable, leaves_out_dips, next_series, series_of,
  well_series,
}
import ./hospitals { Hospitals }
import ./lactations { Lactation, are_by_date }
import ./pens { Levels }
import ./slides { Slid }
import ./stairs { pen_drops, pen_stairs, pen_steps }
import ./stats { Percentile }
import ./usual { Factors }

// The first curves are drawn high, so that a cow who has been ill for half of her days is still
// measured against her healthy ones.
const first_percentile = 75

// In the trial rounds, a day that looked like part of a dip can come back into the fit. They go on
// while the shapes still move, since a drop of many weeks is slow to work out of a small herd's.
const min_trials = 10
const max_trials = 60

// Sharp falls and the pens' drops are looked for before the trials, and again in one round out of
// this many.
const rounds_between_searches = 4

fn compare_all(
  herd: [Lactation],
  take fit: Fit,
  fell: [Fall?],
  hospitals: Hospitals,
  known: Drops? = none,
  slid: [Slid] = [],
) -> Analysis {
  proved require are_by_date(herd)
  claim identical(result.fit, old fit)
  claim result.is_of(herd) and result.excuses_nobody_in(hospitals, herd)

  levels = Levels.find(herd, fit.curves, hospitals, known)
  var findings = List.filled(herd.size, Finding.of([]))
  findings.parallel_each((at, edit finding) => {
    finding = compare(herd[at], fit.curves[at], levels, fell[at], slid.get(at) else Slid {})
  })

  Analysis { fit, levels, findings }
}

fn find_falls(
  herd: [Lactation],
  trial: Analysis,
  may_recover: Bool,
  has_declines: Bool,
) -> List<Fall?> {
  var fell = List<Fall?>.filled(herd.size, none)
  fell.parallel_each((at, edit fall) => {
    peers = trial.fit.groups[Int(herd[at].age_group())].typical else return
    fall = if has_declines {
      falls.find_with_decline(herd[at], peers, trial.levels, may_recover)
    } else {
      falls.find(herd[at], peers, trial.levels, may_recover)
    }
  })

  fell
}

fn factors_of(
  trial: Analysis,
  herd: [Lactation],
  at: Size,
  fell: Fall?,
  slid: [Slid] = [],
) -> Factors {
  curve = trial.fit.curve_or_shape(at, herd[at].age_group())
  Factors.find(herd[at], curve, trial.findings[at], fell, trial.levels, slid.get(at) else Slid {})
}

// Whether each cow who has had no sharp fall is fitted to just her days outside these dips.
spec fn follow(all: [Series], herd: [Lactation], findings: [Finding], fell: [Fall?]) -> Bool {
  all.size == herd.size
    and findings.size == herd.size
    and fell.size == herd.size
    and every at, lactation in herd {
      if fell[at] is none { leaves_out_dips(all[at], lactation, findings[at]) }
    }
}

fn pick_days(
  edit all: List<Series>,
  herd: [Lactation],
  trial: Analysis,
  fell: [Fall?],
  slid: [Slid],
  skips_fallen: Bool,
) {
  proved require are_by_date(herd) and are_series_of(all, herd)
  proved require trial.findings.size == herd.size and fell.size == herd.size
  claim are_series_of(all, herd) and follow(all, herd, trial.findings, fell)

  all.parallel_each((at, edit series) => {
    if skips_fallen and fell[at] is not none { return }
    factors = factors_of(trial, herd, at, fell[at], slid).at_usual_level(fell[at])
    series = next_series(herd[at], trial.findings[at], fell[at], factors)
  })
}

// The trials guess her own decline from all of her days, or all of her well ones after a fall. If
// it stopped at a dip that was only the last guess's mistake, she would never get out of that dip.
fn trial_guides(herd: [Lactation], trial: Analysis, fell: [Fall?], slid: [Slid]) -> List<Guide> {
  proved require are_by_date(herd)

  steps = pen_steps(trial.levels)
  var guides = List.filled(herd.size, Guide {})
  guides.parallel_each((at, edit guide) => {
    factors = factors_of(trial, herd, at, fell[at], slid)
    guide = Guide {
      basis: :trial(well_series(herd[at], fell[at], day => factors.on(day.date)).samples),
      pen_stairs: pen_stairs(herd[at], trial.levels, steps),
    }
  })

  guides
}

// Fits each cow's well days from before any long drop.
fn fit_before(drops: Drops, herd: [Lactation], fell: [Fall?], guides: List<Guide>?) -> Fit {
  proved require are_by_date(herd)

  var before = List<Series>()
  for at, lactation in herd {
    began = drops.first_long_day(lactation)
    before.push(well_series(lactation, fell[at], day => {
      if began is some(date) and day.date >= date { none } else { 1.0 }
    }))
  }

  curves.fit(before, first_percentile, guides)
}

// Returns the first analysis, and the days that the trials start from.
fn rough_start(
  herd: [Lactation],
  hospitals: Hospitals,
  guides: List<Guide>? = none,
) -> (Analysis, List<Series>) {
  proved require are_by_date(herd)
  claim are_series_of(result.1, herd) and result.0.findings.size == herd.size

  all = herd.map(lactation => as_read(lactation))
  no_falls = List<Fall?>.filled(herd.size, none)
  rough = compare_all(herd, curves.fit(all, first_percentile, guides), no_falls, hospitals)

  // A long drop can bend a small herd's shapes until the pen seems to recover, and the trials would
  // never undo the rest of it. They then start from the days before it.
  drops = rough.levels.drops
  if not drops.has_long()
      or fit_before(drops, herd, no_falls, guides).keeps_shapes(rough.fit.groups) {
    return (rough, all)
  }

  fell = find_falls(herd, rough, may_recover: false, has_declines: guides is not none)
  again = compare_all(herd, fit_before(drops, herd, fell, guides), no_falls, hospitals)
  var corrected = List<Series>()
  for at, lactation in herd {
    factors = factors_of(again, herd, at, none)
    corrected.push(series_of(lactation, day => factors.on(day.date)))
  }

  (again, corrected)
}

// The pens' drops are first found without the cows' own declines, which could soak them up.
fn first_guides(herd: [Lactation], hospitals: Hospitals) -> List<Guide> {
  proved require are_by_date(herd)

  (plain, _) = rough_start(herd, hospitals)
  var guides = List.filled(herd.size, Guide {})
  guides.parallel_each((at, edit guide) => {
    guide = Guide {
      basis: :as_read(as_read(herd[at]).samples),
      pen_stairs: pen_drops(herd[at], plain.levels),
    }
  })

  guides
}

// Returns the days to fit each curve to, each cow's sharp fall, and how to fit her own decline.
fn trial_samples(
  herd: [Lactation],
  hospitals: Hospitals,
  has_declines: Bool = false,
  slid: [Slid] = [],
) -> (List<Series>, List<Fall?>, List<Guide>?) {
  proved require are_by_date(herd)
  claim are_series_of(result.0, herd)
  claim last compare_all returned trial and follow(result.0, herd, trial.findings, result.1)
  claim curves.use_samples(result.2) and (result.2 is not none) == has_declines

  var guides: List<Guide>? = if has_declines { first_guides(herd, hospitals) } else { none }
  var (rough, all) = rough_start(herd, hospitals, guides)

  // Trials make no allowance for a sunken pen, so that her days in its drop stay out of the fit.
  no_falls = List<Fall?>.filled(herd.size, none)

  // In a small herd a long fall bends the shape, so it's taken out before the other cows are
  // judged. Nobody is taken to have recovered yet, since that shape can make low days look normal.
  var fell = find_falls(herd, rough, may_recover: false, has_declines: has_declines)
  for at, fall in fell {
    if fall is not none {
      factors = factors_of(rough, herd, at, fall).at_usual_level(fall)
      all[at] = next_series(herd[at], rough.findings[at], fall, factors)
    }
  }

  if has_declines { guides = trial_guides(herd, rough, fell, slid) }
  var last_groups = copy rough.fit.groups, known: Drops? = rough.levels.drops
  for round in 0..max_trials {
    invariant are_series_of(all, herd) and fell.size == herd.size
    invariant (guides is not none) == has_declines
    invariant round == 0
      or (last compare_all returned latest and follow(all, herd, latest.findings, fell))

    percentile: Percentile = if round == 0 { first_percentile } else { 50 }
    searches = (round + 1) % rounds_between_searches == 0
    if searches { known = none }
    trial = compare_all(herd, curves.fit(all, percentile, guides), no_falls, hospitals, known, slid)
    if searches {
      (fell, known) =
        (find_falls(herd, trial, may_recover: true, has_declines: has_declines), trial.levels.drops)
    }

    // A cow who fell has only well days left, so the first curve is too high for her.
    pick_days(edit all, herd, trial, fell, slid, skips_fallen: round == 0)
    if has_declines and searches { guides = trial_guides(herd, trial, fell, slid) }
    if round + 1 >= min_trials and trial.fit.keeps_shapes(last_groups) { break }
    last_groups = trial.fit.groups
  }

  for at, edit each in fell {
    if edit each is some(fall) { fall.narrow_to(all[at], herd[at]) }
  }

  (all, fell, guides.map(each => each.map(guide => Guide { pen_stairs: guide.pen_stairs })))
}

fn is_in_dip(sample: Sample, lactation: Lactation, finding: Finding) -> Bool {
  finding.is_in_dip(lactation.calving.date + sample.days_in_milk)
}

// Whether the lactation at this position had a dip on this date, under one of the fits so far.
spec fn was_in_dip(at: Int, date: Int) -> Bool {
  any compare_all returned round {
    round.findings.get(at) is some(finding) and finding.is_in_dip(date)
  }
}

// Gives each cow who has no sample left her days as they were read, or just her well ones after a
// fall. Undoing a drop that's no longer there can put all of her days under her curve, but the milk
// that was read can't. A cow only gets this once.
fn start_over(edit all: List<Series>, herd: [Lactation], fell: [Fall?], edit done: Set<Size>) {
  proved require are_by_date(herd) and are_series_of(all, herd)
  claim are_series_of(all, herd)
  claim every at, series in old all { series.samples.is_empty() or identical(all[at], series) }

  for at, edit series in all {
    if not series.samples.is_empty() or done.has(at) { continue }
    done.add(at)
    series = well_series(herd[at], fell[at], _ => 1.0)
  }
}

// Refits until none of the samples is inside a dip of the curves that they give. A round that
// doesn't end the loop removes a sample, and no cow starts over twice, so it does end.
fn settle(
  herd: [Lactation],
  edit all: List<Series>,
  fell: [Fall?],
  hospitals: Hospitals,
  guides: List<Guide>? = none,
  slid: [Slid] = [],
) -> Analysis {
  proved require are_by_date(herd) and are_series_of(all, herd)
  claim result.is_of(herd) and result.excuses_nobody_in(hospitals, herd)

  // The curves are fitted to just the samples that are left, and none of those is inside a dip.
  claim last curves.fit(given, percentile, guided) returned fit
    and identical(guided, guides)
    and percentile == 50
    and identical(fit, result.fit)
    and identical(given, all)

  claim are_series_of(all, herd)
  claim every at, series in all {
    every sample in series.samples { not is_in_dip(sample, herd[at], result.findings[at]) }
  }

  claim every at, series in all {
    if result.fit.curves[at]?.own_decline is some(decline) {
      guides is not none
        and if curves.use_samples(guides) { curves.is_within(decline, series.samples) }
    }
  }

  // A sample is only removed for being in a dip.
  claim every at, series in old all {
    every sample in series.samples {
      has_day(all[at], sample.days_in_milk)
        or was_in_dip(at, herd[at].calving.date + sample.days_in_milk)
    }
  }

  var started_over = Set<Size>(), known: Drops? = none
  loop {
    invariant every at, series in old all {
      every sample in series.samples {
        has_day(all[at], sample.days_in_milk)
          or was_in_dip(at, herd[at].calving.date + sample.days_in_milk)
      }
    }

    start_over(edit all, herd, fell, edit started_over)
    analysis = compare_all(herd, curves.fit(all, 50, guides), fell, hospitals, known, slid)
    known = analysis.levels.drops
    var is_settled = true
    for at, series in all {
      if series.samples.any(sample => is_in_dip(sample, herd[at], analysis.findings[at])) {
        is_settled = false
      }
    }

    if is_settled { return analysis }
    for at, edit series in all {
      series.samples.retain(sample => not is_in_dip(sample, herd[at], analysis.findings[at]))
    }
  }
}

// Whether every sample is a complete day of hers that's outside these dips.
spec fn has_no_dip_day(all: [Series], herd: [Lactation], findings: [Finding]) -> Bool {
  are_series_of(all, herd) and findings.size == herd.size and every at, series in all {
    every sample in series.samples {
      not findings[at].is_in_dip(herd[at].calving.date + sample.days_in_milk)
    }
  }
}

// Whether each cow who has had no sharp fall has every usable day that no fit has put in a dip.
spec fn has_her_other_days(all: [Series], herd: [Lactation], fell: [Fall?]) -> Bool {
  all.size == herd.size and fell.size == herd.size and every at, lactation in herd {
    every day in lactation.days {
      if fell[at] is none and is_usable(day, lactation) {
        is_fitted(day, lactation, all[at]) or was_in_dip(at, day.date)
      }
    }
  }
}

// Whether a decline starts and stops on complete days outside her dips, so that it isn't carried
// into one that's still open.
spec fn ends_on_well_days(decline: Decline, lactation: Lactation, finding: Finding) -> Bool {
  (first, last) =
    (lactation.calving.date + decline.span.first, lactation.calving.date + decline.span.last)
  last - first >= 45
    and not finding.is_in_dip(first)
    and not finding.is_in_dip(last)
    and lactation.days.any(day => day.date == first and day.milk is not none)
    and lactation.days.any(day => day.date == last and day.milk is not none)
}

fn find_slides(herd: [Lactation], hospitals: Set<PenId>, has_declines: Bool) -> List<Slid> {
  proved require are_by_date(herd)

  shapes = curves.shapes_of(herd.map(lactation => as_read(lactation)))
  slides.find(herd, shapes, hospitals, has_declines)
}

// `named` has the hospital pens, or is none if they're to be guessed. If it `has_declines`, a cow
// with enough days gets her own.
pub fn analyze(
  herd: [Lactation],
  named: Set<PenId>? = none,
  has_declines: Bool = false,
) -> Analysis {
  proved require are_by_date(herd)
  claim result.is_of(herd)
  claim if named is some(pens) { result.excuses_nobody_in(:named(pens), herd) }

  // No day in a final dip is fitted, and only a dip or a sharp fall keeps a usable day out.
  claim last curves.fit(all, percentile, _) returned fit
    and identical(fit, result.fit)
    and percentile == 50
    and has_no_dip_day(all, herd, result.findings)

  // Her own decline is fitted to those same days, and only if it was asked for.
  claim last curves.fit(_, _, guides) returned _ and curves.use_samples(guides)
  claim every at, lactation in herd {
    if result.fit.curves[at]?.own_decline is some(decline) {
      has_declines and ends_on_well_days(decline, lactation, result.findings[at])
    }
  }

  claim last curves.fit(all, _, _) returned _
    and last trial_samples returned trials
    and has_her_other_days(all, herd, trials.1)

  hospitals: Hospitals = if named is some(pens) { :named(pens) } else { Hospitals.guess(herd) }
  slid = if named is some(pens) { find_slides(herd, pens, has_declines) } else { [] }
  var (all, fell, guides) = trial_samples(herd, hospitals, has_declines, slid)

  // The trials leave out just the days in their last dips, and settling only takes more dips out.
  prove has_her_other_days(all, herd, fell)
  analysis = settle(herd, edit all, fell, hospitals, guides, slid)
  prove has_her_other_days(all, herd, fell)
  analysis
}
