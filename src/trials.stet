// Fits the curves again and again, each time to the days that the last fit found to be well. A day
// that looked like part of a dip can come back into the fit.
import ./curves { Guide }
import ./drops { Drops }
import ./falls { Fall }
import ./findings { Analysis, Finding }
import ./fitted_days { leaves_out_dips, well_series }
import ./lactations { Lactation }
import ./stairs { pen_stairs, pen_steps }
import ./start { Start, first_percentile }
import ./stats { Percentile }
import ./study { Plan, Study }

// The trials go on while the shapes still move, since a drop of many weeks is slow to work out of a
// small herd's.
const min_trials = 10
const max_trials = 60

// Sharp falls and the pens' drops are looked for before the trials, and again in one round out of
// this many.
const rounds_between_searches = 4

// Whether each cow who has had no sharp fall is fitted to just her days outside these dips.
pub spec fn follows(plan: Plan, herd: [Lactation], findings: [Finding]) -> Bool {
  plan.series.size == herd.size
    and findings.size == herd.size
    and plan.falls.size == herd.size
    and every at, lactation in herd {
      if plan.falls[at] is none { leaves_out_dips(plan.series[at], lactation, findings[at]) }
    }
}

fn pick_days(edit plan: Plan, study: Study, trial: Analysis, skips_fallen: Bool) {
  proved require plan.is_for(study.herd) and trial.findings.size == study.herd.size
  claim plan.is_for(study.herd) and follows(plan, study.herd, trial.findings)

  plan.series.parallel_each((at, edit series) => {
    if skips_fallen and plan.falls[at] is not none { return }
    series = study.next_series(at, trial, plan.falls[at])
  })
}

// The trials guess her own decline from all of her days, or all of her well ones after a fall. If
// it stopped at a dip that was only the last guess's mistake, she would never get out of that dip.
fn trial_guides(study: Study, trial: Analysis, falls: [Fall?]) -> List<Guide>? {
  claim (result is not none) == study.has_declines

  if not study.has_declines { return none }
  steps = pen_steps(trial.levels)
  var guides = List.filled(study.herd.size, Guide {})
  guides.parallel_each((at, edit guide) => {
    factors = study.factors(at, trial, falls[at])
    guide = Guide {
      basis: :trial(well_series(study.herd[at], falls[at], day => factors.on(day.date)).samples),
      pen_stairs: pen_stairs(study.herd[at], trial.levels, steps),
    }
  })

  guides
}

// After the trials, her well days and her own decline both go by the days that are left in her
// series.
fn keep_to_series(edit plan: Plan, herd: [Lactation]) {
  claim identical(plan.series, old plan.series) and plan.falls.size == (old plan).falls.size
  claim every at, fall in plan.falls { (fall is none) == ((old plan).falls[at] is none) }
  claim curves.use_samples(plan.guides) and (plan.guides is none) == ((old plan).guides is none)

  for at, edit each in plan.falls {
    if edit each is some(fall) { fall.narrow_to(plan.series[at], herd[at]) }
  }

  plan.guides = plan.guides.map(each => each.map(guide => Guide { pen_stairs: guide.pen_stairs }))
}

// Returns the plan that the last trial leaves.
pub fn run(study: Study, take start: Start) -> Plan {
  proved require start.plan.is_for(study.herd)
  claim result.is_for(study.herd)
  claim last Study.compare returned trial and follows(result, study.herd, trial.findings)
  claim curves.use_samples(result.guides) and (result.guides is not none) == study.has_declines

  var Start { rough, plan } = take start
  plan.guides = trial_guides(study, rough, plan.falls)
  var last_groups = copy rough.fit.groups, known: Drops? = rough.levels.drops
  for round in 0..max_trials {
    invariant round == 0
      or (last Study.compare returned latest and follows(plan, study.herd, latest.findings))

    percentile: Percentile = if round == 0 { first_percentile } else { 50 }
    searches = (round + 1) % rounds_between_searches == 0
    if searches { known = none }

    // Trials make no allowance for a sunken pen, so that her days in its drop stay out of the fit.
    trial = study.compare(curves.fit(plan.series, percentile, plan.guides), study.no_falls(), known)
    if searches {
      known = trial.levels.drops
      plan.falls = study.find_falls(trial, may_recover: true)
      plan.guides = trial_guides(study, trial, plan.falls)
    }

    // A cow who fell has only well days left, so the first curve is too high for her.
    pick_days(edit plan, study, trial, skips_fallen: round == 0)
    if round + 1 >= min_trials and trial.fit.keeps_shapes(last_groups) { break }
    last_groups = trial.fit.groups
  }

  keep_to_series(edit plan, study.herd)
  plan
}
