// Makes the rough first fit that the trials start from.
import ./curves { Fit, Guide }
import ./drops { Drops }
import ./falls { Fall }
import ./findings { Analysis }
import ./fitted_days { as_read, series_of, well_series }
import ./stairs { pen_drops }
import ./study { Plan, Study }

// The first curves are drawn high, so that a cow who has been ill for half of her days is still
// measured against her healthy ones.
pub const first_percentile = 75

// The first analysis, and the plan for the first trial.
pub data Start { rough: Analysis, plan: Plan }

// Fits each cow's well days from before any long drop.
fn fit_before(study: Study, drops: Drops, falls: [Fall?], guides: List<Guide>?) -> Fit {
  before = List.filled_by(study.herd.size, at => {
    began = drops.first_long_day(study.herd[at])
    well_series(study.herd[at], falls[at], day => {
      if began is some(date) and day.date >= date { none } else { 1.0 }
    })
  })

  curves.fit(before, first_percentile, guides)
}

// Fits the days as they were read, as if nobody had fallen.
fn rough_start(study: Study, take guides: List<Guide>?) -> Start {
  claim result.plan.is_for(study.herd)

  var plan = Plan {
    series: study.herd.map(lactation => as_read(lactation)),
    falls: study.no_falls(),
    guides,
  }

  rough = study.compare(curves.fit(plan.series, first_percentile, plan.guides), plan.falls)

  // A long drop can bend a small herd's shapes until the pen seems to recover, and the trials would
  // never undo the rest of it. They then start from the days before it.
  drops = rough.levels.drops
  if not drops.has_long()
      or fit_before(study, drops, plan.falls, plan.guides).keeps_shapes(rough.fit.groups) {
    return Start { rough, plan }
  }

  falls = study.find_falls(rough, may_recover: false)
  again = study.compare(fit_before(study, drops, falls, plan.guides), plan.falls)
  for at, edit series in plan.series {
    factors = study.factors(at, again, none)
    series = series_of(study.herd[at], day => factors.on(day.date))
  }

  Start { rough: again, plan }
}

// The pens' drops are first found without the cows' own declines, which could soak them up.
fn first_guides(study: Study) -> List<Guide>? {
  if not study.has_declines { return none }
  plain = rough_start(study.without_declines(), none).rough
  var guides = List.filled(study.herd.size, Guide {})
  guides.parallel_each((at, edit guide) => {
    guide = Guide {
      basis: :as_read(as_read(study.herd[at]).samples),
      pen_stairs: pen_drops(study.herd[at], plain.levels),
    }
  })

  guides
}

// In a small herd a long fall bends the shape, so it's taken out before the other cows are judged.
// Nobody is taken to have recovered yet, since that shape can make low days look normal.
fn Start.take_out_falls(edit self, study: Study) {
  proved require @plan.is_for(study.herd)
  claim @plan.is_for(study.herd)

  @plan.falls = study.find_falls(@rough, may_recover: false)
  for at, fall in @plan.falls {
    if fall is not none { @plan.series[at] = study.next_series(at, @rough, fall) }
  }
}

// No slide is allowed for until the trials.
pub fn Start.find(study: Study) -> Start {
  claim result.plan.is_for(study.herd)

  unslid = study.without_slides()
  var start = rough_start(unslid, first_guides(unslid))
  start.take_out_falls(unslid)
  start
}
