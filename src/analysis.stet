// Settles the curves, the pens' levels and the dips, each of which depends on the others.
import ./curves { Curve, Fit, Percentile, Sample, Series }
import ./days { Day, is_by_date }
import ./dips { Dip, are_dips_of, is_dip_day }
import ./falls { Fall }
import ./lactations { Lactation, are_by_date }
import ./losses { Outcome, full_level }
import ./pens { GroupMoves, Levels }

// A lactation with fewer complete days than this gets no curve.
pub const min_days = 5

// The first curves are drawn high, so that a cow who has been ill for half of her days is still
// measured against her healthy ones.
const first_percentile = 75

// In these rounds, a day that looked like part of a dip can come back into the fit. Three
// are usually enough, but a deep pen drop of several weeks takes more to work out of the shapes.
const trial_rounds = 10

// Sharp falls are looked for before the trials, and again in these rounds.
const fall_rounds = [3, 7]

// How one lactation compares with its curve. Both lists are empty if it has no curve.
pub type Finding { pub readonly outcomes: List<Outcome> = [], pub readonly dips: List<Dip> = [] }
  claim are_in_order(@outcomes)
  claim are_dips_of(@dips, @outcomes)

spec fn are_in_order(outcomes: [Outcome]) -> Bool {
  every later in 0..outcomes.size {
    every earlier in 0..later { outcomes[earlier].date < outcomes[later].date }
  }
}

pub fn Finding.of(take outcomes: List<Outcome>) -> Finding {
  proved require are_in_order(outcomes)
  claim result.outcomes == old outcomes

  Finding { dips: dips.find(outcomes), outcomes }
}

pub fn Finding.is_in_dip(self, date: Int) -> Bool {
  claim never panics

  // A complete day is in a dip just if it's one of a run of low days that cost half a day's milk.
  claim every at, outcome in @outcomes {
    if outcome.date == date { result == is_dip_day(@outcomes, at) }
  }

  @dips.any(dip => @outcomes[dip.from].date <= date <= @outcomes[dip.to - 1].date)
}

// `fit.curves` and `findings` have an item for each lactation.
pub data Analysis { fit: Fit, levels: Levels, findings: List<Finding> }

// Whether her complete days, and no others, are each set beside what her curve expects of that day.
spec fn is_compared(finding: Finding, lactation: Lactation, fitted: Curve?) -> Bool {
  curve = fitted else return finding.outcomes.size == 0
  every outcome in finding.outcomes {
    lactation.days.any(day => day.date == outcome.date and day.milk == outcome.milk)
      and outcome.date >= lactation.calving.date
      and outcome.expected == curve.milk(outcome.date - lactation.calving.date)
  }
    and every day in lactation.days {
      day.milk is none or finding.outcomes.any(outcome => outcome.date == day.date)
    }
}

pub spec fn Analysis.is_of(self, herd: [Lactation]) -> Bool {
  @findings.size == herd.size
    and @fit.curves.size >= herd.size
    and every at, lactation in herd { is_compared(@findings[at], lactation, @fit.curves[at]) }
}

fn compare(lactation: Lactation, fitted: Curve?, levels: Levels, fall: Fall?) -> Finding {
  proved require is_by_date(lactation.days)

  // Only a day that was read in full can show a loss, and it's judged by the milk that was read.
  claim every outcome in result.outcomes {
    lactation.days.any(day => day.date == outcome.date and day.milk == outcome.milk)
  }

  claim is_compared(result, lactation, fitted)

  curve = fitted else return Finding {}
  sunken = fall?.sunken_pens(lactation, curve, levels) else Map()
  var outcomes = List<Outcome>()
  for at, day in lactation.days {
    invariant are_in_order(outcomes)
    invariant every outcome in outcomes {
      lactation.days[..at].any(each => each.date == outcome.date and each.milk == outcome.milk)
        and outcome.date >= lactation.calving.date
        and outcome.expected == curve.milk(outcome.date - lactation.calving.date)
    }

    invariant every each in lactation.days[..at] {
      each.milk is none or outcomes.any(outcome => outcome.date == each.date)
    }

    milk = day.milk else continue
    expected = curve.milk(lactation.days_in_milk(day.date))
    pen_level = levels.get(day.pen, day.date, sunken.get(day.pen) else 1.0) else full_level
    outcomes.push(Outcome { date: day.date, milk, expected, pen_level })
  }

  Finding.of(outcomes)
}

fn compare_all(
  herd: [Lactation],
  take fit: Fit,
  fell: [Fall?],
  group_moves: GroupMoves,
) -> Analysis {
  proved require are_by_date(herd)
  claim identical(result.fit, old fit)
  claim result.is_of(herd)

  levels = Levels.find(herd, fit.curves, group_moves)
  var findings = List.filled(herd.size, Finding {})
  findings.parallel_each((at, edit finding) => {
    finding = compare(herd[at], fit.curves[at], levels, fell[at])
  })

  Analysis { fit, levels, findings }
}

// `factor` gives what to multiply a day's milk by, or none to leave the day out.
fn series_of(lactation: Lactation, factor: fn(Day) -> F64?) -> Series {
  has_enough = lactation.days.count(day => day.milk is not none) >= min_days
  samples = lactation.days.filter_map(day => {
    if not has_enough { return none }
    milk = F64(try day.milk) * try factor(day)
    Sample { days_in_milk: lactation.days_in_milk(day.date), log_milk: milk.ln() }
  })

  Series { group: lactation.age_group(), samples }
}

fn find_falls(herd: [Lactation], trial: Analysis, may_recover: Bool) -> List<Fall?> {
  var fell = List<Fall?>.filled(herd.size, none)
  fell.parallel_each((at, edit fall) => {
    peers = trial.fit.groups[Int(herd[at].age_group())].typical else return
    fall = falls.find(herd[at], peers, trial.levels, may_recover)
  })

  fell
}

// Returns the days to fit her next curve to. They leave out her dips, and have her pen's drops
// undone. After a sharp fall they're only her well days, whatever her last curve made of the rest.
fn next_series(lactation: Lactation, finding: Finding, fell: Fall?, levels: Levels) -> Series {
  series = series_of(lactation, day => {
    if finding.is_in_dip(day.date) { return none }
    if fell is some(fall) { return fall.correction(day, levels) }
    levels.correction(day.pen, day.date)
  })

  // With so few days to go on, a new shape can put all of her well days under her curve.
  if series.samples.is_empty() and fell is some(fall) {
    return series_of(lactation, day => fall.correction(day, levels))
  }

  series
}

// Returns the days to fit each curve to, and each cow's sharp fall.
fn trial_samples(herd: [Lactation], group_moves: GroupMoves) -> (List<Series>, List<Fall?>) {
  proved require are_by_date(herd)

  var all = herd.map(lactation => series_of(lactation, _ => 1.0))

  // Trials make no allowance for a sunken pen, so that her days in its drop stay out of the fit.
  no_falls = List<Fall?>.filled(herd.size, none)

  // In a small herd a long fall bends the shape, so it's taken out before the other cows are
  // judged. Nobody is taken to have recovered yet, since that shape can make low days look normal.
  rough = compare_all(herd, curves.fit(all, first_percentile), no_falls, group_moves)
  var fell = find_falls(herd, rough, may_recover: false)
  for at, fall in fell {
    if fall is not none {
      all[at] = next_series(herd[at], rough.findings[at], fall, rough.levels)
    }
  }

  for round in 0..trial_rounds {
    percentile: Percentile = if round == 0 { first_percentile } else { 50 }
    trial = compare_all(herd, curves.fit(all, percentile), no_falls, group_moves)
    if fall_rounds.has(round) { fell = find_falls(herd, trial, may_recover: true) }
    all.parallel_each((at, edit series) => {
      // A cow who fell has only well days left, so the first curve is too high for her.
      if round == 0 and fell[at] is not none { return }
      series = next_series(herd[at], trial.findings[at], fell[at], trial.levels)
    })
  }

  for at, edit each in fell {
    if edit each is some(fall) { fall.narrow_to(all[at], herd[at]) }
  }

  (all, fell)
}

fn is_in_dip(sample: Sample, lactation: Lactation, finding: Finding) -> Bool {
  finding.is_in_dip(lactation.calving.date + sample.days_in_milk)
}

// Refits until none of the samples is inside a dip of the curves that they give. A round that
// doesn't end the loop removes a sample, so it does end.
fn settle(
  herd: [Lactation],
  edit all: List<Series>,
  fell: [Fall?],
  group_moves: GroupMoves,
) -> Analysis {
  proved require are_by_date(herd)
  claim result.is_of(herd)

  // The curves are fitted to just the samples that are left, and none of those is inside a dip.
  claim identical(result.fit, curves.fit(all))
  claim every at, series in all {
    every sample in series.samples { not is_in_dip(sample, herd[at], result.findings[at]) }
  }

  loop {
    analysis = compare_all(herd, curves.fit(all), fell, group_moves)
    var is_settled = true
    for at, series in all {
      if series.samples.any(sample => is_in_dip(sample, herd[at], analysis.findings[at])) {
        is_settled = false
      }
    }

    if is_settled { return analysis }
    for at, edit series in all {
      series.samples.retain(sample => not is_in_dip(sample, herd[at], analysis.findings[at]))
    }
  }
}

pub fn analyze(herd: [Lactation]) -> Analysis {
  proved require are_by_date(herd)
  claim result.is_of(herd)

  group_moves = GroupMoves.find(herd)
  var (all, fell) = trial_samples(herd, group_moves)
  settle(herd, edit all, fell, group_moves)
}
