// The final fit leaves out few of a cow's good days, and never leaves her without a curve.
import random
import /src/days { Day }
import /src/findings { Analysis }
import /src/fitted_days { as_read, series_of }
import /src/herds { read_dairy, steady_herd, uneven_herd }
import /src/lactations { Lactation }
import /src/sample { Dairy }
import /src/settling { settle }
import /src/study { Plan, Study }
import ./helpers { after_trials }

// The claims let a day stay out of the fit if only an earlier round had it in a dip.
test "in a made-up dairy, each curve is fitted to nearly all of her days outside its dips" {
  set_time_limit(120s)
  herd = read_dairy(Dairy { cows: 150, days: 200, seed: each(1, 2, 3) }).lactations
  study = Study.new(herd)
  var plan = after_trials(study)
  analysis = settle(study, edit plan)
  var outside = 0, fitted = 0
  for at, finding in analysis.findings {
    complete = herd[at].days.count(day => day.milk is not none)
    expect finding.outcomes.size == if complete >= 5 { complete } else { 0 }
    hers = finding.outcomes.count(day => not finding.is_in_dip(day.date))
    expect plan.series[at].samples.size * 10 >= hers * 8
    outside += hers
    fitted += plan.series[at].samples.size
  }

  expect fitted * 100 >= outside * 99
}

// Settles a herd in which `factor` gives what the trials made of each of cow 0's days.
fn settle_from(herd: [Lactation], factor: fn(Day) -> F64?) -> Analysis {
  study = Study.new(herd)
  var plan = Plan {
    series: herd.map(lactation => as_read(lactation)),
    falls: study.no_falls(),
    guides: none,
  }

  plan.series[0] = series_of(herd[0], factor)
  settle(study, edit plan)
}

// In a small pen, a drop that the last trial undid may be gone once the curves are fitted again.
test "a cow keeps her curve if all of her days were raised for a drop that's no longer there" {
  expect settle_from(steady_herd().lactations, _ => 1.3).fit.curves[0] is not none
}

type RaisedPercent = Int where 100 <= it <= 300
type KeptPercent = Int where 0 <= it <= 100

test "a cow with five complete days has a curve, whichever of them the trials kept or raised" (
  raised: RaisedPercent,
  kept: KeptPercent,
  seed: u8,
) {
  set_time_limit(120s)
  herd = uneven_herd(spread: 0.001, noise: 0.03, seed: seed).lactations
  found = settle_from(herd, day => {
    if random.stream(seed, day.date).below(100) < kept { F64(raised) / 100.0 } else { none }
  })

  expect found.fit.curves.all(curve => curve is not none)
}
