// Compares each cow with her curve and her pen, which gives her losses and her dips.
import ./curves { Curve, Fit }
import ./days { is_by_date }
import ./dips { Dip, are_dips_of, is_dip_day }
import ./falls { Fall }
import ./hospitals { Hospitals }
import ./lactations { Lactation }
import ./losses { Outcome, full_level }
import ./pens { Levels }
import ./slides { Slid }

// How one lactation compares with its curve. Both lists are empty if it has no curve.
pub type Finding { pub readonly outcomes: List<Outcome> = [], pub readonly dips: List<Dip> = [] }
  claim are_in_order(@outcomes)
  claim are_dips_of(@dips, @outcomes)

spec fn are_in_order(outcomes: [Outcome]) -> Bool {
  every later in 0..outcomes.size {
    every earlier in 0..later { outcomes[earlier].date < outcomes[later].date }
  }
}

pub fn Finding.of(take outcomes: List<Outcome>) -> Finding {
  proved require are_in_order(outcomes)
  claim result.outcomes == old outcomes

  Finding { dips: dips.find(outcomes), outcomes }
}

pub fn Finding.is_in_dip(self, date: Int) -> Bool {
  claim never panics

  // A complete day is in a dip just if it's one of a run of low days that cost half a day's milk.
  claim every at, outcome in @outcomes {
    if outcome.date == date { result == is_dip_day(@outcomes, at) }
  }

  @dips.any(dip => @outcomes[dip.from].date <= date <= @outcomes[dip.to - 1].date)
}

// `fit.curves` and `findings` have an item for each lactation.
pub data Analysis { fit: Fit, levels: Levels, findings: List<Finding> }

// Whether her complete days, and no others, are each set beside what her curve expects of that day.
spec fn is_compared(finding: Finding, lactation: Lactation, fitted: Curve?) -> Bool {
  curve = fitted else return finding.outcomes.size == 0
  every outcome in finding.outcomes {
    lactation.days.any(day => day.date == outcome.date and day.milk == outcome.milk)
      and outcome.date >= lactation.calving.date
      and outcome.expected == curve.milk(outcome.date - lactation.calving.date)
  }
    and every day in lactation.days {
      day.milk is none or finding.outcomes.any(outcome => outcome.date == day.date)
    }
}

pub spec fn Analysis.is_of(self, herd: [Lactation]) -> Bool {
  @findings.size == herd.size
    and @fit.curves.size >= herd.size
    and every at, lactation in herd { is_compared(@findings[at], lactation, @fit.curves[at]) }
}

// Whether every loss on a day in a named hospital is her own.
pub spec fn Analysis.excuses_nobody_in(self, hospitals: Hospitals, herd: [Lactation]) -> Bool {
  @findings.size == herd.size
    and every at, lactation in herd { is_unexcused(@findings[at], lactation, hospitals) }
}

spec fn is_unexcused(finding: Finding, lactation: Lactation, hospitals: Hospitals) -> Bool {
  every outcome in finding.outcomes {
    every day in lactation.days {
      if day.date == outcome.date and hospitals.names(day.pen) {
        outcome.own_loss() == max(outcome.expected - outcome.milk, 0) and outcome.pen_loss() == 0
      }
    }
  }
}

// Sets each of her complete days beside her curve, and beside what she's allowed for her pen.
pub fn compare(
  lactation: Lactation,
  fitted: Curve?,
  levels: Levels,
  fall: Fall?,
  slid: Slid,
) -> Finding {
  proved require is_by_date(lactation.days)

  // Only a day that was read in full can show a loss, and it's judged by the milk that was read.
  claim is_compared(result, lactation, fitted)

  // Nothing is allowed for her pen on a day that it has no level.
  claim every outcome in result.outcomes {
    every day in lactation.days {
      if day.date == outcome.date and levels.share(day.pen, day.date) is none {
        outcome.pen_level == full_level
      }
    }
  }

  curve = fitted else return Finding {}
  sunken = fall?.sunken_pens(lactation, curve, levels) else Map()
  var outcomes = List<Outcome>()
  for at, day in lactation.days {
    invariant every outcome in outcomes {
      lactation.days[..at].any(each => each.date == outcome.date and each.milk == outcome.milk)
        and outcome.date >= lactation.calving.date
        and outcome.expected == curve.milk(outcome.date - lactation.calving.date)
    }

    milk = day.milk else continue
    expected = curve.milk(lactation.days_in_milk(day.date))
    shown = levels.get(day.pen, day.date, sunken.get(day.pen) else 1.0) else full_level
    pen_level = min(shown, slid.on(day, levels)?.level(levels) else full_level)
    outcomes.push(Outcome { date: day.date, milk, expected, pen_level })
  }

  Finding.of(outcomes)
}
