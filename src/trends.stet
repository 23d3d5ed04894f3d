// Follows each pen's milk through the records, by comparing each cow with her own earlier days in
// it. A slow slide bends the shapes, so those are first mended by comparing pen mates.
import time { DayNumber }
import ./curves { Shape }
import ./days { DayMilk, PenId }
import ./lactations { Lactation }
import ./stats { percentile_of }

// A shape is least sure in her first days, so those are left out.
const first_day = 5

// A cow who is this far from her pen mates on a day is ill, or was before.
const stray = 0.15

// A shape's rise may be about this far out, and so may its decline over `decline_days`.
const likely_bend = 0.1
const decline_days = 50.0

// A cow's days go up and down together, so it takes this many to count as one.
const days_alike = 5.0

// Fewer days in a pen don't show how she drifts from her pen mates.
const min_drift_days = 14

const solving_rounds = 1000

// What the rise and the decline of each age group's shape are multiplied by on a cow's day, and
// last the logarithm of her milk over that shape.
type Terms = [F64; 7]
const last = 6

const no_terms: Terms = [0.0; 7]

fn plus(take terms: Terms, other: Terms, times: F64 = 1.0) -> Terms {
  for at, edit term in terms { term += times * other[at] }
  terms
}

// Returns what's left of the last term, once the shapes have been bent back.
fn unbent(terms: Terms, bend: Terms) -> F64 {
  var offset = terms[last]
  for at in 0..last { offset -= bend[at] * terms[at] }
  offset
}

// A complete day. `offset` is the logarithm of her milk over her group's shape.
data CowOffset { lactation: Size, group: Size, days_in_milk: Size, offset: F64 }

fn CowOffset.terms(self) -> Terms {
  var terms = no_terms
  (log_time, time) = curves.wood_terms(@days_in_milk)
  (terms[2 * @group], terms[2 * @group + 1]) = (log_time, -time / decline_days)
  terms[last] = @offset
  terms
}

// A pen's `height` is a logarithm. Only its changes mean anything, and only beside another pen's,
// since a trend in all of them could be the shapes'. Its cows' own drifts give it this `variance`.
// `turnover` is how many times over its cows have been replaced so far.
pub data Height { date: DayNumber, height: F64, variance: F64, turnover: F64 }

// How far a cow has been from her pen since she came to it, in all, and how far she had drifted
// from that on her last day.
data Residence { pen: PenId, total: Terms = no_terms, days: Int = 0, drift: F64 = 0.0 }

data PenTrend {
  standing: Terms = no_terms,
  variance: F64 = 0.0,
  turnover: F64 = 0.0,
  days: List<Height> = [],
}

// `products` has the sums of the products of the terms, less the cows' and the pens' parts.
type Chain {
  residences: List<Residence>,
  pens: Map<PenId, PenTrend> = Map(),
  products: [Terms; 7] = [no_terms; 7],
  count: Int = 0,
}

// A pen stands where the cows who have been in it before put it. The days have to come in order.
fn Chain.add(edit self, pen: PenId, date: DayNumber, cows: [CowOffset]) {
  var known = List<(CowOffset, Terms)>(), counted = List<CowOffset>()
  for cow in cows {
    edit residence = @residences[cow.lactation]
    if residence.pen != pen { residence = Residence { pen } }
    if residence.days == 0 {
      counted.push(cow)
    } else {
      known.push((cow, plus(cow.terms(), residence.total, -1.0 / F64(residence.days))))
    }
  }

  edit trend = @pens.get_or_insert(pen, PenTrend {})
  if not trend.days.is_empty() { trend.turnover += F64(counted.size) / F64(cows.size) }
  if percentile_of(known.map(each => each.1[last]), 50) is some(middle) {
    known.retain(each => (each.1[last] - middle).abs() <= stray)
    trend.standing = no_terms
    for (_, terms) in known {
      trend.standing = plus(trend.standing, terms, 1.0 / F64(known.size))
    }
  }

  for (cow, terms) in known {
    left = plus(terms, trend.standing, -1.0)
    for at, edit row in @products { row = plus(row, left, left[at]) }
    @count += 1
    counted.push(cow)

    // A steady drift is twice what her mean day shows of it, and its square grows by two parts in
    // `days`. One day's drift is multiplied by the last, so that her days' noise cancels out.
    edit residence = @residences[cow.lactation]
    growth = 8.0 * left[last] * residence.drift / F64(max(residence.days, min_drift_days))
    trend.variance += growth / F64(known.size).powi(2)
    residence.drift = left[last]
  }

  trend.days.push(Height {
    date,
    height: trend.standing[last],
    variance: max(trend.variance, 0.0),
    turnover: trend.turnover,
  })

  for cow in counted {
    edit residence = @residences[cow.lactation]
    residence.total = plus(plus(residence.total, cow.terms()), trend.standing, -1.0)
    residence.days += 1
  }
}

// Returns how far the shapes are out, by least squares. What pen mates can't show is left as it is.
fn Chain.bend(self) -> Terms {
  variance = @products[last][last] / F64(@count + 1)
  doubt = max(variance, 1e-6) * days_alike / likely_bend.powi(2)
  var bend = no_terms
  for _ in 0..solving_rounds {
    for at in 0..last {
      bend[at] += (unbent(@products[at], bend) - doubt * bend[at]) / (@products[at][at] + doubt)
    }
  }

  bend
}

// `shapes` has each age group's, as it was fitted.
pub type Trends { shapes: List<Shape>, bend: Terms = no_terms, pens: Map<PenId, PenTrend> = Map() }

// Returns the logarithm of her milk on a day, over her group's mended shape.
pub fn Trends.offset(self, lactation: Lactation, date: DayNumber, milk: DayMilk) -> F64 {
  (group, days_in_milk) = (Int(lactation.age_group()), lactation.days_in_milk(date))
  offset = F64(milk).ln() - @shapes[group].log_height(days_in_milk)
  unbent(CowOffset { lactation: 0, group, days_in_milk, offset }.terms(), @bend)
}

// Returns a pen's heights in order of date. A hospital has none.
pub fn Trends.of(self, pen: PenId) -> [Height] { @pens.get(pen)?.days else [] }

pub fn Trends.find(herd: [Lactation], take shapes: List<Shape>, hospitals: Set<PenId>) -> Trends {
  var trends = Trends { shapes }, all = Map<(DayNumber, PenId), List<CowOffset>>()
  for at, lactation in herd {
    group = Int(lactation.age_group())
    for day in lactation.days {
      days_in_milk = lactation.days_in_milk(day.date)
      if hospitals.has(day.pen) or days_in_milk < first_day { continue }
      offset = trends.offset(lactation, day.date, day.milk else continue)
      all.get_or_insert((day.date, day.pen), [])
        .push(CowOffset { lactation: at, group, days_in_milk, offset })
    }
  }

  trends.bend = follow(all, herd.size).bend()
  for _, edit cows in all {
    for edit cow in cows { cow.offset = unbent(cow.terms(), trends.bend) }
  }

  trends.pens = follow(all, herd.size).pens
  trends
}

fn follow(all: Map<(DayNumber, PenId), List<CowOffset>>, lactations: Size) -> Chain {
  var chain = Chain { residences: List.filled(lactations, Residence { pen: 0 }) }
  for (date, pen) in all.keys().sorted() { chain.add(pen, date, all[(date, pen)]) }
  chain
}
