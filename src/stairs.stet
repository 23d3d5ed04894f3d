// Finds the stretches in which a cow's pen stood at another level. For her own decline, her days on
// each of those stairs are only compared with one another.
import time { DayNumber }
import ./days { PenId }
import ./declines { Point, Span }
import ./dips { max_days_apart }
import ./lactations { Lactation }
import ./pens { Levels }

// A smaller step in a pen's share may only be its cows coming and going.
const min_step = 0.025

// Returns the stretches that she spent in her pens' drops. A drop that's near the line comes and
// goes, so a short break doesn't end one.
pub fn pen_drops(lactation: Lactation, levels: Levels) -> List<Span> {
  var spans = List<Span>()
  for record in lactation.days {
    if not levels.is_down(record.pen, record.date) { continue }
    day = lactation.days_in_milk(record.date)
    if edit spans.last() is some(span) and day - span.last <= max_days_apart {
      span.last = day
    } else {
      spans.push(Span { first: day, last: day })
    }
  }

  spans
}

// A pen's share stepped up or down on this day, apart from its drops.
pub data PenStep { pen: PenId, date: DayNumber }

// A drop that's near the line may not be added back, and one cow's days are too uneven to show it
// as a step. A whole pen's aren't.
pub fn pen_steps(levels: Levels) -> List<PenStep> {
  var by_pen = Map<PenId, List<(DayNumber, F64)>>(), steps = List<PenStep>()
  for (pen, date), day in levels.by_day {
    if not levels.is_down(pen, date) { by_pen.get_or_insert(pen, []).push((date, day.share)) }
  }

  for pen, days in by_pen {
    first = days[0].0
    points = days.map(((date, share)) => Point { day: date - first, offset: share.ln() })
    for day in declines.steps(points, min_step) { steps.push(PenStep { pen, date: first + day }) }
  }

  steps.sorted_by(step => step.date)
}

// Returns her pens' drops, and then the stretch that leads up to each of their `steps`.
pub fn pen_stairs(lactation: Lactation, levels: Levels, steps: [PenStep]) -> List<Span> {
  var stairs = pen_drops(lactation, levels)
  for step in steps {
    at = lactation.days.partition_point(day => day.date < step.date)
    if at > 0 and lactation.days.get(at)?.pen == step.pen {
      stairs.push(Span { first: 0, last: lactation.days_in_milk(lactation.days[at - 1].date) })
    }
  }

  stairs
}
