// Draws the two panels above the cards: the age groups' curves, and the pens' recent drops.
import markup
import time
import ./card
import ./curves { Source }
import ./days { PenId }
import ./lactations { AgeGroup }
import ./losses { Level, full_level, is_drop }
import ./plot { Frame }
import ./report { Report }
import ./svg

pub const height = 168.0

const standard_lactation_days = 305
const pen_days = 28
const pen_rows = 7

table source_text(source: Source) -> Str {
  :group    => "its own shape"
  :herd     => "the herd's shape"
  :textbook => "textbook shape"
}

pub fn age_groups(report: Report, top_milk: Int) -> List<Html> {
  frame = Frame {
    left: 32.0,
    top: 36.0,
    width: 186.0,
    height: 108.0,
    first_day: 0,
    last_day: standard_lactation_days,
    top_milk,
  }

  var parts: List<Html> = [
    svg.box("panel", 0.0, 0.0, card.width, height),
    svg.label("name", 12.0, 21.0, "Age groups"),
    frame.grid(true),
    frame.day_labels(),
  ]

  for group in AgeGroup.all {
    fit = report.analysis.fit.groups[Int(group)]
    y = 44.0 + 43.0 * F64(Int(group))
    parts.push(svg.label("strong {group.name}", 234.0, y, group.title))
    typical = fit.typical else {
      parts.push(svg.label("tick", 234.0, y + 13.0, "no cow has a curve"))
      continue
    }

    peak = report.amount(card.peak(typical, standard_lactation_days))
    parts.push(frame.curve("curve {group.name}", typical))
    parts.push(
      svg.label("tick", 234.0, y + 13.0, "peak {peak}, median of {fit.lactations.with_commas()}")
    )
    parts.push(svg.label("tick", 234.0, y + 25.0, source_text(fit.source)))
  }

  parts
}

// A pen's level on each of the last days, oldest first.
data PenRow { pen: PenId, levels: List<Level?> }

fn PenRow.last_drop(self) -> Int? {
  @levels.find_last_where(day => day is some(level) and is_drop(level))
}

// Returns the pens that dropped in the last days, the latest and then the deepest first.
fn dropped_pens(report: Report) -> List<PenRow> {
  var rows = List<PenRow>()
  for pen in 0..report.herd.pens.size {
    levels = List.filled_by(pen_days, at => {
      date = try time.DayNumber.of(report.herd.today + 1 - pen_days + at)
      report.analysis.levels.get(pen, date)
    })

    row = PenRow { pen, levels }
    if row.last_drop() is not none { rows.push(row) }
  }

  rows.sort_by(row => {
    last = row.last_drop() else panic("only pens that dropped are kept")
    (-last, row.levels[last] else panic("a drop has a level"))
  })

  rows
}

fn pen_cell(day: Level?, x: F64, y: F64, width: F64) -> Html {
  level = day else return svg.box("panel", x + 0.5, y + 0.5, width - 1.0, 13.0)
  if not is_drop(level) { return svg.box("window", x, y, width, 14.0) }
  percent = ((full_level - level) * 100 + full_level / 2) / full_level
  Html.join([
    svg.box(if percent >= 10 { "pen-loss" } else { "pen-loss faint" }, x, y, width, 14.0),
    svg.label("cell middle", x + width / 2.0, y + 10.5, "{percent}"),
  ])
}

pub fn pens(report: Report, width: F64) -> List<Html> {
  rows = dropped_pens(report)
  more: Text = if rows.size > pen_rows {
    ", in the latest {pen_rows} of {rows.size} pens"
  } else {
    ""
  }

  var parts: List<Html> = [
    svg.box("panel", 0.0, 0.0, width, height),
    svg.label("name", 12.0, 21.0, "Pen drops"),
    svg.label(
      "quiet",
      100.0,
      21.0,
      "percent under the pen's curves in the last {pen_days} days{more}",
    ),
  ]

  if rows.is_empty() {
    parts.push(
      svg.label("quiet middle", width / 2.0, height / 2.0 + 10.0, "No pen drop was found.")
    )
    return parts
  }

  left = 100.0
  step = (width - 16.0 - left) / F64(pen_days)
  shown = rows.first_items(pen_rows)
  for number, row in shown {
    y = 34.0 + 16.0 * F64(number)
    parts.push(svg.label("end", left - 8.0, y + 11.0, svg.shorten(report.herd.pens[row.pen], 11)))
    for at, day in row.levels {
      parts.push(pen_cell(day, left + step * F64(at), y, step - 2.0))
    }
  }

  for at in 6..pen_days by 7 {
    date = time.Date.from_day_number(report.herd.today).plus_days(at + 1 - pen_days) else continue
    x = left + step * (F64(at) + 0.5) - 1.0
    parts.push(
      svg.label(
        "tick middle",
        x,
        46.0 + 16.0 * F64(shown.size),
        "{date.month.zero_pad(2)}-{date.day.zero_pad(2)}",
      )
    )
  }

  parts
}
