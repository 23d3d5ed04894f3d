// Draws a lactation's milk, curve and losses over a range of days.
import markup
import ./curves { Curve }
import ./days { milk_per_unit }
import ./findings { Finding }
import ./lactations { Lactation }
import ./svg { Outline }

// Enough points for a smooth curve.
const curve_points = 48

// A plot's place on the page, and the days in milk and the milk that it spans. Each day has a slot
// of equal width.
pub data Frame {
  left: F64,
  top: F64,
  width: F64,
  height: F64,
  first_day: Size,
  last_day: Size,
  top_milk: Int,
}

pub fn Frame.right(self) -> F64 { @left + @width }
pub fn Frame.bottom(self) -> F64 { @top + @height }

fn Frame.has(self, day: Int) -> Bool { @first_day <= day <= @last_day }

pub fn Frame.edge(self, day: Int) -> F64 {
  @left + @width * F64(day - @first_day) / F64(@last_day - @first_day + 1)
}

pub fn Frame.x(self, day: Int) -> F64 { (@edge(day) + @edge(day + 1)) / 2.0 }
pub fn Frame.y(self, milk: Int) -> F64 { @bottom() - @height * F64(milk) / F64(@top_milk) }

pub fn Frame.grid(self, has_labels: Bool) -> Html {
  var parts = List<Html>()
  top_units = @top_milk / milk_per_unit
  for units in 0..=top_units by svg.round_step(top_units, 4) {
    y = @y(units * milk_per_unit)
    parts.push(svg.rule(if units == 0 { "axis" } else { "grid" }, @left, @right(), y))
    if has_labels {
      parts.push(svg.label("tick end", @left - 4.0, y + 3.0, "{units}"))
    }
  }

  Html.join(parts)
}

pub fn Frame.day_labels(self) -> Html {
  var parts = List<Html>()
  for day in 0..=@last_day by svg.round_step(@last_day, 6) {
    parts.push(svg.label("tick middle", @x(day), @bottom() + 16.0, "{day}"))
  }

  Html.join(parts)
}

pub fn Frame.curve(self, class: Str, curve: Curve) -> Html {
  var line = Outline.new()
  line.start_at(@x(@first_day), @y(curve.milk(@first_day)))

  // The steps start short, where the curve bends most.
  var day = @first_day
  while day < @last_day {
    day = min(day + 1 + min(day / 4, (@last_day - @first_day) / curve_points), @last_day)
    line.line_to(@x(day), @y(curve.milk(day)))
  }

  line.draw(class)
}

// The line breaks at each missed day, and a mark under the axis shows the gap.
pub fn Frame.milk(self, lactation: Lactation, has_dots: Bool) -> Html {
  var line = Outline.new(), dots = Outline.new(), gaps = Outline.new()
  first = lactation.days.first() else return ""
  var next_day = max(lactation.days_in_milk(first.date), @first_day), is_started = false
  for record in lactation.days {
    day = lactation.days_in_milk(record.date)
    milk = record.milk else continue
    if not @has(day) { continue }
    @mark_gap(edit gaps, next_day, day)
    if is_started and day == next_day {
      line.line_to(@x(day), @y(milk))
    } else {
      line.start_at(@x(day), @y(milk))
    }

    if has_dots { dots.start_at(@x(day), @y(milk)) }
    (next_day, is_started) = (day + 1, true)
  }

  @mark_gap(edit gaps, next_day, @last_day + 1)
  Html.join([gaps.draw("missed"), line.draw("milk"), dots.draw("dots")])
}

fn Frame.mark_gap(self, edit gaps: Outline, from: Int, to: Int) {
  if from < to {
    gaps.add_box(@edge(from), @bottom() + 2.0, @edge(to), @bottom() + 5.0)
  }
}

// Each day's shading is as tall as the loss that's totaled for it. The pen's hangs from her curve,
// and her own stands on her milk.
pub fn Frame.losses(self, lactation: Lactation, finding: Finding) -> Html {
  var own = Outline.new(), pen = Outline.new()
  for outcome in finding.outcomes {
    day = lactation.days_in_milk(outcome.date)
    if not @has(day) { continue }
    (left, right) = (@edge(day), @edge(day + 1))
    if outcome.pen_loss() > 0 {
      pen.add_box(left, @y(outcome.expected), right, @y(outcome.expected - outcome.pen_loss()))
    }

    if finding.is_in_dip(outcome.date) {
      own.add_box(left, @y(outcome.milk + outcome.own_loss()), right, @y(outcome.milk))
    }
  }

  Html.join([pen.draw("pen-loss"), own.draw("own-loss")])
}
