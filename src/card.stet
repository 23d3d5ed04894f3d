// Draws one cow's card: her whole lactation, her last two weeks, and her losses.
import markup
import ./curves { Curve }
import ./days { milk_per_unit }
import ./declines { Tenths }
import ./findings { Finding }
import ./lactations { Lactation }
import ./plot { Frame }
import ./ranking { Status, is_fading, recent_days }
import ./report { Report, percent }
import ./svg

pub const width = 376.0

// With own declines, every card has one more line.
pub fn height(report: Report) -> F64 {
  if report.has_declines { 214.0 } else { 196.0 }
}

const close_up_days = 14

table status_class(status: Status) -> Str {
  :in_dip or :down_today            => "end strong own"
  :recovering                       => "end own"
  :pen_drop                         => "end strong pen"
  :fading                           => "end strong"
  :unread or :on_curve or :no_curve => "end quiet"
}

pub fn peak(curve: Curve, last_day: Size) -> Int {
  var highest: Int = curve.milk(curve.shape.peak_day().to_int_clamped(0, last_day))

  // Her own decline can move her peak to any day that it applies to.
  if curve.own_decline?.span is some(span) {
    for day in span.first..=min(span.last, last_day) { highest = max(highest, curve.milk(day)) }
  }

  highest
}

// Returns a height for a milk axis that has room for `milk`.
pub fn axis_top(milk: Int) -> Int { milk.round_up(10 * milk_per_unit) }

fn status_text(status: Status, finding: Finding, today: Int) -> Text {
  last = finding.outcomes.last() else return status.label
  unread = "{(today - last.date).with_noun("day", "days")} unread"
  if status is :unread { return unread }
  if status is not :in_dip { return status.label }
  if last.date < today - 1 { return "in a dip, {unread}" }
  first = finding.outcomes[finding.dips[finding.dips.size - 1].from]
  "in a dip for {(last.date - first.date + 1).with_noun("day", "days")}"
}

fn decline_line(tenths: Tenths) -> Html {
  pace = match tenths.sign() {
    1 => " faster than"
    0 => ", the same as"
    else => " slower than"
  }

  text = "Own decline: {percent(tenths.abs())}% a month{pace} her group"
  if is_fading(tenths) {
    svg.label("strong", 12.0, 205.0, "{text} (fading)")
  } else {
    svg.label("quiet", 12.0, 205.0, text)
  }
}

fn chart(
  frame: Frame,
  lactation: Lactation,
  finding: Finding,
  curve: Curve?,
  is_close_up: Bool,
) -> Html {
  var parts: List<Html> = [frame.grid(not is_close_up), frame.losses(lactation, finding)]
  if curve is some(own) { parts.push(frame.curve("curve", own)) }
  parts.push(frame.milk(lactation, is_close_up))
  Html.join(parts)
}

fn loss_line(report: Report, class: Str, x: F64, title: Str, recent: Int, total: Int) -> Html {
  Html.join([
    svg.label("tick", x, 172.0, title),
    svg.label(
      if total > 0 { class } else { "quiet" },
      x,
      187.0,
      "{report.amount(recent)} in {recent_days} days, {report.amount(total)} in all",
    ),
  ])
}

// Cards share `shared_top` as the height of their milk axis, unless her milk needs more.
pub fn draw(report: Report, place: Size, shared_top: Int) -> List<Html> {
  entry = report.entries[place]
  lactation = report.herd.lactations[entry.lactation]
  finding = report.analysis.findings[entry.lactation]
  curve = report.analysis.fit.curves[entry.lactation]
  peers = report.analysis.fit.groups[Int(lactation.age_group())].typical
  today = lactation.days_in_milk(report.herd.today)
  status = report.status(entry)

  var highest = shared_top
  for day in lactation.days {
    if day.milk is some(milk) { highest = max(highest, milk) }
  }

  if curve is some(own) { highest = max(highest, peak(own, today)) }
  whole = Frame {
    left: 32.0,
    top: 48.0,
    width: 236.0,
    height: 92.0,
    first_day: 0,
    last_day: today,
    top_milk: axis_top(highest),
  }

  close_up = Frame {
    ..whole,
    left: 280.0,
    width: 84.0,
    first_day: max(today + 1 - close_up_days, 0),
  }

  pen = svg.shorten(report.herd.pens[entry.pen], 12)
  var parts: List<Html> = [
    svg.box("panel", 0.0, 0.0, width, height(report)),
    svg.label("name", 12.0, 21.0, "{place + 1}. Cow {svg.shorten(lactation.cow, 15)}"),
    svg.label(
      status_class(status),
      width - 12.0,
      21.0,
      status_text(status, finding, report.herd.today),
    ),
    svg.label(
      "quiet",
      12.0,
      37.0,
      "Pen {pen} · lactation {lactation.calving.number} · day {today}",
    ),
    svg.box("window", close_up.left, close_up.top, close_up.width, close_up.height),
    svg.label(
      "tick middle",
      close_up.left + close_up.width / 2.0,
      close_up.bottom() + 16.0,
      "last {(today + 1 - close_up.first_day).with_noun("day", "days")}",
    ),
    whole.day_labels(),
  ]

  if entry.latest_loss > 0 {
    words = if entry.is_down_today { "short" } else { "a day down" }
    parts.push(
      svg.label("end own", width - 12.0, 37.0, "{report.amount(entry.latest_loss)} {words}")
    )
  }

  if peers is some(typical) { parts.push(whole.curve("peers", typical)) }
  parts.push(chart(whole, lactation, finding, curve, false))
  parts.push(chart(close_up, lactation, finding, curve, true))

  if curve is none {
    parts.push(svg.label("quiet", 12.0, 183.0, "Her losses are unknown until she has a curve."))
  } else {
    dips = "Lost in her own dips ({finding.dips.size})"
    parts.push(loss_line(report, "own", 12.0, dips, entry.recent.own, entry.total.own))
    parts.push(
      loss_line(report, "pen", 198.0, "Lost with her pen", entry.recent.pen, entry.total.pen)
    )
  }

  if report.own_decline(entry) is some(tenths) { parts.push(decline_line(tenths)) }
  parts
}
