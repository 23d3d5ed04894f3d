// Lays out the sheet: a heading, an overview, a key and a card for each cow.
import markup
import time
import unicode
import ./card
import ./overview
import ./ranking { is_fading, recent_days }
import ./report { Report }
import ./svg

const style: Html = embed "style.html"

const columns = 3
const margin = 24.0
const gutter = 12.0
const page_width = 2.0 * margin + F64(columns) * (card.width + gutter) - gutter

// About as many letters as fit across the page.
const notice_letters = 160

// A band of the page. Its parts are placed from its own top left corner.
data Section { class: Str, height: F64, parts: List<Html> }

fn figure(x: F64, class: Str, value: Str, caption: Str) -> Html {
  Html.join([
    svg.label("figure end {class}", x, 24.0, value),
    svg.label("quiet end", x, 44.0, caption),
  ])
}

fn heading(report: Report) -> Section {
  entries = report.entries
  date = time.Date.from_day_number(report.herd.today)
  right = page_width - 2.0 * margin
  own = report.amount(entries.sum(entry => entry.recent.own))
  pen = report.amount(entries.sum(entry => entry.recent.pen))
  var parts: List<Html> = [
    svg.label("title", 0.0, 24.0, "Milk yield curves"),
    svg.label(
      "quiet",
      0.0,
      44.0,
      "{date} · {entries.size.with_noun("cow", "cows")} in milk · {report.unit} a day, by days since calving",
    ),
    figure(
      right - 440.0,
      "own",
      entries.count(entry => entry.is_in_dip()).with_commas(),
      "in a dip now",
    ),
    figure(right - 230.0, "own", own, "lost in dips, last {recent_days} days"),
    figure(right, "pen", pen, "lost in pen drops, last {recent_days} days"),
  ]

  if report.alert is some(percent) {
    down = entries.count(entry => entry.is_down_today).with_commas()
    parts.push(figure(right - 560.0, "own", down, "down today by {percent}% or more"))
  }

  Section { class: "heading", height: 52.0, parts }
}

// Breaks a long warning at its commas, so that each pen that it names stays with its figure.
fn notice_lines(warning: Str) -> List<Text> {
  var lines = List<Text>()
  for phrase in warning.split_text(", ") {
    if edit lines.last() is some(line) {
      line.add(",")
      if unicode.display_width("{line} {phrase}") <= notice_letters {
        line.add(" {phrase}")
        continue
      }
    }

    lines.push(phrase)
  }

  lines
}

fn notice(warning: Str) -> Section {
  lines = notice_lines(warning)
  height = 10.0 + 16.0 * F64(lines.size)
  var parts: List<Html> = [svg.box("notice", 0.0, 0.0, page_width - 2.0 * margin, height)]
  for at, line in lines {
    parts.push(svg.label("strong", 12.0, 17.0 + 16.0 * F64(at), line))
  }

  Section { class: "warning", height, parts }
}

fn fading_title(report: Report, shown: Size) -> Text {
  all = report.entries.count(entry => is_fading(report.own_decline(entry)))
  if all == 0 { return "No cow is fading" }
  if shown == 0 { return "No cow in this pen is fading" }
  "{shown.with_commas()} of {all.with_noun("fading cow", "fading cows")}, most in need first"
}

const decline_key = "Own decline is how much faster or slower her milk falls off than her age "
  + "group's. At 5.0% faster, every 30 days leave her 95% of what their shape would. "
  + "From 6.0% faster, she's fading."

fn key(report: Report, shown: Size, only_fading: Bool) -> Section {
  title: Text = if only_fading {
    fading_title(report, shown)
  } else if report.entries.is_empty() {
    "No cow is in milk"
  } else if shown == report.entries.size {
    "Most in need first"
  } else {
    "{shown.with_commas()} of {report.entries.size.with_commas()} cows, most in need first"
  }

  var parts: List<Html> = [svg.label("name", 0.0, 18.0, title)], x = 420.0
  for (class, text) in [("milk", "her milk"), ("curve", "her curve"), ("peers", "her age group")] {
    parts.push(svg.rule(class, x, x + 20.0, 14.0))
    parts.push(svg.label("quiet", x + 26.0, 18.0, text))
    x += 52.0 + 6.0 * F64(text.size)
  }

  for (class, text, height) in [
    ("own-loss", "her own dip", 12.0),
    ("pen-loss", "her pen's drop", 12.0),
    ("missed", "missed reading", 3.0),
  ] {
    parts.push(svg.box(class, x, 14.0 - height / 2.0, 20.0, height))
    parts.push(svg.label("quiet", x + 26.0, 18.0, text))
    x += 52.0 + 6.0 * F64(text.size)
  }

  if report.has_declines { parts.push(svg.label("quiet", 0.0, 38.0, decline_key)) }
  Section { class: "key", height: if report.has_declines { 40.0 } else { 18.0 }, parts }
}

// A milk axis with room for most cows, so that their cards can be compared.
fn shared_top(report: Report) -> Int {
  peaks = report.analysis.fit.groups.filter_map(group => card.peak(try group.typical, 365))
  card.axis_top((peaks.max() else 1) * 5 / 4)
}

fn panels(report: Report) -> Section {
  left = card.width + gutter
  parts: List<Html> = [
    svg.group("groups", 0.0, 0.0, overview.age_groups(report, shared_top(report))),
    svg.group("pens", left, 0.0, overview.pens(report, page_width - 2.0 * margin - left)),
  ]
  Section { class: "overview", height: overview.height, parts }
}

fn card_row(report: Report, places: [Size]) -> Section {
  top = shared_top(report)
  parts = List.filled_by(places.size, column => {
    svg.group(
      "card",
      F64(column) * (card.width + gutter),
      0.0,
      card.draw(report, places[column], top),
    )
  })

  Section { class: "row", height: card.height(report), parts }
}

// `places` are the positions in the report's entries of the cows to show.
pub fn draw(report: Report, places: [Size], only_fading: Bool = false) -> Text {
  var sections: List<Section> = [heading(report)]
  sections.append(report.warnings.map(warning => notice(warning)))
  sections.append([panels(report), key(report, places.size, only_fading)])
  for row in places.chunks(columns) { sections.push(card_row(report, row)) }

  var body = List<Html>(), y = margin
  for section in sections {
    body.push(svg.group(section.class, margin, y, section.parts))
    y += section.height + gutter
  }

  page_height = y - gutter + margin
  (width, height) = (svg.number(page_width), svg.number(page_height))
  page: Html = """
    <svg xmlns="http://www.w3.org/2000/svg" width="{width}" height="{height}" viewBox="0 0 {width} {height}">
    <title>Milk yield curves</title>
    {style}{svg.box("page", 0.0, 0.0, page_width, page_height)}
    {body}</svg>

    """
  page.xml()
}
