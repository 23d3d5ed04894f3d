// Everything that the sheet and the list show, and the list itself.
import csv
import ./analysis
import ./days { PenId, milk_per_unit }
import ./declines { Tenths }
import ./findings { Analysis }
import ./herd { Herd }
import ./lactations { are_by_date }
import ./ranking { Alert, Entry, Status, is_fading }
import ./warnings

// The unit of the records. It's only a label, and nothing is converted.
pub type Unit = kg | lb

// `entries` has every cow in milk, the most in need first.
pub data Report {
  herd: Herd,
  analysis: Analysis,
  entries: List<Entry>,
  warnings: List<Text>,
  unit: Unit,
  has_declines: Bool,
  alert: Alert?,
}

// `hospitals` is none if they're to be guessed.
pub fn Report.new(
  take herd: Herd,
  unit: Unit,
  hospitals: Set<PenId>? = none,
  has_declines: Bool = false,
  alert: Alert? = none,
) -> Report {
  proved require are_by_date(herd.lactations)
  claim identical(result.herd, old herd) and result.analysis.is_of(result.herd.lactations)
  claim if hospitals is some(pens) {
    result.analysis.excuses_nobody_in(:named(pens), result.herd.lactations)
  }

  claim result.entries == ranking.rank(result.herd, result.analysis, alert)

  // The alert has no part in finding the curves and the dips.
  claim last analysis.analyze(cows, named, with_declines) returned found
    and identical(found, result.analysis)
    and identical(cows, result.herd.lactations)
    and identical(named, hospitals)
    and with_declines == has_declines

  found = analysis.analyze(herd.lactations, hospitals, has_declines)
  entries = ranking.rank(herd, found, alert)
  Report {
    warnings: warnings.find(herd, has_alert: alert is not none),
    herd,
    analysis: found,
    entries,
    unit,
    has_declines,
    alert,
  }
}

pub fn Report.own_decline(self, entry: Entry) -> Tenths? {
  @analysis.fit.curves[entry.lactation]?.own_decline?.tenths()
}

pub fn Report.status(self, entry: Entry) -> Status {
  entry.status(@analysis.findings[entry.lactation], @herd.today, @own_decline(entry))
}

// Returns the positions in `entries` of the cows to show. A cow keeps her place in the whole herd.
pub fn Report.select(self, pen: Text?, top: Int?, only_fading: Bool = false) -> List<Size> {
  var places = List<Size>()
  for place, entry in @entries {
    if only_fading and not is_fading(@own_decline(entry)) { continue }
    if pen is none or pen == @herd.pens[entry.pen] { places.push(place) }
  }

  if top is some(count) and count < places.size { places.truncate(count) }
  places
}

fn units(milk: Int) -> F64 { F64(milk) / F64(milk_per_unit) }

// Whole units are as fine as a fitted curve can tell.
pub fn Report.amount(self, milk: Int) -> Text {
  "{((milk + milk_per_unit / 2) / milk_per_unit).with_commas()} {@unit}"
}

// It goes by whole tenths, so it's never -0.0.
pub fn percent(tenths: Int) -> Text { (F64(tenths) / 10.0).to_fixed(1) }

pub fn Report.list(self, places: [Size]) -> Text {
  var out = csv.Writer.for_people(',', line_ending: :lf)
  var header: List<Text> = [
    "rank",
    "cow",
    "pen",
    "lactation",
    "days_in_milk",
    "status",
    "dips",
    "own_latest_{@unit}",
    "own_week_{@unit}",
    "own_total_{@unit}",
    "pen_week_{@unit}",
    "pen_total_{@unit}",
  ]

  if @has_declines { header.push("own_decline_pct") }
  out.write_row(header)
  var text = out.take_text()
  for place in places {
    entry = @entries[place]
    lactation = @herd.lactations[entry.lactation]
    finding = @analysis.findings[entry.lactation]
    var row: List<Text> = [
      "{place + 1}",
      lactation.cow,
      @herd.pens[entry.pen],
      "{lactation.calving.number}",
      "{lactation.days_in_milk(@herd.today)}",
      @status(entry).label,
      "{finding.dips.size}",
    ]

    // With no curve, her losses are unknown and not zero.
    for loss in [
      entry.latest_loss,
      entry.recent.own,
      entry.total.own,
      entry.recent.pen,
      entry.total.pen,
    ] {
      row.push(if finding.outcomes.is_empty() { "" } else { units(loss).to_fixed(1) })
    }

    out.write_row(row)
    text.add(out.take_text().trim_suffix("\n"))

    // The writer would put a whole row in quotes for the sign of a negative decline.
    if @has_declines {
      text.add(",{@own_decline(entry).map(tenths => percent(tenths)) else ""}")
    }

    text.add("\n")
  }

  text
}
