// Everything that the sheet and the list show, and the list itself.
import csv
import ./analysis { Analysis }
import ./days { PenId, milk_per_unit }
import ./herd { Herd }
import ./lactations { are_by_date }
import ./ranking { Entry }
import ./warnings

// The unit of the records. It's only a label, and nothing is converted.
pub type Unit = kg | lb

// `entries` has every cow in milk, the most in need first.
pub data Report {
  herd: Herd,
  analysis: Analysis,
  entries: List<Entry>,
  warnings: List<Text>,
  unit: Unit,
}

// `hospitals` is none if they're to be guessed.
pub fn Report.new(take herd: Herd, unit: Unit, hospitals: Set<PenId>? = none) -> Report {
  proved require are_by_date(herd.lactations)
  claim identical(result.herd, old herd) and result.analysis.is_of(result.herd.lactations)
  claim if hospitals is some(pens) {
    result.analysis.excuses_nobody_in(:named(pens), result.herd.lactations)
  }

  claim result.entries == ranking.rank(result.herd, result.analysis)

  found = analysis.analyze(herd.lactations, hospitals)
  entries = ranking.rank(herd, found)
  Report { warnings: warnings.find(herd), herd, analysis: found, entries, unit }
}

// Returns the positions in `entries` of the cows to show. A cow keeps her place in the whole herd.
pub fn Report.select(self, pen: Text?, top: Int?) -> List<Size> {
  var places = List<Size>()
  for place, entry in @entries {
    if pen is none or pen == @herd.pens[entry.pen] { places.push(place) }
  }

  if top is some(count) and count < places.size { places.truncate(count) }
  places
}

fn units(milk: Int) -> F64 { F64(milk) / F64(milk_per_unit) }

// Whole units are as fine as a fitted curve can tell.
pub fn Report.amount(self, milk: Int) -> Text {
  "{((milk + milk_per_unit / 2) / milk_per_unit).with_commas()} {@unit}"
}

pub fn Report.list(self, places: [Size]) -> Text {
  var out = csv.Writer.for_people(',', line_ending: :lf)
  out.write_row([
    "rank",
    "cow",
    "pen",
    "lactation",
    "days_in_milk",
    "status",
    "dips",
    "own_latest_{@unit}",
    "own_week_{@unit}",
    "own_total_{@unit}",
    "pen_week_{@unit}",
    "pen_total_{@unit}",
  ])

  for place in places {
    entry = @entries[place]
    lactation = @herd.lactations[entry.lactation]
    finding = @analysis.findings[entry.lactation]
    var row: List<Text> = [
      "{place + 1}",
      lactation.cow,
      @herd.pens[entry.pen],
      "{lactation.calving.number}",
      "{lactation.days_in_milk(@herd.today)}",
      entry.status(finding, @herd.today).label,
      "{finding.dips.size}",
    ]

    // With no curve, her losses are unknown and not zero.
    for loss in [
      entry.latest_loss,
      entry.recent.own,
      entry.total.own,
      entry.recent.pen,
      entry.total.pen,
    ] {
      row.push(if finding.outcomes.is_empty() { "" } else { units(loss).to_fixed(1) })
    }

    out.write_row(row)
  }

  out.take_text()
}
