import time { DayNumber }
import ./days { PenId, Reading }
import ./herd { Builder, Schedule }
import ./lactations { Calving }
import ./ranking { Alert }
import ./rows { CalvingRow, MilkingRow }

type Small = Int where 0 <= it <= 11

table Start | date: DayNumber {
  year_zero | -719_528
  long_ago  | -700
  lately    | -3
  same_day  | 0
}

table End   | date: DayNumber {
  soon      | 40
  year_9999 | 2_932_896
}

// Some days in a row on which a group of cows all gave the same milk.
data Run { first_cow: Small, cows: Small, start: Small, days: Small, pen: Bool, milk: Reading? }

test "any odd herd gets a well-formed sheet" (runs: List<Run>, start: Start, as_of: End?) {
  set_time_limit(120s)
  var builder = Builder.new(as_of?.date), seen = Set<(Int, Int)>()
  for cow in 0..=22 {
    calving = Calving {
      date: if cow % 2 == 0 { start.date } else { -8 * cow },
      number: 1 + cow / 8,
    }

    builder.add_calving(CalvingRow { cow: "{cow}", calving, line: 2 })
  }

  for run in runs + [Run { first_cow: 0, cows: 0, start: 0, days: 0, pen: false, milk: 1 }] {
    for cow in run.first_cow..=run.first_cow + run.cows {
      for date in 2 * run.start..=2 * run.start + run.days {
        if seen.has((cow, date)) { continue }
        seen.add((cow, date))
        builder.add_milking(MilkingRow {
          cow: "{cow}",
          date,
          milking: 1,
          pen: "{run.pen}",
          milk: run.milk,
          line: 2,
        })
      }
    }
  }

  (has_declines, alert) = each<(Bool, Alert?)>((false, none), (true, none), (true, 10))
  hospitals = each<Set<PenId>?>(none, Set())
  report = Report.new(builder.finish(Schedule {}), :kg, hospitals, has_declines, alert)
  picture = draw(report, report.select(none, none))
  expect picture.count(`class="card"`) == report.entries.size
  expect not picture.contains("NaN") and not picture.contains("Infinity")
}
