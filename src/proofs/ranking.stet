// Why the totals are fair.
part of ranking

proof fn totals_are_fair(entry: Entry, finding: Finding, today: Int) {
  claim if entry.adds_up(finding, today) { entry.is_fair(finding, today) }

  prove every day in finding.outcomes {
    if finding.is_in_dip(day.date) { day.own_loss() > 0 }
  }

  prove every day in finding.outcomes {
    counted_loss(finding, day) >= 0
      and day.pen_loss() >= 0
      and counted_loss(finding, day) + day.pen_loss() <= max(day.expected - day.milk, 0)
  }

  prove if finding.dips.size > 0 {
    counted_loss(finding, finding.outcomes[finding.dips[0].from]) > 0
  }
}
