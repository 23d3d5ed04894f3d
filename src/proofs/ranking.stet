// Why the totals are fair, and why a shared drop adds to none of her figures.
part of ranking

proof fn totals_are_fair(entry: Entry, finding: Finding, today: Int, alert: Alert?) {
  claim if entry.adds_up(finding, today, alert) { entry.is_fair(finding, today) }

  prove every day in finding.outcomes {
    if finding.is_in_dip(day.date) { day.own_loss() > 0 }
  }

  prove every day in finding.outcomes {
    counted_loss(finding, day) >= 0
      and day.pen_loss() >= 0
      and counted_loss(finding, day) + day.pen_loss() <= max(day.expected - day.milk, 0)
  }

  prove if finding.dips.size > 0 {
    counted_loss(finding, finding.outcomes[finding.dips[0].from]) > 0
  }
}

proof fn no_figure_grows(
  was: Entry,
  before: Finding,
  now: Entry,
  after: Finding,
  today: Int,
  alert: Alert?,
) {
  require was.adds_up(before, today, alert) and now.adds_up(after, today, alert)
  require are_shared_drops(before.outcomes, after.outcomes)
  claim is_no_worse(now, was)

  a_shared_drop_makes_no_dip(before.outcomes, after.outcomes)
  prove every at, day in before.outcomes {
    counted_loss(after, after.outcomes[at]) <= counted_loss(before, day)
  } by {
    a_shared_drop_is_not_hers(day, after.outcomes[at])
  }

  // If she's down today after the drop, she was at least as short before it.
  if before.outcomes.size > 0 {
    last = before.outcomes.size - 1
    a_shared_drop_is_not_hers(before.outcomes[last], after.outcomes[last])
    prove if now.is_down_today { was.latest_loss == before.outcomes[last].own_loss() }
  }
}
