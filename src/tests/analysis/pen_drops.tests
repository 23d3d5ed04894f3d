// A drop that she shares with her pen is never her own.
import random
import /src/analysis { analyze }
import /src/curves { Fit }
import /src/herd { Herd }
import /src/herds {
  large_herd, move_cow, read_dairy, recorded_from, scale_milk, scale_pen, steady_herd, today,
  uneven_herd,
}
import /src/ranking { Entry, rank }
import /src/sample { Dairy }
import /src/shares { full_share }
import /src/study { Study }
import ./helpers { Change, all_dips, calve_on, dips_in, expect_same_curves, some_drop, with_change }

test "a pen's drop is nobody's dip, and moves no curve" {
  var herd = steady_herd()
  scale_pen(edit herd, 1, today - each(0, 5, 25), today, each(90, 75, 40))
  expect all_dips(herd).is_empty()
  expect_same_curves(herd)
}

test "a cow who falls further than her pen has a dip" {
  var herd = steady_herd()
  scale_pen(edit herd, 1, 990, 998, 80)
  scale_milk(edit herd, 4, 993, 995, 60)
  expect all_dips(herd) == [(4, 993, 995)]
}

fn figures(entry: Entry) -> (Int, Int, Int) {
  (entry.latest_loss, entry.recent.own, entry.total.own)
}

fn rank_under(fit: Fit, herd: Herd) -> List<Entry> {
  study = Study.new(herd.lactations)
  rank(herd, study.compare(fit, study.no_falls()))
}

// Unlike the proof of this rule, it works out the pen's level from the cows' milk.
test "under the same curves, a pen's drop only takes her past a pen mate whose loss shrank" (
  seed: u8,
) {
  set_time_limit(120s)
  herd = uneven_herd(spread: 0.001, noise: each(0.0, 0.03), seed: seed)
  drop = some_drop(herd, "B", seed)

  // The pen is first taken down to its curves, since a drop is only measured from there.
  shallow = with_change(herd, Change { ..drop, percent: 80 })
  deep = with_change(shallow, drop)
  fit = analyze(each(herd, deep).lactations).fit
  (before, after) = (rank_under(fit, shallow), rank_under(fit, deep))
  places = before.map(
    was => after.find_where(now => now.lactation == was.lactation) else panic("she's listed")
  )
  for place, was in before {
    now = after[places[place]]
    if was.pen != drop.pen {
      expect now == was
      continue
    }

    expect now.latest_loss <= was.latest_loss
      and now.recent.own <= was.recent.own
      and now.total.own <= was.total.own
    for above, other in before[..place] {
      if places[above] > places[place] {
        expect other.pen == drop.pen and figures(after[places[above]]) < figures(other)
      }
    }
  }
}

// Expects the drop to move no curve by more than `limit`, as a part of itself. A day's own loss may
// grow by twice that, for her curve and her pen's, and by as much as her pen stood above its
// curves.
fn expect_little_blame(herd: Herd, drop: Change, limit: F64) {
  before = analyze(herd.lactations)
  after = analyze(with_change(herd, drop).lactations)
  for cow, finding in before.findings {
    days = herd.lactations[cow].days.filter(day => day.milk is not none)
    for at, was in finding.outcomes {
      now = after.findings[cow].outcomes[at]
      expect (F64(now.expected) / F64(was.expected) - 1.0).abs() <= limit

      is_dropped = days[at].pen == drop.pen and drop.from <= was.date <= drop.to
      share = before.levels.share(days[at].pen, was.date) else full_share
      headroom = if is_dropped { max(share / full_share - 1.0, 0.0) } else { 0.0 }
      expect F64(now.own_loss() - was.own_loss()) / F64(was.expected) <= 2.0 * limit + headroom
    }
  }
}

test "a pen's drop barely moves the curves of cows who decline at different rates" (seed: u8) {
  set_time_limit(120s)
  herd = uneven_herd(spread: 0.0003, noise: 0.02, seed: seed)
  expect_little_blame(herd, some_drop(herd, "B", seed), limit: 0.01)
}

// A fresh cow's curve moves most, since the drop may be most of her days. Of the first 40 seeds,
// these move one the furthest.
test "in a made-up dairy, a pen's drop barely moves the curves" {
  set_time_limit(120s)
  seed = each(18, 23, 25)
  herd = read_dairy(Dairy { cows: 150, days: 200, seed })
  expect_little_blame(herd, some_drop(herd, "2", seed), limit: 0.015)
}

test "a cow who has changed pens shares her new pen's drop, and not her old one's" {
  var herd = steady_herd(noise: 0.02)
  move_cow(edit herd, 0, herd.lactations[0].calving.date + 3, today, 1)
  original = copy herd
  scale_pen(edit herd, each(0, 1), 960, today, 70)
  expect all_dips(herd).is_empty()
  milks = [herd, original].map(each => analyze(each.lactations).fit.curves[0]?.milk(50) else 0)
  expect (milks[0] - milks[1]).abs() * 100 < milks[1]
}

// Cow 0 spends her first 20 days in pen B, which is down for all but 4 of them.
test "a drop in her old pen takes nothing from her later dip" {
  var herd = steady_herd()
  move_cow(edit herd, 0, 940, 959, 1)
  scale_pen(edit herd, 1, 944, 959, 75)
  scale_milk(edit herd, 0, 964, today, 60)
  last = analyze(herd.lactations).findings[0].outcomes.last() else panic("she has a curve")
  expect last.pen_loss() == 0 and (last.own_loss() * 100 / last.expected - 40).abs() <= 1
}

test "each loss goes to its true cause, whichever pens an ill cow was in when they dropped" (
  seed: u8,
) {
  set_time_limit(120s)
  var herd = steady_herd(noise: 0.01, seed: seed), rng = random.stream(seed, 2)
  cow = 3 * rng.below(4)
  calved = herd.lactations[cow].calving.date
  moved = calved + rng.between(15, 30)
  move_cow(edit herd, cow, calved, moved - 1, 1)
  healthy = copy herd.lactations[cow].days

  // Her old pen, her new one or both are down for most of her time in the old.
  (first_pen, last_pen) = each((1, 1), (0, 0), (0, 1))
  for pen in first_pen..=last_pen {
    scale_pen(edit herd, pen, calved + rng.between(2, 6), moved - 1, rng.between(65, 85))
  }

  well = copy herd.lactations[cow].days
  scale_milk(edit herd, cow, moved + rng.between(3, 8), today, rng.between(40, 65))
  for at, day in analyze(herd.lactations).findings[cow].outcomes {
    (full, with_pen) = (healthy[at].milk else 0, well[at].milk else 0)
    expect (day.pen_loss() - (full - with_pen)).abs() * 20 < full
    expect (day.own_loss() - (with_pen - day.milk)).abs() * 20 < full
  }
}

// One cow in five keeps up her milk, falls less than the others, falls later or recovers sooner.
type Holding = wholly | partly | at_first | at_last

// Some of those who hold up calve during the drop, if it ends. Until then nothing shows what's
// usual for them. Cow 89 falls with her pen, and then on her own.
test "holding up better than her pen never gives a cow a dip, and hides nobody else's" (
  holding: Holding,
  has_declines: Bool,
  seed: u8,
) {
  set_time_limit(120s)
  var rng = random.stream(seed, 7)
  to = today - rng.below(2) * rng.between(5, 20)
  drop = Change { pen: 0, from: to - rng.between(8, 35), to, percent: rng.between(55, 90) }
  var herd = recorded_from(large_herd(noise: 0.01, seed: seed), drop.from - rng.between(6, 40))
  for cow in 0..90 {
    var hers = copy drop
    if cow % 5 == 0 {
      match holding {
        :wholly => hers.percent = 100
        :partly => hers.percent = rng.between(drop.percent, 100)
        :at_first => hers.from = rng.between(drop.from, drop.to)
        :at_last => hers.to = rng.between(drop.from, drop.to)
      }
    }

    if cow % 30 == 0 and to < today { calve_on(edit herd, cow, rng.between(drop.from, drop.to)) }
    scale_milk(edit herd, cow, hers.from, hers.to, hers.percent)
  }

  scale_milk(edit herd, 89, today - 3, today, 60)
  found = analyze(herd.lactations, none, has_declines)
  expect dips_in(found) == [(89, today - 3, today)]
  expect not rank(herd, found, alert: 10).any(entry => entry.is_down_today)
}
