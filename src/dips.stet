// Finds the stretches in which a cow fell below her own expectation.
import ./losses { Outcome, a_shared_drop_is_not_hers, is_shared_drop }

part proofs/dips

// A run of low days is a dip once it has cost this much of one day's milk, in thousandths. That
// takes two days at 25% under, or five at 10%.
const min_depth = 500

// Missed readings don't end a run, unless the next reading is more than this many days later.
pub const max_days_apart = 7

// The outcomes at `from..to`.
pub data Dip { from: Size, to: Size } where from < to

pub fn Dip.has(self, at: Int) -> Bool { @from <= at < @to }

// Whether the outcomes at `from..to` are low days, each within a week of the one before.
spec fn is_run(outcomes: [Outcome], from: Int, to: Int) -> Bool {
  0 <= from < to <= outcomes.size
    and every at in from..to { outcomes[at].is_low() }
    and every at in from + 1..to { outcomes[at].date - outcomes[at - 1].date <= 7 }
}

// How many thousandths of a day's milk she lost.
spec fn depth(days: [Outcome]) -> Int { days.sum(day => day.own_loss() * 1000 / day.expected) }

pub spec fn is_deep_run(outcomes: [Outcome], from: Int, to: Int) -> Bool {
  is_run(outcomes, from, to) and depth(outcomes[from..to]) >= 500
}

pub spec fn is_dip_day(outcomes: [Outcome], at: Int) -> Bool {
  any from in 0..at + 1 {
    any to in at + 1..outcomes.size + 1 { is_deep_run(outcomes, from, to) }
  }
}

// Whether each dip is a run that cost half a day's milk, and each such run lies within one dip.
pub spec fn are_dips_of(dips: [Dip], outcomes: [Outcome]) -> Bool {
  every dip in dips { is_deep_run(outcomes, dip.from, dip.to) } and every from in 0..outcomes.size {
    every to in from + 1..outcomes.size + 1 {
      if is_deep_run(outcomes, from, to) { dips.any(dip => dip.from <= from and to <= dip.to) }
    }
  }
}

fn is_deep(run: [Outcome]) -> Bool {
  run.sum(day => day.own_loss() * 1000 / day.expected) >= min_depth
}

// Returns where the run that starts with the low day at `from` ends.
fn end_of_run(outcomes: [Outcome], from: Size) -> Size {
  require from < outcomes.size
  claim from < result <= outcomes.size
  claim every at in from + 1..result {
    outcomes[at].is_low() and outcomes[at].date - outcomes[at - 1].date <= 7
  }

  claim not is_run(outcomes, result - 1, result + 1)

  var to = from + 1
  while to < outcomes.size
      and outcomes[to].is_low()
      and outcomes[to].date - outcomes[to - 1].date <= max_days_apart {
    to += 1
  }

  to
}

// Returns one lactation's dips, in order.
pub fn find(outcomes: [Outcome]) -> List<Dip> {
  // Every dip is found, whole, and nothing else is taken for one.
  claim are_dips_of(result, outcomes)

  // No day is in two dips.
  claim every later in 0..result.size {
    every earlier in 0..later { result[earlier].to <= result[later].from }
  }

  var dips = List<Dip>(), from = 0
  while from < outcomes.size {
    // Each dip so far is a deep run, and each deep run so far is within a dip.
    invariant every dip in dips { dip.to <= from and is_deep_run(outcomes, dip.from, dip.to) }
    invariant every first in 0..from {
      every end in first + 1..outcomes.size + 1 {
        if is_deep_run(outcomes, first, end) {
          dips.any(dip => dip.from <= first and end <= dip.to)
        }
      }
    }

    if not outcomes[from].is_low() {
      from += 1
      continue
    }

    to = end_of_run(outcomes, from)
    proof a_part_is_no_deeper(outcomes, from, to)
    prove every first in from..to {
      every end in first + 1..outcomes.size + 1 {
        if is_deep_run(outcomes, first, end) { end <= to and is_deep_run(outcomes, from, to) }
      }
    }

    if is_deep(outcomes[from..to]) { dips.push(Dip { from, to }) }
    from = to
  }

  dips
}

pub spec fn are_shared_drops(before: [Outcome], after: [Outcome]) -> Bool {
  after.size == before.size and every at, day in before { is_shared_drop(day, after[at]) }
}

// With her curve held fixed, a drop that she shares with her pen puts no new day in a dip.
pub proof fn a_shared_drop_makes_no_dip(before: [Outcome], after: [Outcome]) {
  require are_shared_drops(before, after)
  claim every at in 0..before.size {
    if is_dip_day(after, at) { is_dip_day(before, at) }
  }

  prove every from in 0..before.size {
    every to in from + 1..before.size + 1 {
      if is_deep_run(after, from, to) { is_deep_run(before, from, to) }
    }
  } by {
    a_run_only_shrinks(before, after, from, to)
  }
}
