// Finds the stretches in which a cow fell below her own expectation.
import ./losses { Outcome }

// A run of low days is a dip once it has cost this much of one day's milk, in thousandths. That
// takes two days at 25% under, or five at 10%.
const min_depth = 500

// Missed readings don't end a run, unless the next reading is more than this many days later.
pub const max_days_apart = 7

// The outcomes at `from..to`.
pub data Dip { from: Size, to: Size } where from < to

pub fn Dip.has(self, at: Int) -> Bool { @from <= at < @to }

fn is_deep(run: [Outcome]) -> Bool {
  run.sum(day => day.own_loss() * 1000 / day.expected) >= min_depth
}

// Returns where the run that starts with the low day at `from` ends.
fn end_of_run(outcomes: [Outcome], from: Size) -> Size {
  require from < outcomes.size
  claim from < result <= outcomes.size
  claim every at in from + 1..result { outcomes[at].is_low() }

  var to = from + 1
  while to < outcomes.size
      and outcomes[to].is_low()
      and outcomes[to].date - outcomes[to - 1].date <= max_days_apart {
    to += 1
  }

  to
}

// Returns one lactation's dips, in order.
pub fn find(outcomes: [Outcome]) -> List<Dip> {
  claim every dip in result {
    dip.to <= outcomes.size and every at in dip.from..dip.to { outcomes[at].is_low() }
  }

  // No day is in two dips.
  claim every later in 0..result.size {
    every earlier in 0..later { result[earlier].to <= result[later].from }
  }

  var dips = List<Dip>(), from = 0
  while from < outcomes.size {
    if not outcomes[from].is_low() {
      from += 1
      continue
    }

    to = end_of_run(outcomes, from)
    if is_deep(outcomes[from..to]) { dips.push(Dip { from, to }) }
    from = to
  }

  dips
}
