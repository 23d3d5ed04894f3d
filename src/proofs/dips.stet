// Why a run that is cut short, or lessened by a pen's drop, is no deeper.
part of dips

proof fn a_part_is_no_deeper(outcomes: [Outcome], from: Int, to: Int) {
  require 0 <= from <= to <= outcomes.size
  claim every first in from..to {
    every end in first + 1..to + 1 { depth(outcomes[first..end]) <= depth(outcomes[from..to]) }
  }
}

proof fn a_run_only_shrinks(before: [Outcome], after: [Outcome], from: Int, to: Int) {
  require are_shared_drops(before, after) and 0 <= from <= to <= before.size
  decreases to - from
  claim depth(after[from..to]) <= depth(before[from..to])
  claim every at in from..to {
    if after[at].is_low() { before[at].is_low() }
  }

  if from == to { return }
  a_run_only_shrinks(before, after, from, to - 1)
  a_shared_drop_is_not_hers(before[to - 1], after[to - 1])
  prove after[to - 1].own_loss() * 1000 / after[to - 1].expected
    <= before[to - 1].own_loss() * 1000 / before[to - 1].expected
}
