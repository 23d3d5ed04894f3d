part of dips

proof fn a_part_is_no_deeper(outcomes: [Outcome], from: Int, to: Int) {
  require 0 <= from <= to <= outcomes.size
  claim every first in from..to {
    every end in first + 1..to + 1 { depth(outcomes[first..end]) <= depth(outcomes[from..to]) }
  }
}
