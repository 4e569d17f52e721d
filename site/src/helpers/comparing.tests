// The stages of a merge that come before any choice.
import ../rules/boards { Board }
import ../rules/comparisons { Comparison, compare }
import ../rules/doubts { align }
import ../rules/pairings { pair_lemmas }

// No doubt has been answered.
pub fn compared(mine: Board, theirs: Board) -> Comparison {
  compare(align(mine, theirs, pair_lemmas(mine, theirs), Map()))
}
