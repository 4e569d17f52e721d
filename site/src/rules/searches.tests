// Slow, plain searches for the tests to compare the rules with.
import ./boards { Board }
import ./lemmas { Argument, Id }

// Searches every proof tree from the top down, never using a lemma inside its own proof.
pub fn searched_rank(board: Board, id: Id, above: [Id]) -> Int {
  lemma = board.get(id) else panic("every assumption is on the board")
  if lemma.is_refuted { return -2 }
  if above.has(id) { return -1 }
  if lemma.is_accepted { return 4 }
  argued = lemma.arguments.filter(argument => argument.stage != :conjectured)
  argued.map(argument => searched_worth(board, argument, above + [id])).max() else 0
}

// The rank that an argument earns without using any of `above`.
pub fn searched_worth(board: Board, argument: Argument, above: [Id]) -> Int {
  ranks = argument.assumes.map(assumed => searched_rank(board, assumed, above))
  max(-1, min(argument.stage.rank, ranks.min() else 4))
}

// Whether a chain of arguments leads down from one lemma to another, through no idea or refutation.
pub fn leads_to(board: Board, id: Id, target: Id, above: [Id]) -> Bool {
  lemma = board.get(id) else panic("every assumption is on the board")
  if id == target { return true }
  if lemma.is_refuted or above.has(id) { return false }
  argued = lemma.arguments.filter(argument => argument.stage != :conjectured)
  argued.any(it => it.assumes.any(assumed => leads_to(board, assumed, target, above + [id])))
}
