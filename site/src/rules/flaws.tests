import ../helpers/sketches { Entries, board_of, generated_board }
import ./standings { assess }

// The flaw of each argument on the board, in order.
fn flaws_of(rows: [Str]) -> List<Flaw?> {
  board = board_of(rows)
  found = Flaws(board)
  board.lemmas.flat_map(lemma => lemma.arguments.map(argument => found.of(lemma.id, argument)))
}

test "the arguments on a circle are circular, and one that only leans on the circle isn't" {
  expect flaws_of(["checked 1"]) == [:circular([1])]
  expect flaws_of(["checked 2 4", "written 1", "checked 1", ""])
    == [:circular([2]), :circular([1]), none]
}

test "an equivalence is circular only in the direction that has no way out" {
  expect flaws_of(["checked 2", "checked 1, sketched 3", ""]) == [none, :circular([1]), none]
  expect flaws_of(["checked 2, sketched", "checked 1, sketched"]) == [none, none, none, none]
}

test "refuting the way out closes the circle" {
  expect flaws_of(["checked 2", "checked 1, sketched 3", "refuted"])
    == [:circular([2]), :circular([1]), :assumes_refuted([3])]
}

test "neither an idea nor a given lemma closes a circle" {
  expect flaws_of(["checked 2", "conjectured 1"]) == [none, :only_an_idea]
  expect flaws_of(["checked 2", "given, checked 1"]) == [none, none]
}

test "striking out the circular arguments weakens no lemma" (entries: Entries) {
  board = generated_board(entries)
  (found, before) = (Flaws(board), assess(board))
  var pruned = copy board
  for lemma in board.lemmas {
    if before.of(lemma.id) != :unproved { expect pruned.put(found.pruned(lemma)) }
  }

  after = assess(pruned)
  for lemma in board.lemmas { expect after.of(lemma.id) == before.of(lemma.id) }
}
