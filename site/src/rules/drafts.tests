import ../helpers/sketches { board_of }
import ./standings { assess }

test "an assumption that's deleted while the draft is open doesn't close a gap" {
  var board = board_of(["", ""]), draft = Draft.blank(1, :checked)
  draft.argument.assumes = [2]
  expect board.delete(2)
  draft.save_to(edit board)
  expect board.get(1)?.assumptions() == [3] and assess(board).of(1) == :hopeful
}

// Undoing a new lemma, as another tab may, gives its number back.
test "an assumption that has gone isn't mistaken for the conjecture that stands in for another" {
  var board = board_of([""]), draft = Draft.blank(1, :checked)
  draft.argument.assumes = [3, 2]
  draft.save_to(edit board)
  expect board.lemmas[1..].map(lemma => lemma.title) == ["What was L3", "What was L2"]
  board.change(2, it => it.move_to(:given))
  expect assess(board).of(1) == :hopeful
}

test "a new assumption gets its name, and a dropped card its place" {
  var board = board_of(["refuted", "given"]), draft = Draft.blank(1, :written)
  draft.new_assumptions = ["Parity", "Sieve"]
  draft.drop = Drop { before: none }
  draft.save_to(edit board)
  expect board.lemmas.map(lemma => lemma.title) == ["given", "Parity", "Sieve", "refuted"]
  expect board.get(1)?.assumptions() == [3, 4] and board.get(1)?.lane() == :stage(:written)
}
