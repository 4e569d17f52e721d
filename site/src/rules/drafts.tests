import ./sketches { board_of }
import ./standings { assess }

test "an assumption that's deleted while the draft is open doesn't close a gap" {
  var board = board_of(["", ""]), draft = Draft.blank(1, :checked)
  draft.argument.assumes = [2]
  expect board.delete(2)
  draft.save_to(edit board)
  expect board.get(1)?.assumptions() == [3] and assess(board).of(1) == :hopeful
}
