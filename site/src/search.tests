import ./helpers/examples { example_board }

test "a lemma is found by its label or its name, in order of number, but never for itself" {
  var board = example_board()
  board.reorder(10, 1)
  expect others_matching(board, 12, "l1") == [1, 10, 11, 13, 14, 15]
  expect others_matching(board, 12, "CONJECTURE") == [7, 13]
  expect others_matching(board, 12, "7 Mert") == [7]
}
