import ../helpers/sketches { board_of }

test "spaces at either end aren't a change, whether they were typed or came in a file" {
  padded = each("  Claim", "Claim\n", "\u{a0}Claim\u{2003}")
  var board = board_of(["checked"])
  board.change(1, it => it.title = "Claim")
  expect not Rewording { lemma: 1, title: padded, statement: "\u{a0}" }.restates(board)
  board.change(1, it => it.statement = padded)
  expect not Rewording { lemma: 1, statement: "Claim" }.restates(board)
  expect Rewording { lemma: 1, statement: "Cl aim" }.restates(board)
}
