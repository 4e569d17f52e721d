import ../helpers/sketches { board_of }
import ./lemmas { Stage }

test "only taking back puts a checked argument back to Written" {
  (reply, stage) = each(
    (Reply.unasked, Stage.checked),
    (Reply.keep, Stage.checked),
    (Reply.take_back, Stage.written),
  )
  var board = board_of(["checked 2", "given"])
  var draft = Draft.revising(1, board.lemmas[0].arguments[0], :checked)
  draft.argument.assumes = []
  change = each(Edit.argument(draft), Edit.lemma(Rewording { lemma: 2, statement: "Sharper" }))
  expect change.needs_answer(board)
  change.save_to(edit board, reply)
  expect board.lemmas[0].arguments.map(it => it.stage) == [stage]
}

test "a new lemma needs no answer, and loses the spaces at either end of its words" {
  var board = board_of(["checked"])
  change = Edit.new_lemma(Lemma { id: 0, title: " A ", statement: " x\n", notes: "\nSee B. " })
  expect not change.needs_answer(board)
  change.save_to(edit board, :unasked)
  expect board.lemmas[1..] == [Lemma { id: 2, title: "A", statement: "x", notes: "See B." }]
}
