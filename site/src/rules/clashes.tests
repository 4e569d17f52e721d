import ../helpers/meddling { Meddling, first_board }

// The changes by another tab that this premise minds.
fn minded(premise: Premise) -> List<Meddling> {
  Meddling.all.filter(change => not premise.clashes(change.done_to(first_board())).is_empty())
}

test "each kind of premise minds just its own changes" {
  board = first_board()
  to_lemma: List<Meddling> = [:delete, :rename, :restate, :annotate, :refute, :change_argument]
  expect minded(:subject(seen_on(board), 1, [])) == to_lemma
  expect minded(:subject(seen_on(board), 1, [2]))
    == to_lemma + [Meddling.rename_assumption, :restate_assumption]
  expect minded(:cards([board.lemmas[0]])) == to_lemma
  expect minded(:cards([board.lemmas[1], board.lemmas[2]]))
    == [:rename_assumption, :restate_assumption, :accept_assumption, :rename_another]
  expect minded(:cards([])).is_empty()
  expect minded(:argument(1, board.lemmas[0].arguments[0])) == [:delete, :change_argument]
  expect minded(:board(board)) == Meddling.all and Premise.board(board).clashes(board).is_empty()
}

test "if both of two cards have changed, the first is named first" {
  var board = first_board()
  seen = Premise.cards([board.lemmas[2], board.lemmas[0]])
  board.delete(1)
  board.change(3, it => it.title = "Theirs")
  expect seen.clashes(board) == [:changed(3), :deleted(1)]
}
