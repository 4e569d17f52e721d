import ./sketches { Entries, SmallId, board_of, generated_board }

test "a dependent falls to its next best route, and survives if that's as good" {
  board = board_of([
    "given",
    "checked 1",
    "checked 2, sketched",
    "checked 2, checked",
    "checked 4",
    "checked",
  ])
  found = Fallout(board, 1)
  expect found.fallen == [
    Fall { id: 2, from: :established, to: :unproved },
    Fall { id: 3, from: :established, to: :sketched },
  ]
  expect found.survivors.map(survivor => survivor.id) == [4, 5]
  expect found.survivors[0].basis is :argument(argument) and argument.assumes.is_empty()
  expect Fallout(board.with_refuted(1, true), 1) == found
}

test "a lemma that was already unproved or refuted neither falls nor survives" {
  expect Fallout(board_of(["", "checked 1 3", "refuted, checked 1"]), 1) == Fallout { cause: 1 }
}

test "every lemma that weakens is listed, and none is made false" (
  entries: Entries,
  cause: SmallId,
) {
  board = generated_board(entries).with_refuted(cause, false)
  (was, now) = (assess(board), assess(board.with_refuted(cause, true)))
  found = Fallout(board, cause)
  for id in 1..=6 {
    expect found.fells(id) == (id != cause and was.of(id) != now.of(id))
  }

  expect found.fallen.all(fall => fall.to != :refuted and fall.to.rank < fall.from.rank)
}
