import ./lemmas { Argument }

// The first lemma's argument assumes the second.
fn three_lemmas() -> Board {
  var board = Board()
  for title in ["A", "B", "C"] { _ = board.add(title) }
  board.change(1, it => it.record(Argument { title: "From B", stage: :checked, assumes: [2] }))
  board
}

fn ids_on(board: Board) -> List<Id> { board.lemmas.map(lemma => lemma.id) }

test "an assumption can't be deleted until nothing assumes it" {
  var board = three_lemmas()
  expect not board.delete(2) and board.main == 1
  expect board.delete(1) and board.main is none
  expect board.delete(2) and ids_on(board) == [3]
}

test "a deleted lemma's number isn't used again" {
  var board = three_lemmas()
  board.delete(3)
  expect board.add("D") == 4
}

test "a card goes before another, or last" {
  var board = three_lemmas()
  board.reorder(3, 1)
  expect ids_on(board) == [3, 1, 2]
  board.reorder(1, none)
  expect ids_on(board) == [3, 2, 1]
}

test "a board reads back, and one that doesn't hang together is refused" {
  saved = json.encode(three_lemmas())
  expect json.try_decode<Board>(saved) == three_lemmas()
  (good, bad) = each(
    (`"assumes":[2]`, `"assumes":[9]`),
    (`"id":3`, `"id":1`),
    (`"main":1`, `"main":7`),
    (`"next_id":4`, `"next_id":3`),
  )
  expect json.try_decode<Board>(saved.replace(good, bad)) is none
}
