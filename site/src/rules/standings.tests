import ../helpers/sketches { Entries, board_of, generated_board }
import ./searches { searched_rank }

fn standings_of(rows: [Str]) -> Text {
  board = board_of(rows)
  found = assess(board)
  board.lemmas.map(lemma => found.of(lemma.id).name).join(" ")
}

test "a checked argument establishes a lemma once all its assumptions are settled" {
  expect standings_of(["checked 2 3", "checked", "given"]) == "established established given"
  expect standings_of(["checked 2 3", "checked", ""]) == "hopeful established hopeful"
}

test "a route is as strong as its weakest link, and a lemma as its strongest route" {
  expect standings_of(["checked 2", "written 3", "sketched"]) == "sketched sketched sketched"
  expect standings_of(["checked 2, written, sketched", ""]) == "written hopeful"
}

test "an idea counts for nothing" {
  expect standings_of(["conjectured 2", "given"]) == "hopeful given"
  expect standings_of(["conjectured, checked 2", "refuted"]) == "unproved refuted"
}

test "a circle earns nothing until something outside it holds it up" {
  expect standings_of(["checked 1"]) == "unproved"
  expect standings_of(["checked 2", "checked 1", "checked 1"]) == "unproved unproved unproved"
  expect standings_of(["checked 2", "checked 1, written"]) == "written written"
}

test "what assumes a refuted lemma is unproved, unless it has another route" {
  expect standings_of(["refuted, given, checked", "checked 1", "checked 2", "checked 2, checked"])
    == "refuted unproved unproved established"
}

test "standings match a search of every proof tree" (entries: Entries) {
  board = generated_board(entries)
  found = assess(board)
  for lemma in board.lemmas {
    expect found.of(lemma.id).rank == searched_rank(board, lemma.id, [])
  }
}
