// Each row is "name: statement". The cards are in reverse order, which mustn't matter.
fn worded(rows: [Str]) -> Board {
  var board = Board()
  for row in rows {
    (name, statement) = row.cut(':')
    id = board.add(name, statement: statement else "")
    board.reorder(id, id - 1)
  }

  board
}

// "1=2" says that my L1 pairs with their L2, and "1?2" that they're in doubt.
fn paired(mine: [Str], theirs: [Str]) -> Text {
  pair_lemmas(worded(mine), worded(theirs))
    .map(it => "{it.mine.id}{if it.is_in_doubt() { "?" } else { "=" }}{it.theirs.id}")
    .join(" ")
}

test "lemmas pair by their words, whatever their numbers and the spaces at either end" {
  expect paired(["A:x", "B", "C:z"], ["\u{a0}B: ", "D:w", "A :\nx"]) == "1=3 2=1"
  expect paired(["A b:x y"], ["A  b:x  y"]) == ""
  expect paired([], ["A"]) == "" and paired(["A"], []) == ""
}

test "the same statement, or failing that the same name, is a doubt" {
  expect paired(["A:x"], ["B:x"]) == "1?1"
  expect paired(["A:x"], ["A:y"]) == "1?1" and paired(["A:x"], ["A"]) == "1?1"
  expect paired(["A"], ["B: "]) == ""
}

test "a better likeness comes before a lower number" {
  expect paired(["A:x"], ["A:y", "B:x", "A:x"]) == "1=3"
  expect paired(["A:x"], ["A:y", "B:x"]) == "1?2"
  expect paired(["A:y", "B:x"], ["A:x"]) == "2?1"
  expect paired(["B:x", "A:x"], ["A:x"]) == "2=1"
}

test "a lemma has one partner at most, and ties go in order of number" {
  expect paired(["A", "A", "A"], ["A", "A"]) == "1=1 2=2"
  expect paired(["A:x", "B:x"], ["C:x", "D:x", "E:x"]) == "1?1 2?2"
  expect paired(["A:x", "A:y"], ["A:z"]) == "1?1"
}

test "arguments pair by name, in order" {
  mine = ["A", "B", "A "].map(title => Argument { title, stage: :written, assumes: [] })
  theirs = [" B", "A", "C", "A", "A"].map(title => Argument { title, stage: :checked, assumes: [] })
  expect List.filled_by(5, at => find_partner(mine, theirs, at) else -1) == [1, 0, -1, 2, -1]
}
