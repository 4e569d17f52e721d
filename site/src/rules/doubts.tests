import ../helpers/sketches { board_of }
import ./pairings { pair_lemmas }

// L2 is given, and both lemmas have a checked argument that goes by what it says.
fn stating(title: Str, statement: Str) -> Board {
  var board = board_of(["checked 2", "given, checked"])
  board.change(2, it => it = Lemma { ..it, title, statement })
  board
}

fn aligned(mine: Board, theirs: Board, answer: Answer) -> Alignment {
  align(mine, theirs, pair_lemmas(mine, theirs), Map.of([2], id => (id, answer)))
}

test "keeping both leaves them unpaired, and changes neither board" {
  (mine, theirs) = (stating("A", "x"), stating("A", "y"))
  expect aligned(mine, theirs, Answer { kept: :both, is_new_claim: true })
    == Alignment { mine, theirs, partners: Map.of([1], id => (id, id)) }
}

test "the same claim changes just the words that lost" {
  (mine, theirs) = (stating("A", "x"), stating("A", "y"))
  (kept, winner) = each((Kept.mine, mine), (Kept.theirs, theirs))
  found = aligned(mine, theirs, Answer { kept, is_new_claim: false })
  expect found.mine == winner and found.theirs == winner and found.partners.size == 2
}

test "a new claim acts on the board whose words lost, and not on the other" {
  (mine, theirs) = (stating("A", "x"), stating("A", "y"))
  kept = each(Kept.mine, Kept.theirs)
  found = aligned(mine, theirs, Answer { kept, is_new_claim: true })
  (won, lost) = if kept == :mine { (found.mine, found.theirs) } else { (found.theirs, found.mine) }
  expect won == if kept == :mine { mine } else { theirs }
  expect lost.lemmas.map(it => (it.stage(), it.is_accepted))
    == [(:written, false), (:written, false)]
  expect lost.lemmas[1].statement == won.lemmas[1].statement
}

test "a doubt stays open until it's known whether two statements are one claim" {
  mine = stating("A", "x")
  (renamed, restated) = (stating("B", " x"), stating("A", ""))
  for theirs in [renamed, restated] {
    pair = pair_lemmas(mine, theirs)[1]
    open = [
      Answer {},
      Answer { is_new_claim: true },
      Answer { kept: :mine },
      Answer { kept: :both },
    ].map(answer => is_open(pair, Map.of([2], id => (id, answer))))
    expect open == [true, true, theirs == restated, false]
  }

  expect aligned(mine, renamed, Answer { kept: :theirs, is_new_claim: true }).mine == renamed
}
