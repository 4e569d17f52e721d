import ../helpers/comparing { compared }
import ../helpers/sketches { board_of }
import ./lemmas { Argument }

fn leaving_out(additions: [Addition]) -> Picks { Picks { left_out: Set.of(additions) } }

fn outline(board: Board) -> List<Text> {
  board.lemmas.map(lemma => {
    assumed = lemma.arguments.map(it => " ({it.assumes.map(id => "{id}").join(" ")})")
    "L{lemma.id} {lemma.title}{assumed.join("")}"
  })
}

test "new lemmas take my next numbers in the order of theirs, and one that's left out takes none" {
  var mine = board_of(["checked", ""])
  var theirs = board_of(["given", "refuted", "written 1 4", "checked"])
  mine.delete(2)
  theirs.reorder(3, 1)
  merged = Merge(compared(mine, theirs), leaving_out([:lemma(2)])).board
  expect outline(merged) == ["L1 checked ()", "L3 given", "L4 written 1 4 (3 1)"]
  expect merged.main == 1 and merged.lemmas[1].is_accepted
}

test "an argument never comes without one of its assumptions" {
  mine = board_of(["written"])
  var theirs = board_of(["written", "checked"])
  theirs.change(1, it => {
    it.arguments.push(Argument { title: "New", stage: :checked, assumes: [2] })
    it.arguments[0] = Argument { title: "written", stage: :checked, assumes: [2] }
  })

  found = compared(mine, theirs)
  var picks = Picks {}
  picks.take_progress(found)
  expect outline(Merge(found, picks).board) == ["L1 written (2) (2)", "L2 checked ()"]
  picks.set_left_out(:lemma(2), true)
  expect Merge(found, picks).board == mine
}

test "an argument can be left out by itself" {
  found = compared(Board(), board_of(["checked 1, written"]))
  expect outline(Merge(found, leaving_out([:argument(1, 0)])).board) == ["L1 checked 1, written ()"]
}

test "only an empty board takes their main theorem, and only if it comes" {
  var theirs = board_of(["given", "checked"]), headless = board_of(["", "written"])
  theirs.set_main(2)
  headless.delete(1)
  expect Merge(compared(Board(), theirs), Picks {}).board.main == 2
  expect Merge(compared(Board(), theirs), leaving_out([:lemma(2)])).board.main is none
  expect Merge(compared(Board(), headless), Picks {}).board.main is none
  expect Merge(compared(headless, theirs), Picks {}).board.main is none
}

test "the standings that shift are mine, and a new lemma's isn't among them" {
  expect shifts(
    board_of(["checked 2", "", "given"]),
    board_of(["checked 2", "written", "given", "checked"]),
  )
    == [
      Shift { id: 1, from: :hopeful, to: :written },
      Shift { id: 2, from: :hopeful, to: :written },
    ]
}
