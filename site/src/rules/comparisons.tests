import ../helpers/comparing { compared }
import ../helpers/sketches { Entries, board_of, generated_board }
import ./boards { Board }

test "a board is no different from itself" (entries: Entries) {
  board = generated_board(entries)
  expect compared(board, board).is_empty()
}

test "spaces at either end, and the order or repeats of assumptions, are no difference" {
  mine = board_of(["checked 2 3", "", ""])
  var theirs = copy mine
  theirs.change(1, it => {
    it.notes = " "
    it.arguments[0] = Argument {
      title: "checked 2 3 ",
      stage: :checked,
      assumes: [3, 2, 3],
      notes: "\n",
    }
  })

  expect compared(mine, theirs).is_empty()
}

test "assumptions are compared by what they say, and not by their numbers" {
  mine = board_of(["checked 2", "", "given"])
  var theirs = board_of(["checked 2", "given", ""])
  expect compared(mine, theirs).differences.size == 1
  theirs.change(1, it => it.arguments[0].assumes = [3])
  expect compared(mine, theirs).is_empty()
}

test "each part of a lemma differs by itself, and only a later stage or a refutation is progress" {
  before = board_of(["sketched, written, checked, sketched 1", "given, refuted"])
  var after = copy before
  after.change(1, it => {
    it = Lemma { ..it, notes: "Ask Ada.", is_accepted: true, is_refuted: true }
    it.arguments[0].stage = :written
    it.arguments[1].notes = "By parts."
    it.arguments[2].stage = :written
  })

  after.change(2, it => it.is_refuted = false)
  (was, now) = (before.lemmas[0].arguments, after.lemmas[0].arguments)
  expect compared(before, after).differences.map(it => (it.lemma, it.part, it.is_progress())) == [
    (1, Part.notes("", "Ask Ada."), false),
    (1, Part.acceptance(true), false),
    (1, Part.refutation(true), true),
    (1, Part.argument(0, was[0], now[0]), true),
    (1, Part.argument(1, was[1], now[1]), false),
    (1, Part.argument(2, was[2], now[2]), false),
    (2, Part.refutation(false), false),
  ]
}

test "a renamed argument is new, and so is a lemma that has no partner, with its arguments" {
  mine = board_of(["checked"])
  var theirs = board_of(["checked", "written 1"])
  theirs.change(1, it => it.arguments[0].title = "Sieve")
  found = compared(mine, theirs)
  expect found.differences.is_empty() and found.new_lemmas.map(it => it.id) == [2]
  expect found.new_arguments.map(it => "{it.owner} {it.argument.title}")
    == ["1 Sieve", "2 written 1"]
  expect compared(theirs, Board()).is_empty()
}
