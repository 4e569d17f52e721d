// Combining two cards, by example and against a slow model.
import ../example
import ../helpers/sketches { Entries, SmallId, board_of, generated_board }
import ./boards { Board }
import ./lemmas { Argument, Id, Lemma }
import ./standings { assess }

fn card(board: Board, id: Id) -> Lemma { board.get(id) else panic("the card is on the board") }

fn combined(board: Board, duplicate: Id, kept: Id) -> Board {
  var after = board
  if not after.combine(duplicate, kept) { panic("both cards are on the board") }
  after
}

fn lists(board: Board, id: Id) -> List<List<Id>> { card(board, id).arguments.map(it => it.assumes) }

test "a list that changes has each lemma once, and one that doesn't is left as it is" {
  board = board_of(["checked 2 4, checked 3 2 4, checked 4 2 4 2, checked 4 3 4 3", "", "", ""])
  expect lists(combined(board, 2, 3), 1) == [[4, 3], [3, 4], [4, 3], [4, 3, 4, 3]]
}

test "the duplicate's notes follow the other's, unless they're the same" {
  (own, more, both) = each(
    ("", "", ""),
    ("Mine.", "", "Mine."),
    ("", "Theirs.", "Theirs."),
    ("Mine.", "Theirs.", "Mine.\n\nTheirs."),
    ("Mine.", "Mine.", "Mine."),
    ("Mine.", "Mine", "Mine.\n\nMine"),
    ("Mine. ", "\nMine.", "Mine. "),
    ("Mine.", " ", "Mine."),
    (" ", "Theirs.", "Theirs."),
    ("Mine.\n", "\nTheirs.", "Mine.\n\nTheirs."),
  )
  var board = Board()
  (kept, duplicate) = (board.add("Kept", notes: own), board.add("Duplicate", notes: more))
  expect card(combined(board, duplicate, kept), kept).notes == both
}

test "a card isn't combined with itself, or with one that isn't there" {
  (duplicate, kept) = each((1, 1), (1, 3), (3, 1))
  var board = board_of(["checked 2", ""])
  expect not board.combine(duplicate, kept) and board == board_of(["checked 2", ""])
}

test "an argument from one of the two cards for the other stays a circle, and proves nothing" {
  (duplicate, kept) = each((10, 11), (11, 10))
  after = combined(example.prime_number_theorem(), duplicate, kept)
  expect lists(after, kept) == [[kept], [kept]] and assess(after).of(kept) == :unproved
}

test "a circle that was there already isn't tidied away" {
  after = combined(board_of(["checked 1 2", "", "given"]), 2, 3)
  expect lists(after, 1) == [[1, 3]] and assess(after).of(1) == :unproved
}

// What someone would do in the argument's form: take the duplicate off, and pick the other.
fn repicked(argument: Argument, duplicate: Id, kept: Id) -> Argument {
  if not argument.assumes.has(duplicate) { return argument }
  var assumes = List<Id>()
  for id in argument.assumes + [kept] {
    if id != duplicate and not assumes.has(id) { assumes.push(id) }
  }

  Argument { ..argument, assumes }
}

test "combining matches a slow model, and the card stands no higher than the better of the two" (
  entries: Entries,
  duplicate: SmallId,
  kept: SmallId,
  main: SmallId,
) {
  if duplicate == kept { return }
  var board = generated_board(entries)
  board.set_main(main)
  var expected = List<Lemma>()
  for lemma in board.lemmas {
    if lemma.id == duplicate { continue }
    sources: List<Lemma> = if lemma.id == kept { [lemma, card(board, duplicate)] } else { [lemma] }
    expected.push(Lemma {
      ..lemma,
      arguments: sources.flat_map(it => it.arguments).map(it => repicked(it, duplicate, kept)),
      is_accepted: sources.any(it => it.is_accepted),
      is_refuted: sources.any(it => it.is_refuted),
    })
  }

  after = combined(board, duplicate, kept)
  expect after.lemmas == expected and after.next_id == 7
  expect after.main == if main == duplicate { kept } else { main }
  was = assess(board)
  expect assess(after).of(kept).rank <= max(was.of(kept).rank, was.of(duplicate).rank)
}
