import ../helpers/sketches { Entries, SmallId, board_of, generated_board }
import ./searches { leads_to, searched_rank, searched_worth }

test "a dependent falls to its next best route, and survives if that's as good" {
  board = board_of([
    "given",
    "checked 1",
    "checked 2, sketched",
    "checked 2, checked",
    "checked 4",
    "checked",
  ])
  found = Fallout(board, 1)
  expect found.fallen == [
    Shift { id: 2, from: :established, to: :unproved },
    Shift { id: 3, from: :established, to: :sketched },
  ]
  expect found.survivors.map(survivor => survivor.id) == [4, 5]
  expect found.survivors[0].basis is :argument(argument) and argument.assumes.is_empty()
  expect Fallout(board.with_refuted(1, true), 1) == found
}

test "a lemma that was already unproved or refuted neither falls nor survives" {
  expect Fallout(board_of(["", "checked 1 3", "refuted, checked 1"]), 1) == Fallout { cause: 1 }
}

test "every lemma that weakens is listed, and none is made false" (
  entries: Entries,
  cause: SmallId,
) {
  board = generated_board(entries).with_refuted(cause, false)
  (was, now) = (assess(board), assess(board.with_refuted(cause, true)))
  found = Fallout(board, cause)
  for id in 1..=6 {
    expect found.fells(id) == (id != cause and was.of(id) != now.of(id))
  }

  expect found.fallen.all(fall => fall.to != :refuted and fall.to.rank < fall.from.rank)
}

// The title of the argument that's named for each survivor, such as "2 by checked 3".
fn lifelines(rows: [Str]) -> List<Text> {
  Fallout(board_of(rows), 1).survivors.map(survivor => match survivor.basis {
    :argument(argument) => "{survivor.id} by {argument.title}"
    :given => "{survivor.id} given"
    :nothing => "{survivor.id} by nothing"
  })
}

test "a survivor's argument isn't the lost one, a weaker one, or one that leans on the survivor" {
  expect lifelines(["given", "checked 1, written, checked 3, checked 4", "checked 2", "given"])
    == ["2 by checked 4", "3 by checked 2"]
}

test "a given lemma survives by being given, and an idea puts nothing at risk" {
  expect lifelines(["", "given, checked 1", "conjectured 1, checked"]) == ["2 given"]
}

test "what falls and what survives match a search of every proof tree" (entries: Entries) {
  board = generated_board(entries)
  for cause in 1..=6 {
    intact = generated_board(entries.filter(entry => entry != :refute(cause)))
    damaged = generated_board(entries + [:refute(cause)])
    var falls = List<(Id, Int, Int)>(), survives = List<(Id, Int)>()
    for id in 1..=6 {
      if id == cause { continue }
      (was, now) = (searched_rank(intact, id, []), searched_rank(damaged, id, []))
      if now != was { falls.push((id, was, now)) }
      if now == was and now >= 0 and leads_to(intact, id, cause, []) { survives.push((id, now)) }
    }

    found = Fallout(board, cause)
    expect found.fallen.map(it => (it.id, it.from.rank, it.to.rank)).sorted() == falls
    expect found.survivors.map(it => (it.id, it.standing.rank)).sorted() == survives
    for id in 1..=6 { expect found.spares(id) == survives.any(it => it.0 == id) }
  }
}

test "a survivor's argument earns its standing without the cause or the survivor itself" (
  entries: Entries,
) {
  for cause in 1..=6 {
    damaged = generated_board(entries + [:refute(cause)])
    for survivor in Fallout(generated_board(entries), cause).survivors {
      lemma = damaged.get(survivor.id) else panic("a survivor is on the board")
      if lemma.is_accepted {
        expect survivor.basis == :given
        continue
      }

      :argument(named) = survivor.basis else panic("a survivor that isn't given has an argument")
      expect lemma.arguments.has(named) and named.stage != :conjectured
      expect searched_worth(damaged, named, [survivor.id]) == survivor.standing.rank
    }
  }
}
