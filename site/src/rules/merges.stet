// Makes one board from mine and what I've picked of theirs.
import ./boards { Board }
import ./comparisons { Comparison, Difference, Part, is_renumbering, makes_nothing_up, renumbered }
import ./doubts { Alignment }
import ./lemmas { Argument, Id, Lemma }
import ./standings { Shift, assess }

// One of their lemmas, or the argument at a place on it.
pub type Addition = lemma(Id) | argument(Id, Size)

// A difference holds both of its sides. So if a doubt's answer changes either, it's another
// difference, and starts at mine.
pub data Picks { taken: Set<Difference> = Set(), left_out: Set<Addition> = Set() }

pub fn Picks.set_taken(edit self, difference: Difference, is_taken: Bool) {
  _ = if is_taken { @taken.add(difference) } else { @taken.swap_remove(difference) }
}

pub fn Picks.set_left_out(edit self, addition: Addition, is_left_out: Bool) {
  _ = if is_left_out { @left_out.add(addition) } else { @left_out.swap_remove(addition) }
}

pub fn Picks.take_progress(edit self, found: Comparison) {
  for difference in found.differences {
    if difference.is_progress() { @set_taken(difference, true) }
  }
}

// `numbers` gives the number on the merged board of each lemma of theirs that isn't left out.
pub data Merge { board: Board, numbers: Map<Id, Id> }

// Only what was picked has changed, though there may be more arguments.
pub spec fn is_as_picked(was: Lemma, now: Lemma, picks: Picks) -> Bool {
  now.id == was.id
    and now.title == was.title
    and now.statement == was.statement
    and (now.notes == was.notes or any it in picks.taken {
      it.lemma == was.id and it.part is :notes(_, text) and now.notes == text
    })
    and (now.is_accepted == was.is_accepted
      or picks.taken.has(Difference { lemma: was.id, part: :acceptance(now.is_accepted) }))
    and (now.is_refuted == was.is_refuted
      or picks.taken.has(Difference { lemma: was.id, part: :refutation(now.is_refuted) }))
    and now.arguments.size >= was.arguments.size
    and every at, before in was.arguments {
      now.arguments[at] == before or any it in picks.taken {
        it.lemma == was.id and it.part is :argument(place, _, _) and place == at
      }
    }
}

pub spec fn keeps_lemmas(first: Board, second: Board, picks: Picks) -> Bool {
  second.lemmas.size >= first.lemmas.size
    and every at, was in first.lemmas { is_as_picked(was, second.lemmas[at], picks) }
}

// This argument for the lemma `id` is one of theirs, whole.
pub spec fn is_theirs(argument: Argument, id: Id, theirs: Board, numbers: Map<Id, Id>) -> Bool {
  any their in theirs.lemmas {
    numbers.get(their.id) == id
      and any source in their.arguments { is_renumbering(source, argument, numbers) }
  }
}

pub spec fn is_mine(argument: Argument, id: Id, mine: Board) -> Bool {
  any my in mine.lemmas { my.id == id and my.arguments.has(argument) }
}

pub spec fn has_only_ours(board: Board, aligned: Alignment, numbers: Map<Id, Id>) -> Bool {
  every lemma in board.lemmas {
    every argument in lemma.arguments {
      is_mine(argument, lemma.id, aligned.mine)
        or is_theirs(argument, lemma.id, aligned.theirs, numbers)
    }
  }
}

// Each of their numbers leads to its partner, or else to a lemma that has its words.
pub spec fn are_true_numbers(numbers: Map<Id, Id>, aligned: Alignment, board: Board) -> Bool {
  (every their_id, id in aligned.partners { numbers.get(their_id) == id })
    and every their_id, id in numbers {
      aligned.partners.has(their_id) or any their in aligned.theirs.lemmas {
        their.id == their_id and any now in board.lemmas {
          now.id == id and now.title == their.title and now.statement == their.statement
        }
      }
    }
}

pub spec fn is_merge(merge: Merge, aligned: Alignment, picks: Picks) -> Bool {
  keeps_lemmas(aligned.mine, merge.board, picks)
    and has_only_ours(merge.board, aligned, merge.numbers)
    and are_true_numbers(merge.numbers, aligned, merge.board)
}

pub fn Merge.new(found: Comparison, picks: Picks) -> Merge {
  proved require makes_nothing_up(found)
  claim is_merge(result, found.aligned, picks)
  claim if found.is_empty() and found.aligned.mine == found.aligned.theirs {
    result.board == found.aligned.mine
  }

  claim found.aligned.mine.lemmas.is_empty() or result.board.main == found.aligned.mine.main

  var board = copy found.aligned.mine
  numbers = add_lemmas(edit board, found, picks)
  take_differences(edit board, found, picks, numbers)
  add_arguments(edit board, found, picks, numbers)
  if found.aligned.mine.lemmas.is_empty()
      and found.aligned.theirs.main is some(main)
      and numbers.get(main) is some(id) {
    board.set_main(id)
  }

  Merge { board, numbers }
}

// The second board is the first with some lemmas added, which have no arguments yet.
spec fn only_adds_lemmas(first: Board, second: Board) -> Bool {
  first.lemmas.is_prefix_of(second.lemmas)
    and second.main == first.main
    and every at in first.lemmas.size..second.lemmas.size { second.lemmas[at].arguments.is_empty() }
}

fn add_lemmas(edit board: Board, found: Comparison, picks: Picks) -> Map<Id, Id> {
  proved require makes_nothing_up(found)
  claim only_adds_lemmas(old board, board) and are_true_numbers(result, found.aligned, board)
  claim if found.is_empty() { board == old board }

  var numbers = copy found.aligned.partners
  for lemma in found.new_lemmas {
    if not picks.left_out.has(:lemma(lemma.id)) { numbers[lemma.id] = board.adopt(lemma) }
  }

  numbers
}

// The second board is the first with only what was picked, and only whole arguments of theirs.
spec fn only_takes(
  first: Board,
  second: Board,
  theirs: Board,
  picks: Picks,
  numbers: Map<Id, Id>,
) -> Bool {
  second.main == first.main
    and second.lemmas.size == first.lemmas.size
    and keeps_lemmas(first, second, picks)
    and every at, now in second.lemmas {
      every argument in now.arguments {
        first.lemmas[at].arguments.has(argument) or is_theirs(argument, now.id, theirs, numbers)
      }
    }
}

fn take_differences(edit board: Board, found: Comparison, picks: Picks, numbers: Map<Id, Id>) {
  proved require makes_nothing_up(found)
  proved require every their_id, id in found.aligned.partners { numbers.get(their_id) == id }
  claim only_takes(old board, board, found.aligned.theirs, picks, numbers)
  claim if found.is_empty() { board == old board }

  spec first = board
  for difference in found.differences {
    invariant only_takes(first, board, found.aligned.theirs, picks, numbers)

    if picks.taken.has(difference) {
      amend(edit board, difference.lemma, lemma => take_part(edit lemma, difference.part, numbers))
    }
  }
}

fn add_arguments(edit board: Board, found: Comparison, picks: Picks, numbers: Map<Id, Id>) {
  proved require makes_nothing_up(found)
  claim only_takes(old board, board, found.aligned.theirs, picks, numbers)
  claim if found.is_empty() { board == old board }

  spec first = board
  for extra in found.new_arguments {
    invariant only_takes(first, board, found.aligned.theirs, picks, numbers)

    if picks.left_out.has(:argument(extra.owner, extra.at)) { continue }
    if numbers.get(extra.owner) is some(id)
        and renumbered(extra.argument, numbers) is some(argument) {
      amend(edit board, id, lemma => lemma.record(argument))
    }
  }
}

fn amend(edit board: Board, id: Id, make_change: fn(edit Lemma)) {
  if not board.change(id, make_change) { panic("every number is on the merged board") }
}

// If their argument assumes a lemma that's left out, mine stays.
fn take_part(edit lemma: Lemma, part: Part, numbers: Map<Id, Id>) {
  match part {
    :notes(_, theirs) => lemma.notes = copy theirs
    :acceptance(is_accepted) => lemma.is_accepted = is_accepted
    :refutation(is_refuted) => lemma.is_refuted = is_refuted
    :argument(at, _, theirs) => lemma.arguments[at] = renumbered(theirs, numbers) else return
  }
}

// Those of my lemmas that have another standing on the merged board, in order of number.
pub fn shifts(mine: Board, merged: Board) -> List<Shift> {
  claim if assess(mine) returns before and assess(merged) returns after {
    every shift: Shift {
      result.has(shift)
        == (mine.has(shift.id)
          and shift.from == before.of(shift.id)
          and shift.to == after.of(shift.id)
          and shift.from != shift.to)
    }
  }

  (was, now) = (assess(mine), assess(merged))
  mine.by_number()
    .map(lemma => Shift { id: lemma.id, from: was.of(lemma.id), to: now.of(lemma.id) })
    .filter(shift => shift.from != shift.to)
}
