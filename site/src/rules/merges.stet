// Makes one board from mine and what I've picked of theirs.
import ./boards { Board }
import ./comparisons { Comparison, Difference, Part, renumbered }
import ./lemmas { Id, Lemma }
import ./standings { Standing, assess }

// One of their lemmas, or the argument at a place on it.
pub type Addition = lemma(Id) | argument(Id, Size)

// A difference holds both of its sides. So if a doubt's answer changes either, it's another
// difference, and starts at mine.
pub data Picks { taken: Set<Difference> = Set(), left_out: Set<Addition> = Set() }

pub fn Picks.set_taken(edit self, difference: Difference, is_taken: Bool) {
  _ = if is_taken { @taken.add(difference) } else { @taken.swap_remove(difference) }
}

pub fn Picks.set_left_out(edit self, addition: Addition, is_left_out: Bool) {
  _ = if is_left_out { @left_out.add(addition) } else { @left_out.swap_remove(addition) }
}

pub fn Picks.take_progress(edit self, found: Comparison) {
  for difference in found.differences {
    if difference.is_progress() { @set_taken(difference, true) }
  }
}

// `numbers` gives the number on the merged board of each lemma of theirs that isn't left out.
pub data Merge { board: Board, numbers: Map<Id, Id> }

pub fn Merge.new(found: Comparison, picks: Picks) -> Merge {
  var board = copy found.aligned.mine, numbers = copy found.aligned.partners
  for lemma in found.new_lemmas {
    if not picks.left_out.has(:lemma(lemma.id)) { numbers[lemma.id] = board.adopt(lemma) }
  }

  for difference in found.differences {
    if picks.taken.has(difference) {
      amend(edit board, difference.lemma, lemma => take_part(edit lemma, difference.part, numbers))
    }
  }

  for extra in found.new_arguments {
    if picks.left_out.has(:argument(extra.owner, extra.at)) { continue }
    if numbers.get(extra.owner) is some(id)
        and renumbered(extra.argument, numbers) is some(argument) {
      amend(edit board, id, lemma => lemma.record(argument))
    }
  }

  if found.aligned.mine.lemmas.is_empty()
      and found.aligned.theirs.main is some(main)
      and numbers.get(main) is some(id) {
    board.set_main(id)
  }

  Merge { board, numbers }
}

fn amend(edit board: Board, id: Id, make_change: fn(edit Lemma)) {
  if not board.change(id, make_change) { panic("every number is on the merged board") }
}

// If their argument assumes a lemma that's left out, mine stays.
fn take_part(edit lemma: Lemma, part: Part, numbers: Map<Id, Id>) {
  match part {
    :notes(_, theirs) => lemma.notes = copy theirs
    :acceptance(is_accepted) => lemma.is_accepted = is_accepted
    :refutation(is_refuted) => lemma.is_refuted = is_refuted
    :argument(at, _, theirs) => lemma.arguments[at] = renumbered(theirs, numbers) else return
  }
}

pub data Shift { key id: Id, from: Standing, to: Standing }

// Those of my lemmas that have another standing on the merged board, in order of number.
pub fn shifts(mine: Board, merged: Board) -> List<Shift> {
  (was, now) = (assess(mine), assess(merged))
  mine.by_number()
    .map(lemma => Shift { id: lemma.id, from: was.of(lemma.id), to: now.of(lemma.id) })
    .filter(shift => shift.from != shift.to)
}
