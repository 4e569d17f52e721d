// An argument that's being written, which isn't on the board until it's saved.
import ./boards { Board }
import ./lemmas { Argument, Id, Stage }

// Where in its lane a card was dropped: just before another, or last.
pub data Drop { before: Id? }

pub data Draft {
  lemma: Id,
  argument: Argument,
  original: Argument? = none,
  new_assumptions: List<Text> = [],  // The names of lemmas to add as conjectures.
  drop: Drop? = none,                // A move of the card, which is waiting for this argument.
}

pub fn Draft.blank(lemma: Id, stage: Stage) -> Draft {
  Draft { lemma, argument: Argument { title: "", stage, assumes: [] } }
}

pub fn Draft.revising(lemma: Id, original: Argument, stage: Stage) -> Draft {
  // A file that was written by hand may list an assumption twice.
  assumes = Set.of(original.assumes).keys()
  Draft { lemma, argument: Argument { ..original, stage, assumes }, original }
}

pub fn Draft.save_to(self, edit board: Board) {
  if board.get(@lemma) is none { return }

  assumes = @place_assumptions(edit board)
  finished = Argument {
    title: @argument.title.trim(),
    stage: @argument.stage,
    assumes,
    notes: @argument.notes.trim(),
  }

  board.change(@lemma, it => it.record(finished, original: @original))
  if @drop is some(drop) {
    board.change(@lemma, it => it.move_to(:stage(it.stage())))
    board.reorder(@lemma, drop.before)
  }
}

// An assumption that was deleted meanwhile comes back as a conjecture, and isn't just dropped.
fn Draft.place_assumptions(self, edit board: Board) -> List<Id> {
  // These are found first, since a conjecture may be given the number of one that was undone.
  gone = @argument.assumes.filter(id => board.get(id) is none)
  var assumes = List<Id>()
  for id in @argument.assumes {
    assumes.push(if gone.has(id) { board.add("What was L{id}") } else { id })
  }

  for title in @new_assumptions { assumes.push(board.add(title)) }
  assumes
}
