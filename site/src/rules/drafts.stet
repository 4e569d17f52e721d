// An argument that's being written, which isn't on the board until it's saved.
import ./boards { Board }
import ./lemmas { Argument, Id, Lemma, Stage, is_recorded }

// Where in its lane a card was dropped: just before another, or last.
pub data Drop { before: Id? }

pub data Draft {
  lemma: Id,
  argument: Argument,
  original: Argument? = none,
  new_assumptions: List<Text> = [],  // The names of lemmas to add as conjectures.
  drop: Drop? = none,                // A move of the card, which is waiting for this argument.
}

pub fn Draft.blank(lemma: Id, stage: Stage) -> Draft {
  Draft { lemma, argument: Argument { title: "", stage, assumes: [] } }
}

pub fn Draft.revising(lemma: Id, original: Argument, stage: Stage) -> Draft {
  claim every id: Id { result.argument.assumes.has(id) == original.assumes.has(id) }
  claim result == Draft {
    lemma,
    argument: Argument { ..original, stage, assumes: result.argument.assumes },
    original,
  }

  // A file that was written by hand may list an assumption twice.
  assumes = Set.of(original.assumes).keys()
  Draft { lemma, argument: Argument { ..original, stage, assumes }, original }
}

// The assumptions that the argument had, and that the draft doesn't, once each.
pub fn Draft.taken_off(self) -> List<Id> {
  claim every id: Id {
    result.has(id)
      == (@original is some(was) and was.assumes.has(id) and not @argument.assumes.has(id))
  }

  original = @original else return []
  Set.of(original.assumes).keys().filter(id => not @argument.assumes.has(id))
}

// It asks even if another tab has changed the original, since the draft is then saved beside it.
pub fn Draft.needs_answer(self) -> Bool {
  claim result
    == (@original is some(was)
      and was.stage == :checked
      and @argument.stage == :checked
      and any id in was.assumes { not @argument.assumes.has(id) })

  @original?.stage == :checked and @argument.stage == :checked and not @taken_off().is_empty()
}

// A lemma that wasn't on the first board, and that nothing has been said for or against.
pub spec fn is_new_conjecture(lemma: Lemma, first: Board) -> Bool {
  lemma.id >= first.next_id
    and lemma.arguments.is_empty()
    and not lemma.is_accepted
    and not lemma.is_refuted
}

// Each assumption that's on the board is kept. The rest, and the new ones, each get a new lemma.
pub spec fn keeps_assumptions(draft: Draft, first: Board, assumes: [Id]) -> Bool {
  picked = draft.argument.assumes
  assumes.size == picked.size + draft.new_assumptions.size
    and every at in 0..assumes.size { is_placed(picked, first, assumes, at) }
}

pub spec fn is_placed(picked: [Id], first: Board, assumes: [Id], at: Int) -> Bool {
  require 0 <= at < assumes.size

  if at < picked.size and first.has(picked[at]) {
    assumes[at] == picked[at]
  } else {
    assumes[at] >= first.next_id and every earlier in 0..at { assumes[earlier] != assumes[at] }
  }
}

pub spec fn is_as_drafted(saved: Argument, draft: Draft, first: Board) -> Bool {
  saved.stage == draft.argument.stage
    and keeps_assumptions(draft, first, saved.assumes)
    and saved.title == draft.argument.title.trim()
    and saved.notes == draft.argument.notes.trim()
}

// The lemma has gained the drafted argument. Its marks go if its card was dropped, and the rest
// stays.
pub spec fn is_saved(draft: Draft, first: Board, was: Lemma, now: Lemma) -> Bool {
  now == Lemma {
    ..was,
    arguments: now.arguments,
    is_accepted: was.is_accepted and draft.drop is none,
    is_refuted: was.is_refuted and draft.drop is none,
  }
    and any saved in now.arguments {
      is_as_drafted(saved, draft, first)
        and is_recorded(was.arguments, now.arguments, saved, draft.original)
    }
}

pub fn Draft.save_to(self, edit board: Board) {
  claim if not (old board).has(@lemma) { identical(board, old board) }
  claim every was in old board.lemmas {
    if was.id == @lemma {
      any now in board.lemmas { is_saved(self, old board, was, now) }
    } else {
      board.lemmas.has(was)
    }
  }

  claim every now in board.lemmas { (old board).has(now.id) or is_new_conjecture(now, old board) }

  claim board.main == old board.main

  var lemma = copy (board.get(@lemma) else return)
  finished = Argument {
    title: @argument.title.trim(),
    stage: @argument.stage,
    assumes: @place_assumptions(edit board),
    notes: @argument.notes.trim(),
  }

  spec unsaved = lemma
  lemma.record(finished, original: @original)
  if @drop is not none { lemma.move_to(:stage(lemma.stage())) }
  prove is_saved(self, old board, unsaved, lemma)

  _ = board.put(lemma)
  if @drop is some(drop) { board.reorder(@lemma, drop.before) }
}

// An assumption that was deleted meanwhile comes back as a conjecture, and isn't just dropped.
fn Draft.place_assumptions(self, edit board: Board) -> List<Id> {
  claim keeps_assumptions(self, old board, result)
  claim only_adds_conjectures(old board, board, result)

  spec first = board

  // These are found first, since a conjecture may be given the number of one that was undone.
  gone = @argument.assumes.filter(id => board.get(id) is none)
  var assumes = List<Id>()
  for at, id in @argument.assumes {
    invariant assumes.size == at and only_adds_conjectures(first, board, assumes)
    invariant every done in 0..assumes.size { is_placed(@argument.assumes, first, assumes, done) }

    assumes.push(if gone.has(id) { board.add("What was L{id}") } else { id })
  }

  for at, title in @new_assumptions {
    invariant assumes.size == @argument.assumes.size + at
      and only_adds_conjectures(first, board, assumes)
    invariant every done in 0..assumes.size { is_placed(@argument.assumes, first, assumes, done) }

    assumes.push(board.add(title))
  }

  assumes
}

// The second board is the first with some conjectures added, and has all of these assumptions.
spec fn only_adds_conjectures(first: Board, second: Board, assumes: [Id]) -> Bool {
  first.lemmas.is_prefix_of(second.lemmas)
    and first.next_id <= second.next_id
    and (first.lemmas.is_empty() or second.main == first.main)
    and (every at in first.lemmas.size..second.lemmas.size {
      is_new_conjecture(second.lemmas[at], first)
    })
    and (every id in assumes { second.has(id) })
}
