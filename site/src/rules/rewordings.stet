// An edit to a lemma's words, which may mend a typo or make another claim altogether.
import ./boards { Board, is_reopening }
import ./lemmas { Argument, Id, Lemma }
import ./texts { is_same_text }

// A field that wasn't edited is none, and keeps what another tab may have put in it.
pub data Rewording { lemma: Id, title: Text? = none, statement: Text? = none, notes: Text? = none }

// Something that was vouched for while the lemma had its old words.
pub type Stake = acceptance | refutation | check(Id, Argument)

pub fn Rewording.between(was: Lemma, typed: Lemma) -> Rewording {
  Rewording {
    lemma: was.id,
    title: edited(was.title, typed.title.trim()),
    statement: edited(was.statement, typed.statement.trim()),
    notes: edited(was.notes, typed.notes.trim()),
  }
}

fn edited(was: Str, now: Str) -> Text? {
  if now == was { none } else { Text(now) }
}

pub fn Rewording.applied_to(self, take lemma: Lemma) -> Lemma {
  if lemma.id != @lemma { return lemma }
  Lemma {
    ..lemma,
    title: @title else lemma.title,
    statement: @statement else lemma.statement,
    notes: @notes else lemma.notes,
  }
}

// A lemma that has no statement claims what its name says.
pub fn Rewording.restates(self, board: Board) -> Bool {
  was = board.get(@lemma) else return false
  now = @applied_to(was)
  not is_same_text(now.statement, was.statement)
    or (is_same_text(was.statement, "") and not is_same_text(now.title, was.title))
}

spec fn is_at_stake(stake: Stake, lemma: Lemma, id: Id) -> Bool {
  match stake {
    :acceptance => lemma.id == id and lemma.is_accepted
    :refutation => lemma.id == id and lemma.is_refuted
    :check(owner, argument) => owner == lemma.id
      and lemma.arguments.has(argument)
      and argument.stage == :checked
      and (owner == id or argument.assumes.has(id))
  }
}

// The lemma's own come first.
pub fn stakes(board: Board, id: Id) -> List<Stake> {
  claim every stake: Stake {
    result.has(stake) == any lemma in board.lemmas { is_at_stake(stake, lemma, id) }
  }

  board.lemmas.sorted_by(lemma => lemma.id != id).flat_map(lemma => stakes_on(lemma, id))
}

fn stakes_on(lemma: Lemma, id: Id) -> List<Stake> {
  claim every stake: Stake { result.has(stake) == is_at_stake(stake, lemma, id) }

  var marks = List<Stake>()
  if lemma.id == id and lemma.is_accepted { marks.push(:acceptance) }
  if lemma.id == id and lemma.is_refuted { marks.push(:refutation) }
  checked = lemma.arguments.filter(argument => argument.was_checked_against(id, lemma.id))
  marks + checked.map(argument => Stake.check(lemma.id, argument))
}

pub fn Rewording.needs_answer(self, board: Board) -> Bool {
  @restates(board) and not stakes(board, @lemma).is_empty()
}

pub fn Rewording.save_to(self, edit board: Board, is_new_claim: Bool) {
  claim board.lemmas.size == (old board.lemmas).size and board.main == old board.main
  claim every at, was in old board.lemmas {
    board.lemmas[at].words()
      == if was.id == @lemma {
        (@title else was.title, @statement else was.statement, @notes else was.notes)
      } else {
        was.words()
      }
  }

  claim if is_new_claim {
    is_reopening(old board, board, @lemma)
  } else {
    every at, now in board.lemmas {
      now == Lemma {
        ..(old board.lemmas)[at],
        title: now.title,
        statement: now.statement,
        notes: now.notes,
      }
    }
  }

  board.change(@lemma, lemma => lemma = @applied_to(lemma))
  if is_new_claim { board.reopen(@lemma) }
}
