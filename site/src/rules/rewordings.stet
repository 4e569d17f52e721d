// An edit to a lemma's words, which may mend a typo or make another claim altogether.
import unicode
import ./boards { Board }
import ./lemmas { Argument, Id, Lemma }

// A field that wasn't edited is none, and keeps what another tab may have put in it.
pub data Rewording { lemma: Id, title: Text? = none, statement: Text? = none, notes: Text? = none }

// Something that was vouched for while the lemma had its old words.
pub type Stake = acceptance | refutation | check(Id, Argument)

pub fn Rewording.between(was: Lemma, typed: Lemma) -> Rewording {
  Rewording {
    lemma: was.id,
    title: edited(was.title, typed.title.trim()),
    statement: edited(was.statement, typed.statement.trim()),
    notes: edited(was.notes, typed.notes.trim()),
  }
}

fn edited(was: Str, now: Str) -> Text? {
  if now == was { none } else { Text(now) }
}

pub fn Rewording.applied_to(self, take lemma: Lemma) -> Lemma {
  if lemma.id != @lemma { return lemma }
  Lemma {
    ..lemma,
    title: @title else lemma.title,
    statement: @statement else lemma.statement,
    notes: @notes else lemma.notes,
  }
}

// A lemma that has no statement claims what its name says.
pub fn Rewording.restates(self, board: Board) -> Bool {
  was = board.get(@lemma) else return false
  now = @applied_to(was)
  statement = unicode.trim(was.statement)
  unicode.trim(now.statement) != statement
    or (statement.is_empty() and unicode.trim(now.title) != unicode.trim(was.title))
}

// The lemma's own come first.
pub fn stakes(board: Board, id: Id) -> List<Stake> {
  var found = List<Stake>()
  for lemma in board.lemmas.sorted_by(lemma => lemma.id != id) {
    if lemma.id == id and lemma.is_accepted { found.push(:acceptance) }
    if lemma.id == id and lemma.is_refuted { found.push(:refutation) }
    for argument in lemma.arguments {
      if argument.was_checked_against(id, lemma.id) { found.push(:check(lemma.id, argument)) }
    }
  }

  found
}

pub fn Rewording.needs_answer(self, board: Board) -> Bool {
  @restates(board) and not stakes(board, @lemma).is_empty()
}

pub fn Rewording.save_to(self, edit board: Board, is_new_claim: Bool) {
  board.change(@lemma, lemma => lemma = @applied_to(lemma))
  if is_new_claim { board.reopen(@lemma) }
}
