// What a form saves, and what the reply to its question does to all that was vouched for.
import ./boards { Board }
import ./drafts { Draft }
import ./lemmas { Id, Lemma }
import ./rewordings { Rewording }

// Of a new lemma, only the words are used.
pub type Edit = new_lemma(Lemma) | lemma(Rewording) | argument(Draft)

pub type Reply =
  | unasked    // Nothing was at stake, so there was no question.
  | keep       // "Same claim" or "Still checked". Every check stands.
  | take_back  // "New claim" or "Back to Written". The checks at stake go back to Written.

// The lemma that it changes, if that's on the board already.
pub fn Edit.subject(self) -> Id? {
  match self {
    :new_lemma(_) => none
    :lemma(rewording) => rewording.lemma
    :argument(draft) => draft.lemma
  }
}

pub fn Edit.needs_answer(self, board: Board) -> Bool {
  match self {
    :new_lemma(_) => false
    :lemma(rewording) => rewording.needs_answer(board)
    :argument(draft) => draft.needs_answer()
  }
}

pub fn Edit.save_to(self, edit board: Board, reply: Reply) {
  match self {
    :new_lemma(typed) => {
      (title, statement, notes) = (typed.title.trim(), typed.statement.trim(), typed.notes.trim())
      _ = board.add(title, statement: statement, notes: notes)
    }
    :lemma(rewording) => rewording.save_to(edit board, is_new_claim: reply == :take_back)
    :argument(draft) => {
      var answered = copy draft
      if reply == :take_back { answered.argument.stage = :written }
      answered.save_to(edit board)
    }
  }
}
