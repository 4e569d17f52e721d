// The board that's open, what follows from it, and the changes that the page makes to it.
import widgets/toasts
import ./example
import ./keeper
import ./rules/boards { Board }
import ./rules/combinations { Combination }
import ./rules/drafts { Draft }
import ./rules/edits { Edit, Reply }
import ./rules/lemmas { Argument, Id, Lane, Lemma }
import ./rules/surveys { Survey }

pub live survey = Survey(keeper.current)
pub live main_theorem = find(@survey.board.main)
pub live is_example = keeper.current == example.prime_number_theorem()

pub fn find(id: Id?) -> Lemma? { @survey.board.get(try id) }

pub fn move_card(id: Id, lane: Lane, before: Id?) {
  keeper.change(board => board.move_card(id, lane, before))
}

pub fn set_main(id: Id) { keeper.change(board => board.set_main(id)) }

pub fn change_lemma(id: Id, make_change: pure fn(edit Lemma)) {
  keeper.change(board => board.change(id, make_change))
  warn_if_gone(id)
}

pub fn save_edit(change: Edit, reply: Reply) {
  keeper.change(board => change.save_to(edit board, reply))
  if change.subject() is some(id) { warn_if_gone(id) }
}

// For a change of stage, which takes no assumption off and so has no question.
pub fn save_argument(draft: Draft) { save_edit(:argument(draft), :unasked) }

pub fn delete_lemma(id: Id) { keeper.change(board => board.delete(id)) }

pub fn delete_argument(id: Id, argument: Argument) {
  change_lemma(id, lemma => lemma.discard(argument))
}

pub fn combine(combination: Combination) { keeper.change(board => combination.save_to(edit board)) }

pub fn open(other: Board) { keeper.change(board => board = copy other) }

// Saves nothing, and returns false, if the board is no longer the one that was reviewed.
pub fn merge(reviewed: Board, merged: Board) -> Bool {
  if not keeper.clashes_with(:board(reviewed)).is_empty() { return false }
  keeper.change(board => if board == reviewed { board = copy merged })
  keeper.current == merged
}

fn warn_if_gone(id: Id) {
  if find(id) is none {
    toasts.show("That lemma was deleted in another tab.", kind: :error)
  }
}
