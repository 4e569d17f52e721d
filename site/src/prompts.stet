// Which dialog is open. There's never more than one.
import ./rules/boards { Board }
import ./rules/drafts { Draft }
import ./rules/lemmas { Lemma }

pub type Prompt =
  | new_lemma
  | edit_lemma(Lemma)
  | duplicate(Lemma)
  | argument(Draft)
  | which_argument(Draft)
  | open_file
  | merge_file
  | review(mine: Board, theirs: Board)
  | search
  | help

pub var current: Prompt? = none

pub fn open(take prompt: Prompt) { @current = prompt }

pub fn close() { @current = none }
