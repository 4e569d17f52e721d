// Deletes a lemma or an argument, once the person has agreed to it.
import widgets/dialog
import widgets/toasts
import ./desk
import ./keeper
import ./refusals
import ./rules/lemmas { Argument, Id }
import ./wording

pub action ask_about_lemma(id: Id) {
  skip if running

  board = keeper.newest()
  lemma = board.get(id) else return refusals.report(:delete, :deleted(id))
  if is_needed(id) { return }
  if not await dialog.confirm(
    "Delete {wording.label(id)}, “{lemma.title}”?",
    detail: wording.arguments_lost(lemma.arguments.size),
    accept: "Delete",
    is_destructive: true,
  ) {
    return
  }

  if refusals.refuses(:delete, :cards([lemma])) or is_needed(id) { return }
  desk.delete_lemma(id)
  toasts.show("{wording.label(id)} was deleted.")
}

pub action ask_about_argument(id: Id, argument: Argument) {
  skip if running

  if not await dialog.confirm(
    "Delete the argument “{argument.title}”?",
    accept: "Delete",
    is_destructive: true,
  ) {
    return
  }

  if refusals.refuses(:delete, :argument(id, argument)) { return }
  desk.delete_argument(id, argument)
}

// If another lemma assumes this one, it says so.
fn is_needed(id: Id) -> Bool {
  users = desk.survey.board.users_of(id).map(user => user.id)
  if users.is_empty() { return false }
  toasts.show(
    "{wording.label(id)} can't be deleted while it's assumed by {wording.labels(users)}.",
    kind: :warning,
  )
  true
}
