// Deletes a lemma or an argument, once the person has agreed to it.
import widgets/dialog
import widgets/toasts
import ./desk
import ./rules/lemmas { Argument, Id }
import ./wording

pub action ask_about_lemma(id: Id) {
  skip if running

  desk.catch_up()
  lemma = copy (desk.survey.board.get(id) else return report_change(id))
  if refuses(id) { return }
  if not await dialog.confirm(
    "Delete {wording.label(id)}, “{lemma.title}”?",
    detail: wording.arguments_lost(lemma.arguments.size),
    accept: "Delete",
    is_destructive: true,
  ) {
    return
  }

  desk.catch_up()
  if desk.survey.board.get(id) != lemma { return report_change(id) }
  if refuses(id) { return }
  desk.delete_lemma(id)
  toasts.show("{wording.label(id)} was deleted.")
}

pub action ask_about_argument(id: Id, argument: Argument) {
  skip if running

  if not await dialog.confirm(
    "Delete the argument “{argument.title}”?",
    accept: "Delete",
    is_destructive: true,
  ) {
    return
  }

  desk.catch_up()
  if desk.survey.board.get(id)?.arguments.has(argument) != true { return report_change(id) }
  desk.delete_argument(id, argument)
}

// If another lemma assumes this one, it says so.
fn refuses(id: Id) -> Bool {
  users = desk.survey.board.users_of(id).map(user => user.id)
  if users.is_empty() { return false }
  toasts.show(
    "{wording.label(id)} can't be deleted while it's assumed by {wording.labels(users)}.",
    kind: :warning,
  )
  true
}

fn report_change(id: Id) {
  toasts.show(
    "Another tab has changed {wording.label(id)}, so nothing was deleted.",
    kind: :warning,
  )
}
