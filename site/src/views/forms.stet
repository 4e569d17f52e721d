// What the forms for a lemma and for an argument have in common.
import router
import widgets/dialog
import ../desk
import ../prompts
import ../rules/clashes { Clash, Seen }
import ../rules/lemmas { Id }
import ../wording

// `subject` is the lemma that's being changed, and is none for a new one. If another tab has
// changed it or one of `assumes`, the form shows that and its `caution`, and only "Save anyway"
// saves.
pub view FormDialog(
  heading: Str,
  subject: Id?,
  seen: Seen,
  assumes: [Id] = [],
  is_complete: Bool,
  has_changes: Bool,
  on.save,
  caution: view(),
  children: view(),
) {
  live found: List<Clash> = if subject is some(id) {
    clashes.find(seen, desk.survey.board, id, assumes: assumes)
  } else {
    []
  }

  fn save(accepted: [Clash]) {
    desk.catch_up()
    if @found != accepted { return }
    on.save()
    prompts.close()
  }

  // Escape is easily pressed once too often, so it asks where Cancel doesn't.
  action escape() {
    skip if running

    if has_changes
        and not await dialog.confirm(
          "Discard what you've entered?",
          accept: "Discard",
          decline: "Keep editing",
          is_destructive: true,
        ) {
      return
    }

    prompts.close()
  }

  task guard_changes {
    run while has_changes

    await router.ask_before_leaving("Leave without saving?")
  }

  // A stray click outside an AlertDialog doesn't throw away what has been typed.
  <dialog.AlertDialog aria-label={heading} on.close={escape()}>
    <h2>{heading}</h2>
    <form on.submit={save([])}>
      children()
      if not @found.is_empty() {
        <div class="alert warning" role="alert">
          for at, clash in @found key at { <p>{wording.clash_phrase(clash)}</p> }
          if @found is not [:deleted(_)] {
            caution()
            <button type="button" disabled={not is_complete} on.click={save(copy @found)}>
              "Save anyway"
            </button>
          }
        </div>
      }
      <footer>
        <button type="button" on.click={prompts.close()}>"Cancel"</button>
        <button class="primary" disabled={not is_complete or not @found.is_empty()}>"Save"</button>
      </footer>
    </form>
  </dialog.AlertDialog>
}
