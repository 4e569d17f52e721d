// What the forms for a lemma and for an argument have in common.
import router
import widgets/dialog
import ../desk
import ../keeper
import ../prompts
import ../rules/clashes { Clash, Premise, Seen }
import ../rules/edits { Edit, Reply }
import ../rules/lemmas { Id }
import ../wording
import ./prose { Prose }
import ./questions { Question }

// `subject` is the lemma that's being changed, and is none for a new one. If another tab has
// changed it or one of `assumes`, the form shows that and its `caution`, and only "Save anyway"
// saves.
pub view FormDialog(
  heading: Str,
  subject: Id?,
  seen: Seen,
  assumes: [Id] = [],
  is_complete: Bool,
  has_changes: Bool,
  change: Edit,
  on.save: Reply,
  caution: view(),
  children: view(),
) {
  live found = premise(seen).clashes(desk.survey.board)

  // While the question is open, this has the lemmas as they were when it was asked.
  var asked: Seen? = none

  // A new lemma goes by nothing that's on the board.
  fn premise(then: Seen) -> Premise {
    if subject is some(id) { :subject(then, id, assumes) } else { :cards([]) }
  }

  fn save(accepted: [Clash]) {
    if keeper.clashes_with(premise(seen)) != accepted { return }
    if change.needs_answer(desk.survey.board) {
      @asked = clashes.seen_on(desk.survey.board)
    } else {
      finish(:unasked)
    }
  }

  // After a clash the answer may be about another lemma, so the form comes back with its warning.
  fn answer(reply: Reply) {
    if @asked.take() is some(then) and keeper.clashes_with(premise(then)).is_empty() {
      finish(reply)
    }
  }

  fn finish(reply: Reply) {
    on.save(reply)
    prompts.close()
  }

  // Escape is easily pressed once too often, so it asks where Cancel doesn't.
  action escape() {
    skip if running

    if has_changes
        and not await dialog.confirm(
          "Discard what you've entered?",
          accept: "Discard",
          decline: "Keep editing",
          is_destructive: true,
        ) {
      return
    }

    prompts.close()
  }

  task guard_changes {
    run while has_changes

    await router.ask_before_leaving("Leave without saving?")
  }

  // A stray click outside an AlertDialog doesn't throw away what has been typed.
  <dialog.AlertDialog aria-label={heading} on.close={escape()}>
    <h2>{heading}</h2>
    <form on.submit={save([])}>
      children()
      if not @found.is_empty() {
        <div class="alert warning" role="alert">
          for at, clash in @found key at { <p>{wording.clash_phrase(clash)}</p> }
          if @found is not [:deleted(_)] {
            caution()
            <button type="button" disabled={not is_complete} on.click={save(copy @found)}>
              "Save anyway"
            </button>
          }
        </div>
      }
      <footer>
        <button type="button" on.click={prompts.close()}>"Cancel"</button>
        <button class="primary" disabled={not is_complete or not @found.is_empty()}>"Save"</button>
      </footer>
    </form>
  </dialog.AlertDialog>
  if @asked is not none {
    <Question change={change} on.answer={answer(value)} on.close={@asked = none}/>
  }
}

// Shows its text typeset as well, once there's a dollar sign in it.
pub view TexField(label: Str, edit text: Text, placeholder: Str) {
  <label>{label} <textarea placeholder={placeholder} value={edit @text}></textarea></label>
  if @text.has('$') { <p class="statement preview"><Prose text={@text}/></p> }
}
