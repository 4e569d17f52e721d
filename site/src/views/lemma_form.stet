import widgets/dialog
import ../desk
import ../prompts
import ../rules/lemmas { Id, Lemma }
import ../wording
import ./prose { Prose }

pub view LemmaForm(original: Lemma?) {
  var draft = original else Lemma { id: 0, title: "" }
  live heading = if original is some(lemma) {
    "Edit {wording.label(lemma.id)}"
  } else if desk.survey.board.lemmas.is_empty() {
    "The main theorem"
  } else {
    "A new lemma"
  }

  fn save() {
    (title, statement, notes) =
      (Text(@draft.title.trim()), Text(@draft.statement.trim()), Text(@draft.notes.trim()))
    if original is some(lemma) {
      desk.change_lemma(lemma.id, it => it = Lemma { ..it, title, statement, notes })
    } else {
      desk.change(board => _ = board.add(title, statement: statement, notes: notes))
      desk.select(desk.survey.board.lemmas.last()?.id)
    }

    prompts.close()
  }

  // A stray click outside an AlertDialog doesn't throw away what has been typed.
  <dialog.AlertDialog aria-label={@heading} on.close={prompts.close()}>
    <h2>{@heading}</h2>
    <form on.submit={save()}>
      <label>"Name" <input autofocus autocomplete="off" value={edit @draft.title}/></label>
      <TexField
        label="Statement"
        text={edit @draft.statement}
        placeholder={`Put TeX between dollar signs, as in $x^2 \ge 0$.`}
      />
      <TexField
        label="Notes"
        text={edit @draft.notes}
        placeholder="A source, a counterexample, or who is working on it."
      />
      if original is some(lemma) { <RenameWarning id={lemma.id}/> }
      <footer>
        <button type="button" on.click={prompts.close()}>"Cancel"</button>
        <button class="primary" disabled={@draft.title.is_blank()}>"Save"</button>
      </footer>
    </form>
  </dialog.AlertDialog>
}

pub view TexField(label: Str, edit text: Text, placeholder: Str) {
  <label>{label} <textarea placeholder={placeholder} value={edit @text}></textarea></label>
  if @text.has('$') { <p class="statement preview"><Prose text={@text}/></p> }
}

// A form knows its lemma by number, which may be another lemma's once another tab opens a board.
pub view RenameWarning(id: Id) {
  var first_title: Text? = desk.survey.board.get(id)?.title

  if desk.survey.board.get(id) is some(lemma) and lemma.title != @first_title {
    <p class="alert warning" role="alert">
      "Another tab has changed the board, and {wording.label(id)} is now “{lemma.title}”."
    </p>
  }
}
