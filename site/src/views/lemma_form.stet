import ../desk
import ../rules/clashes
import ../rules/edits { Edit, Reply }
import ../rules/lemmas { Lemma }
import ../rules/rewordings { Rewording }
import ../selection
import ../wording
import ./forms { FormDialog, TexField }

pub view LemmaForm(original: Lemma?) {
  live start = original else Lemma { id: 0, title: "" }
  var draft = @start
  var seen = clashes.seen_on(desk.survey.board)
  live heading = if original is some(lemma) {
    "Edit {wording.label(lemma.id)}"
  } else if desk.survey.board.lemmas.is_empty() {
    "The main theorem"
  } else {
    "A new lemma"
  }

  live change: Edit = if original is some(was) {
    :lemma(Rewording.between(was, @draft))
  } else {
    :new_lemma(@draft)
  }

  fn save(reply: Reply) {
    desk.save_edit(copy @change, reply)
    if original is none { selection.select(desk.survey.board.lemmas.last()?.id) }
  }

  <FormDialog
    heading={@heading}
    subject={original?.id}
    seen={@seen}
    is_complete={not @draft.title.is_blank()}
    has_changes={@draft != @start}
    change={@change}
    on.save={save(value)}
  >
    view caution() { <p>"Saving replaces just the fields that you've edited."</p> }
    <label>"Name" <input autofocus autocomplete="off" value={edit @draft.title}/></label>
    <TexField
      label="Statement"
      text={edit @draft.statement}
      placeholder={`Put TeX between dollar signs, as in $x^2 \ge 0$.`}
    />
    <TexField
      label="Notes"
      text={edit @draft.notes}
      placeholder="A source, a counterexample, or who is working on it."
    />
  </FormDialog>
}
