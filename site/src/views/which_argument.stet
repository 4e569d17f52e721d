// Asks which of a lemma's arguments has taken its card forward.
import widgets/dialog
import ../desk
import ../moves
import ../prompts
import ../refusals
import ../rules/clashes
import ../rules/drafts { Draft }
import ../rules/lemmas { Argument, Id }
import ../wording
import ./prose { Prose }

pub view WhichArgument(blank: Draft) {
  live question =
    "Which argument for {wording.label(blank.lemma)} is now {blank.argument.stage.name}?"
  var seen = clashes.seen_on(desk.survey.board)
  live choices = @seen.get(blank.lemma)?.arguments else []

  fn choose(argument: Argument) {
    if not refuses(argument.assumes) { moves.advance(argument, blank) }
    prompts.close()
  }

  fn write_another() {
    if refuses([]) { prompts.close() } else { prompts.open(:argument(blank)) }
  }

  fn refuses(assumes: [Id]) -> Bool {
    refusals.refuses(:save, :subject(@seen, blank.lemma, assumes))
  }

  <dialog.Dialog aria-label={@question} on.close={prompts.close()}>
    <h2>{@question}</h2>
    <div class="choices">
      for at, argument in @choices key at {
        <button class="choice" on.click={choose(argument)}>
          <strong><Prose text={argument.title}/></strong>
          <small class="muted">
            "{argument.stage.label}, and assumes "
            if argument.assumes.is_empty() {
              "nothing"
            } else {
              "{wording.labels(argument.assumes)}"
            }
          </small>
        </button>
      }
    </div>
    <footer>
      <button on.click={prompts.close()}>"Cancel"</button>
      <button on.click={write_another()}>"A new argument"</button>
    </footer>
  </dialog.Dialog>
}
