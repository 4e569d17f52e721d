// Asks which of a lemma's arguments has taken its card forward.
import widgets/dialog
import ../desk
import ../moves
import ../prompts
import ../rules/drafts { Draft }
import ../rules/lemmas { Argument }
import ../wording
import ./prose { Prose }

pub view WhichArgument(blank: Draft) {
  live question =
    "Which argument for {wording.label(blank.lemma)} is now {blank.argument.stage.name}?"
  live choices = desk.survey.board.get(blank.lemma)?.arguments else []

  fn choose(argument: Argument) {
    moves.advance(argument, blank)
    prompts.close()
  }

  <dialog.Dialog aria-label={@question} on.close={prompts.close()}>
    <h2>{@question}</h2>
    <div class="choices">
      for at, argument in @choices key at {
        <button class="choice" on.click={choose(argument)}>
          <strong><Prose text={argument.title}/></strong>
          <small class="muted">
            "{argument.stage.label}, and assumes "
            if argument.assumes.is_empty() {
              "nothing"
            } else {
              "{wording.labels(argument.assumes)}"
            }
          </small>
        </button>
      }
    </div>
    <footer>
      <button on.click={prompts.close()}>"Cancel"</button>
      <button on.click={prompts.open(:argument(blank))}>"A new argument"</button>
    </footer>
  </dialog.Dialog>
}
