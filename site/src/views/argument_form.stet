import widgets/dialog
import ../desk
import ../prompts
import ../rules/drafts { Draft }
import ../rules/lemmas { Argument, Stage }
import ../rules/surveys { Survey }
import ../wording
import ./assumption_picker { AssumptionPicker }
import ./badges { StandingBadge }
import ./lemma_form { RenameWarning, TexField }

pub view ArgumentForm(start: Draft) {
  var draft = start
  var query = ""

  // Saving without an assumption that's only half entered would make the argument look too strong.
  live can_save = not @draft.argument.title.is_blank() and @query.is_blank()
  live heading = "An argument for {wording.label(start.lemma)}"

  fn save() {
    desk.save_argument(copy @draft)
    prompts.close()
  }

  <dialog.AlertDialog aria-label={@heading} on.close={prompts.close()}>
    <h2>{@heading}</h2>
    <form on.submit={save()}>
      <label>
        "Name"
        <input
          autofocus
          autocomplete="off"
          placeholder="Induction on n"
          value={edit @draft.argument.title}
        />
      </label>
      <AssumptionPicker draft={edit @draft} query={edit @query}/>
      <TexField
        label="How it goes"
        text={edit @draft.argument.notes}
        placeholder="The main idea, or where it's written down."
      />
      <div class="segmented" role="group" aria-label="Stage">
        for stage in Stage.all {
          <button
            type="button"
            aria-pressed={@draft.argument.stage == stage}
            on.click={@draft.argument.stage = stage}
          >
            {stage.label}
          </button>
        }
      </div>
      <Forecast draft={@draft}/>
      <RenameWarning id={start.lemma}/>
      <footer>
        <button type="button" on.click={prompts.close()}>"Cancel"</button>
        <button class="primary" disabled={not @can_save}>"Save"</button>
      </footer>
    </form>
  </dialog.AlertDialog>
}

// Says what saving would do, so that a circle is noticed as it's being drawn.
view Forecast(draft: Draft) {
  // The words make no difference, and leaving them out saves surveying the board at each keystroke.
  live wordless = Draft { ..draft, argument: Argument { ..draft.argument, title: "", notes: "" } }
  live outcome = survey_after(@wordless)

  <p class="forecast row" role="status">
    <span>"Where {wording.label(draft.lemma)} will stand:"</span>
    <StandingBadge standing={@outcome.standings.of(draft.lemma)}/>
    if @outcome.worth(draft.lemma, @wordless.argument).flaw is some(flaw) {
      <strong class="warning">{wording.flaw_phrase(flaw)}</strong>
    }
  </p>
}

fn survey_after(draft: Draft) -> Survey {
  var board = copy desk.survey.board
  draft.save_to(edit board)
  Survey(board)
}
