import ../desk
import ../rules/clashes
import ../rules/drafts { Draft }
import ../rules/lemmas { Argument, Id, Stage }
import ../rules/surveys { Survey }
import ../wording
import ./assumption_picker { AssumptionPicker }
import ./badges { StandingBadge }
import ./forms { FormDialog, TexField }
import ./prose { Prose }

pub view ArgumentForm(start: Draft) {
  var draft = start
  var query = ""
  var seen = clashes.seen_on(desk.survey.board)

  // Saving without an assumption that's only half entered would make the argument look too strong.
  live can_save = not @draft.argument.title.is_blank() and @query.is_blank()
  live heading = "An argument for {wording.label(start.lemma)}"

  <FormDialog
    heading={@heading}
    subject={start.lemma}
    seen={@seen}
    assumes={@draft.argument.assumes}
    is_complete={@can_save}
    has_changes={@draft != start or not @query.is_blank()}
    change={:argument(@draft)}
    on.save={desk.save_edit(:argument(@draft), value)}
  >
    view caution() {
      if start.original is some(original)
          and desk.survey.board.get(start.lemma) is some(lemma)
          and not lemma.arguments.has(original) {
        <p>"This argument isn't there as it was, so saving adds it as another."</p>
      }
    }
    <Subject id={start.lemma}/>
    <label>
      "Name"
      <input
        autofocus
        autocomplete="off"
        placeholder="Induction on n"
        value={edit @draft.argument.title}
      />
    </label>
    <AssumptionPicker draft={edit @draft} query={edit @query} seen={edit @seen}/>
    <TexField
      label="How it goes"
      text={edit @draft.argument.notes}
      placeholder="The main idea, or where it's written down."
    />
    <div class="segmented" role="group" aria-label="Stage">
      for stage in Stage.all {
        <button
          type="button"
          aria-pressed={@draft.argument.stage == stage}
          on.click={@draft.argument.stage = stage}
        >
          {stage.label}
        </button>
      }
    </div>
    <Forecast draft={@draft}/>
  </FormDialog>
}

// What the argument is for, as the board has it now.
view Subject(id: Id) {
  lemma = desk.survey.board.get(id) else return

  <div class="subject">
    <h3><Prose text={lemma.title}/></h3>
    if not lemma.statement.is_empty() { <p class="statement"><Prose text={lemma.statement}/></p> }
  </div>
}

// Says what saving would do, so that a circle is noticed as it's being drawn.
view Forecast(draft: Draft) {
  // The words make no difference, and leaving them out saves surveying the board at each keystroke.
  live wordless = Draft { ..draft, argument: Argument { ..draft.argument, title: "", notes: "" } }
  live outcome = survey_after(@wordless)

  <p class="forecast row" role="status">
    <span>"Where {wording.label(draft.lemma)} will stand:"</span>
    <StandingBadge standing={@outcome.standings.of(draft.lemma)}/>
    if @outcome.worth(draft.lemma, @wordless.argument).flaw is some(flaw) {
      <strong class="warning">{wording.flaw_phrase(flaw)}</strong>
    }
  </p>
}

fn survey_after(draft: Draft) -> Survey {
  var board = copy desk.survey.board
  draft.save_to(edit board)
  Survey(board)
}
