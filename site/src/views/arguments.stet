// A lemma's arguments, each with what it assumes and what it's worth.
import icons { Icon }
import widgets/menus
import ../deletions
import ../desk
import ../prompts
import ../rules/drafts { Draft }
import ../rules/lemmas { Argument, Id, Lemma, Stage }
import ../wording
import ./links { LemmaLink }
import ./prose { Prose }

pub view Arguments(lemma: Lemma) {
  live best = desk.survey.plan.basis(lemma.id)

  <section class="arguments">
    <h3 class="eyebrow">"Arguments"</h3>
    for at, argument in lemma.arguments key at {
      <Entry
        id={lemma.id}
        argument={argument}
        is_best={lemma.arguments.size > 1 and @best == :argument(argument)}
      />
    }
    <button on.click={prompts.open(:argument(Draft.blank(lemma.id, :sketched)))}>
      <Icon name={icons.plus}/>"Add an argument"
    </button>
  </section>
}

view Entry(id: Id, argument: Argument, is_best: Bool) {
  live worth = desk.survey.worth(id, argument)

  <article class="argument" data-standing={@worth.standing.name}>
    <header>
      <h4><Prose text={argument.title}/></h4>
      <Controls id={id} argument={argument}/>
    </header>
    if not argument.notes.is_empty() { <p class="statement"><Prose text={argument.notes}/></p> }
    <div>
      <small class="muted">
        if argument.assumes.is_empty() { "Assumes nothing" } else { "Assumes" }
      </small>
      for at, assumed in argument.assumes key at { <LemmaLink id={assumed}/> }
    </div>
    <footer>
      <span class="worth">{wording.worth(desk.survey, argument, @worth)}</span>
      if is_best { <span class="best">"Best route"</span> }
    </footer>
  </article>
}

view Controls(id: Id, argument: Argument) {
  <select
    aria-label="Stage of {argument.title}"
    value={argument.stage}
    on.change={desk.save_argument(Draft.revising(id, argument, value))}
  >
    for stage in Stage.all { <option value={stage.name}>{stage.label}</option> }
  </select>
  <menus.Menu class="ghost icon small" aria-label="More for {argument.title}">
    view label() { <Icon name={icons.ellipsis}/> }
    <menus.MenuItem
      on.click={prompts.open(:argument(Draft.revising(id, argument, argument.stage)))}
    >
      "Edit argument"
    </menus.MenuItem>
    <menus.MenuItem on.click={deletions.ask_about_argument(id, argument)}>
      "Delete argument"
    </menus.MenuItem>
  </menus.Menu>
}
