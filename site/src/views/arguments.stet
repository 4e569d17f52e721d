// A lemma's arguments, each with what it assumes and what it's worth.
import ../desk
import ../rules/lemmas { Argument, Id, Lemma }
import ../rules/standings { Standing }
import ../wording
import ./links { LemmaLink }
import ./prose { Prose }

pub view Arguments(lemma: Lemma) {
  live best = desk.survey.plan.basis(lemma.id)

  <section class="arguments">
    <h3 class="eyebrow">"Arguments"</h3>
    if lemma.arguments.is_empty() { <p class="muted">"None has been recorded."</p> }
    for at, argument in lemma.arguments key at {
      <Entry
        id={lemma.id}
        argument={argument}
        is_best={lemma.arguments.size > 1 and @best == :argument(argument)}
      />
    }
  </section>
}

view Entry(id: Id, argument: Argument, is_best: Bool) {
  live is_flawed = desk.survey.flaws.of(id, argument) is not none
  live earned = if @is_flawed { Standing.unproved } else { desk.survey.standings.through(argument) }

  <article class="argument" data-standing={@earned.name}>
    <header>
      <h4><Prose text={argument.title}/></h4>
      <span class="muted">{argument.stage.label}</span>
    </header>
    if not argument.notes.is_empty() { <p class="statement"><Prose text={argument.notes}/></p> }
    <div>
      <small class="muted">
        if argument.assumes.is_empty() { "Assumes nothing" } else { "Assumes" }
      </small>
      for at, assumed in argument.assumes key at { <LemmaLink id={assumed}/> }
    </div>
    <footer>
      <span class="worth">{wording.worth(desk.survey, id, argument)}</span>
      if is_best { <span class="best">"Best route"</span> }
    </footer>
  </article>
}
