// The strip above the board, which says how the main theorem is doing.
import ../desk
import ../rules/lemmas { Lemma }
import ../wording
import ./badges { StandingBadge }
import ./prose { Prose }

pub view Banner(theorem: Lemma) {
  live standing = desk.survey.standings.of(theorem.id)
  live steps = desk.survey.plan.route(theorem.id).sorted_by(step => -step.stage().rank)
  live gap_count = desk.survey.gaps(theorem.id).size

  <button class="plain banner" data-standing={@standing.name} on.click={desk.select(theorem.id)}>
    <span class="heading">
      <span class="eyebrow">"Main theorem"</span>
      <strong><Prose text={theorem.title}/></strong>
    </span>
    <StandingBadge standing={@standing}/>
    if not theorem.is_refuted {
      <span class="bridge" aria-hidden="true">
        for step in @steps {
          <span
            class="plank"
            class.settled={desk.survey.standings.of(step.id).is_settled()}
            data-stage={step.stage().name}
          >
            {wording.label(step.id)}
          </span>
        }
      </span>
      <span class="tally">
        if @gap_count == 0 { "No gaps ∎" } else { "{@gap_count.with_noun("gap", "gaps")} left" }
      </span>
    }
  </button>
}
