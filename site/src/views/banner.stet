// The strip above the board, which says how the main theorem is doing.
import ../desk
import ../rules/lemmas { Lemma }
import ../rules/routes { Step }
import ../selection
import ../wording
import ./badges { StandingBadge, StandingIcon }
import ./prose { Prose }

// The kinds of label on the bridge.
table Plank   | meaning: Str {
  given       | "Given, not proved"
  established | "Established"
  checked     | "Checked, but waiting"
  written     | "Gap: written"
  sketched    | "Gap: sketched"
  conjectured | "Gap: needs an argument"
}

fn plank_for(step: Step) -> Plank {
  match step.stage() {
    _ if step.basis == :given => :given
    :checked => if desk.survey.standings.of(step.id).is_settled() { :established } else { :checked }
    :written => :written
    :sketched => :sketched
    :conjectured => :conjectured
  }
}

pub view Banner(theorem: Lemma) {
  live standing = desk.survey.standings.of(theorem.id)
  live steps =
    desk.survey.plan.route(theorem.id).sorted_by(step => (step.basis != :given, -step.stage().rank))
  live gap_count = desk.survey.gaps(theorem.id).size

  <button
    class="plain banner"
    data-standing={@standing.name}
    on.click={selection.select(theorem.id)}
  >
    <span class="heading">
      <span class="eyebrow">"Main theorem"</span>
      <strong><Prose text={theorem.title}/></strong>
    </span>
    <StandingBadge standing={@standing}/>
    if not theorem.is_refuted {
      <span class="bridge" aria-hidden="true">
        for step in @steps {
          <Label class="plank" kind={plank_for(step)}>{wording.label(step.id)}</Label>
        }
      </span>
      <span class="tally">
        if @gap_count == 0 { "No gaps ∎" } else { "{@gap_count.with_noun("gap", "gaps")} left" }
      </span>
    }
  </button>
  if not theorem.is_refuted { <Legend/> }
}

view Legend() {
  <ul class="route-legend" aria-label="Legend">
    <li>"Its best route:"</li>
    for kind in Plank.all {
      <li>
        <Label class="sample" kind={kind} aria-hidden="true">"L"</Label>
        <span class="meaning">{kind.meaning}</span>
      </li>
    }
  </ul>
}

view Label(kind: Plank, children: view(), ...span) {
  <span data-kind={kind.name} ...>
    if kind == :given { <StandingIcon standing={:given}/> }
    children()
  </span>
}
