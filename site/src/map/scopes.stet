// What the map draws, which is the whole board or one lemma's best route.
import ../rules/lemmas { Argument, Id, Lemma }
import ../rules/surveys { Survey }

// Each lemma that's drawn, with the positions of those of its arguments that are.
pub type Scope = Map<Id, List<Size>>

pub fn whole(survey: Survey) -> Scope {
  Map.of(survey.board.lemmas, lemma => (lemma.id, positions(lemma, _ => true)))
}

pub fn route(survey: Survey, goal: Id) -> Scope {
  bases = Map.of(survey.plan.route(goal), step => (step.id, step.basis))
  Map.of(
    survey.board.lemmas.filter(lemma => bases.has(lemma.id)),
    lemma => (lemma.id, positions(lemma, argument => bases[lemma.id] == :argument(argument))),
  )
}

fn positions(lemma: Lemma, is_drawn: fn(Argument) -> Bool) -> List<Size> {
  var found = List<Size>()
  for at, argument in lemma.arguments {
    if is_drawn(argument) { found.push(at) }
  }

  found
}
