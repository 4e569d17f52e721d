// The phrases in which the page explains what it has worked out.
import ./rules/flaws { Flaw }
import ./rules/lemmas { Id, Lane, Lemma }
import ./rules/surveys { Survey }

pub fn label(id: Id) -> Text { "L{id}" }

pub fn labels(ids: [Id]) -> Text {
  names = ids.map(label)
  if names.size < 2 { return names.join("") }
  "{names[..names.size - 1].join(", ")} and {names[names.size - 1]}"
}

pub fn lane_name(lane: Lane) -> Text {
  match lane {
    :stage(stage) => stage.label
    :refuted => "Refuted"
    :given => "Given"
  }
}

pub fn lane_hint(lane: Lane) -> Str {
  match lane {
    :stage(:conjectured) => "No argument yet"
    :stage(:sketched) => "There's an outline"
    :stage(:written) => "Written out in full"
    :stage(:checked) => "Read line by line"
    :refuted => "Shown to be false"
    :given => "Accepted without proof"
  }
}

pub fn flaw_phrase(flaw: Flaw) -> Text {
  match flaw {
    :only_an_idea => "Only an idea so far"
    :assumes_refuted(ids) => "Assumes refuted {labels(ids)}"
    :circular(ids) => "Circular through {labels(ids)}"
  }
}

// Why a lemma stands where it does, in few enough words for its card.
pub fn reason(survey: Survey, lemma: Lemma) -> Text? {
  if survey.is_contradicted(lemma) { return "Conflicts with its own proof" }
  if lemma.lane() is not :stage(_) { return none }
  if survey.plan.basis(lemma.id) is :argument(argument) {
    weakest = survey.weakest_links(argument)
    return if weakest.is_empty() { "By “{argument.title}”" } else { "Waits on {labels(weakest)}" }
  }

  match lemma.arguments.filter_map(argument => survey.flaws.of(lemma.id, argument)) {
    [] => none
    [flaw] => flaw_phrase(flaw)
    _ if lemma.stage() == :conjectured => "Only ideas so far"
    else => "No argument for it holds"
  }
}
