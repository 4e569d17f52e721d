// The phrases in which the page explains what it has worked out.
import ./rules/clashes { Clash }
import ./rules/flaws { Flaw }
import ./rules/lemmas { Argument, Id, Lane, Lemma }
import ./rules/routes { Step }
import ./rules/standings { Standing }
import ./rules/surveys { Survey, Worth }

pub fn label(id: Id) -> Text { "L{id}" }

pub fn full_name(id: Id, title: Str) -> Text { "{label(id)} {title}" }

pub fn labels(ids: [Id]) -> Text {
  names = ids.map(label)
  if names.size < 2 { return names.join("") }
  "{names[..names.size - 1].join(", ")} and {names[names.size - 1]}"
}

pub fn lane_name(lane: Lane) -> Text {
  match lane {
    :stage(stage) => stage.label
    :refuted => "Refuted"
    :given => "Given"
  }
}

pub fn lane_hint(lane: Lane) -> Str {
  match lane {
    :stage(:conjectured) => "No argument yet"
    :stage(:sketched) => "There's an outline"
    :stage(:written) => "Written out in full"
    :stage(:checked) => "Read line by line"
    :refuted => "Shown to be false"
    :given => "Accepted without proof"
  }
}

pub fn flaw_phrase(flaw: Flaw) -> Text {
  match flaw {
    :only_an_idea => "Only an idea so far"
    :assumes_refuted(ids) => "Assumes refuted {labels(ids)}"
    :circular(ids) => "Circular through {labels(ids)}"
    :partly_circular(ids) => "Partly circular through {labels(ids)}"
  }
}

// A form's warning. A question that has no form is refused in the words of refusals.stet.
pub fn clash_phrase(clash: Clash) -> Text {
  match clash {
    :deleted(id) => "Another tab has deleted {label(id)}. This can be saved if it's brought back."
    :renamed(id, title) => "Another tab has changed the board, and {label(id)} is now “{title}”."
    :changed(id) => "Another tab has changed {label(id)} since you saw it."
    :another_board => "Another tab has changed the board."
  }
}

pub fn arguments_lost(count: Size) -> Text {
  match count {
    0 => "No arguments go with it."
    1 => "1 argument goes with it."
    else => "{count} arguments go with it."
  }
}

// Why a lemma stands where it does, in few enough words for its card.
pub fn reason(survey: Survey, lemma: Lemma) -> Text? {
  if survey.is_contradicted(lemma) { return "Conflicts with its own proof" }
  if lemma.lane() is not :stage(_) { return none }
  if survey.plan.basis(lemma.id) is :argument(argument) {
    weakest = survey.weakest_links(argument)
    return if weakest.is_empty() { "By “{argument.title}”" } else { "Waits on {labels(weakest)}" }
  }

  match lemma.arguments.filter_map(argument => survey.flaws.of(lemma.id, argument)) {
    [] => none
    [flaw] => flaw_phrase(flaw)
    _ if lemma.stage() == :conjectured => "Only ideas so far"
    else => "No argument for it holds"
  }
}

pub table meaning(standing: Standing) -> Str {
  :refuted     => "It has been marked false, so no argument can rest on it."
  :unproved    => "Every route to it runs into a circle or a refutation. It may still be true."
  :hopeful     => "It's a conjecture, or its best route rests on one."
  :sketched    => "A whole route to it is at least sketched."
  :written     => "A whole route to it is written, but not all of that is checked."
  :established => "A checked argument proves it from what's established or given."
  :given       => "It's accepted without proof, and arguments may rest on it."
}

// What one argument does for its lemma.
pub fn worth(survey: Survey, argument: Argument, found: Worth) -> Text {
  earned = found.standing
  if found.flaw is some(:partly_circular(ids)) {
    return "{earned.label}: partly circular through {labels(ids)}"
  }

  if found.flaw is some(flaw) { return flaw_phrase(flaw) }
  if earned == :established { return "A complete proof" }
  weakest = survey.weakest_links(argument)
  if weakest.is_empty() { earned.label } else { "{earned.label}: waits on {labels(weakest)}" }
}

// What would close a gap.
pub fn remedy(survey: Survey, gap: Step, lemma: Lemma) -> Text {
  match gap.basis {
    :argument(argument) if argument.stage == :written => "Check “{argument.title}”"
    :argument(argument) => "Write out and check “{argument.title}”"
    _ if lemma.stage() == :conjectured => "Find an argument"
    else => repair(survey, lemma)
  }
}

fn repair(survey: Survey, lemma: Lemma) -> Text {
  for argument in lemma.arguments {
    if survey.flaws.of(lemma.id, argument) is some(:circular(ids)) {
      return "Find a new argument, or break the circle through {labels(ids)}"
    }
  }

  "Find a new argument, since none of its own holds"
}
