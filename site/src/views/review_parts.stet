// The parts that the review's lists have in common.
import ../rules/boards { Board }
import ../rules/lemmas { Argument, Id }
import ../rules/merges { Merge }
import ../wording
import ./mentions { Mention, Name }
import ./sides { Passage }

pub view Group(heading: Str, children: view(), ...section) {
  <section aria-label={heading} ...><h3>{heading}</h3>children()</section>
}

// One of their lemmas, by the number that it would have on the merged board.
pub view TheirName(id: Id, theirs: Board, merge: Merge) {
  if merge.numbers.get(id) is some(number) {
    <Name id={number} board={merge.board}/>
  } else {
    <Mention label="Their {wording.label(id)} (left out)" id={id} board={theirs}/>
  }
}

pub view ArgumentBody(argument: Argument, assumption: view(Id)) {
  <strong class="stage">{argument.stage.label}</strong>
  <span class="assumes">
    <span class="muted">
      if argument.assumes.is_empty() { "Assumes nothing" } else { "Assumes" }
    </span>
    for id in Set.of(argument.assumes).keys() { " " assumption(id) }
  </span>
  <Passage text={argument.notes}/>
}
