// The parts that the review's lists have in common.
import ../rules/boards { Board }
import ../rules/lemmas { Argument, Id, Lemma }
import ../rules/merges { Merge }
import ../wording
import ./prose { Prose }

pub view Group(heading: Str, children: view(), ...section) {
  <section aria-label={heading} ...><h3>{heading}</h3>children()</section>
}

// Mine and theirs, side by side if there's room.
pub view Sides(children: view()) { <div class="sides">children()</div> }

pub view Name(id: Id, board: Board) {
  <Mention label={wording.label(id)} title={title_of(id, board)}/>
}

view Mention(label: Str, title: Str) {
  <span class="mention"><span class="label">{label}</span>" "<Prose text={title}/></span>
}

fn title_of(id: Id, board: Board) -> Text {
  board.get(id)?.title else panic("the review only names what's on a board")
}

// One of their lemmas, by the number that it would have on the merged board.
pub view TheirName(id: Id, theirs: Board, merge: Merge) {
  if merge.numbers.get(id) is some(number) {
    <Name id={number} board={merge.board}/>
  } else {
    <Mention label="Their {wording.label(id)} (left out)" title={title_of(id, theirs)}/>
  }
}

pub view ArgumentBody(argument: Argument, assumption: view(Id)) {
  <strong class="stage">{argument.stage.label}</strong>
  <span class="assumes">
    <span class="muted">
      if argument.assumes.is_empty() { "Assumes nothing" } else { "Assumes" }
    </span>
    for id in Set.of(argument.assumes).keys() { " " assumption(id) }
  </span>
  <Passage text={argument.notes}/>
}

pub view Passage(text: Str) {
  if not text.is_blank() { <span class="statement"><Prose text={text}/></span> }
}

pub view LemmaBody(lemma: Lemma) {
  <strong class="title"><Prose text={lemma.title}/></strong>
  if lemma.statement.is_blank() { <span class="muted">"No statement"</span> }
  <Passage text={lemma.statement}/>
  if not lemma.notes.is_blank() { <span class="muted"><Passage text={lemma.notes}/></span> }
}
