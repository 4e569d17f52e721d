// Where a pair of lemmas differs, shows both sides for the person to choose one.
import ../rules/boards { Board }
import ../rules/comparisons { Comparison, Difference, Part, renumbered }
import ../rules/merges { Merge, Picks }
import ./mentions { Name }
import ./prose { Prose }
import ./review_parts { ArgumentBody, Group, TheirName }
import ./sides { Passage, Sides }

pub view Differences(found: Comparison, merge: Merge, edit picks: Picks) {
  if found.differences.is_empty() { return }
  <Group class="differences" heading="Differences">
    <div class="intro">
      <p class="muted">"A file doesn't say which side is newer, so each choice starts at yours."</p>
      <button on.click={@picks.take_progress(found)}>"Take their progress"</button>
    </div>
    for difference in found.differences key key_of(difference) {
      <Row
        difference={difference}
        theirs={found.aligned.theirs}
        merge={merge}
        is_taken={@picks.taken.has(difference)}
        on.pick={@picks.set_taken(difference, value)}
      />
    }
  </Group>
}

view Row(difference: Difference, theirs: Board, merge: Merge, is_taken: Bool, on.pick: Bool) {
  live is_left_out =
    difference.part is :argument(_, _, argument) and renumbered(argument, merge.numbers) is none
  live is_theirs = is_taken and not @is_left_out

  <fieldset class="difference">
    <legend>
      <Name id={difference.lemma} board={merge.board}/>
      " "
      <strong><Prose text={subject(difference.part)}/></strong>
    </legend>
    <Sides>
      <Alternative
        group={key_of(difference)}
        name="Mine"
        checked={not @is_theirs}
        on.change={on.pick(false)}
      >
        match difference.part {
          :notes(mine, _) => <Notes text={mine}/>
          :acceptance(is_accepted) => <span>{acceptance(not is_accepted)}</span>
          :refutation(is_refuted) => <span>{refutation(not is_refuted)}</span>
          :argument(_, mine, _) => <ArgumentBody argument={mine}>
            view assumption(id) { <Name id={id} board={merge.board}/> }
          </ArgumentBody>
        }
      </Alternative>
      <Alternative
        group={key_of(difference)}
        name="Theirs"
        checked={@is_theirs}
        disabled={@is_left_out}
        on.change={on.pick(true)}
      >
        match difference.part {
          :notes(_, text) => <Notes text={text}/>
          :acceptance(is_accepted) => <span>{acceptance(is_accepted)}</span>
          :refutation(is_refuted) => <span>{refutation(is_refuted)}</span>
          :argument(_, _, argument) => <ArgumentBody argument={argument}>
            view assumption(id) { <TheirName id={id} theirs={theirs} merge={merge}/> }
          </ArgumentBody>
        }
      </Alternative>
    </Sides>
  </fieldset>
}

view Alternative(
  group: Str,
  name: Str,
  checked: Bool,
  disabled: Bool = false,
  children: view(),
  on.change,
) {
  <label class="side">
    <span class="whose">
      <input
        type="radio"
        name="difference-{group}"
        checked={checked}
        disabled={disabled}
        on.change={on.change()}
      />
      {name}
    </span>
    children()
  </label>
}

view Notes(text: Str) {
  if text.is_blank() { <span class="muted">"No notes"</span> } else { <Passage text={text}/> }
}

// It stays the same as other rows come and go, which saves drawing all those below them again.
fn key_of(difference: Difference) -> Text {
  if difference.part is :argument(at, _, _) {
    "{difference.lemma}-{at}"
  } else {
    "{difference.lemma}-{subject(difference.part)}"
  }
}

fn subject(part: Part) -> Text {
  match part {
    :notes(_, _) => "Notes"
    :acceptance(_) => "Acceptance"
    :refutation(_) => "Refutation"
    :argument(_, mine, _) => "“{mine.title}”"
  }
}

fn acceptance(is_accepted: Bool) -> Str {
  if is_accepted { "Accepted as given" } else { "Not accepted" }
}

fn refutation(is_refuted: Bool) -> Str {
  if is_refuted { "Refuted" } else { "Not refuted" }
}
