// Lists what only their board has, for the person to leave out what they don't want.
import ../rules/boards { Board }
import ../rules/comparisons { Comparison, NewArgument }
import ../rules/lemmas { Id, Lemma }
import ../rules/merges { Merge, Picks }
import ../wording
import ./prose { Prose }
import ./review_parts { ArgumentBody, Group, TheirName }
import ./sides { LemmaBody }

pub view Additions(found: Comparison, merge: Merge, edit picks: Picks) {
  if found.new_lemmas.is_empty() and found.new_arguments.is_empty() { return }
  <Group class="additions" heading="Additions">
    <p class="muted">"Only their board has these. Untick any that you want to leave out."</p>
    for lemma in found.new_lemmas {
      <LemmaRow
        lemma={lemma}
        number={merge.numbers.get(lemma.id)}
        on.pick={@picks.set_left_out(:lemma(lemma.id), not value)}
      />
    }
    for extra in found.new_arguments key (extra.owner, extra.at) {
      <ArgumentRow
        extra={extra}
        theirs={found.aligned.theirs}
        merge={merge}
        is_left_out={@picks.left_out.has(:argument(extra.owner, extra.at))}
        on.pick={@picks.set_left_out(:argument(extra.owner, extra.at), not value)}
      />
    }
  </Group>
}

view LemmaRow(lemma: Lemma, number: Id?, on.pick: Bool) {
  <label class="addition new-lemma">
    <span class="summary">
      <input type="checkbox" checked={number is not none} on.change={on.pick(checked)}/>
      "Their {wording.label(lemma.id)} "
      if number is some(id) { "becomes {wording.label(id)}" } else { "is left out" }
    </span>
    <LemmaBody lemma={lemma}/>
    if lemma.is_accepted { <strong class="mark">"Accepted as given"</strong> }
    if lemma.is_refuted { <strong class="mark">"Refuted"</strong> }
  </label>
}

view ArgumentRow(
  extra: NewArgument,
  theirs: Board,
  merge: Merge,
  is_left_out: Bool,
  on.pick: Bool,
) {
  live missing =
    ([extra.owner] + extra.argument.assumes).first_where(id => not merge.numbers.has(id))

  <label class="addition new-argument">
    <span class="summary">
      <input
        type="checkbox"
        checked={not is_left_out and @missing is none}
        disabled={@missing is not none}
        on.change={on.pick(checked)}
      />
      if @missing is some(id) {
        "This argument is left out with their {wording.label(id)}"
      } else if is_left_out {
        "This argument is left out"
      } else {
        "A new argument"
      }
    </span>
    <strong class="title"><Prose text={extra.argument.title}/></strong>
    <span class="owner">
      <span class="muted">"For"</span>" "<TheirName id={extra.owner} theirs={theirs} merge={merge}/>
    </span>
    <ArgumentBody argument={extra.argument}>
      view assumption(id) { <TheirName id={id} theirs={theirs} merge={merge}/> }
    </ArgumentBody>
  </label>
}
