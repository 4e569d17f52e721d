// What a refutation brings down, or would, and the buttons that make or withdraw one.
import icons { Icon }
import ../desk
import ../moves
import ../rules/fallout { Fallout, Survival }
import ../rules/lemmas { Id, Lemma }
import ../selection
import ./links { LemmaLink }
import ./prose { Prose }

pub view Refutation(lemma: Lemma) {
  <div class="row">
    if lemma.is_refuted {
      <button class="small" on.click={withdraw(lemma.id)}>"Withdraw the refutation"</button>
    } else {
      <button
        class="small"
        aria-pressed={selection.damage is not none}
        on.click={selection.select(lemma.id, supposes_false: selection.damage is none)}
      >
        <Icon name={icons.zap}/>"What if it's false?"
      </button>
      if selection.damage is not none {
        <button class="small danger" on.click={moves.move(lemma.id, :refuted)}>"Refute it"</button>
      }
    }
  </div>
  if selection.damage is some(damage) { <Report damage={damage} is_real={lemma.is_refuted}/> }
}

view Report(damage: Fallout, is_real: Bool) {
  <section class="fallen">
    <h3 class="eyebrow">
      if is_real { "What falls" } else { "What would fall" }
    </h3>
    for fall in damage.fallen {
      <LemmaLink id={fall.id}>"{fall.from.label} → {fall.to.label}"</LemmaLink>
    }
    <p class="muted">
      if damage.fallen.is_empty() {
        "Nothing else loses any standing."
      } else {
        "Losing an argument doesn't make a lemma false."
      }
    </p>
  </section>
  if damage.survivors.is_empty() { return }
  <section class="survivors">
    <h3 class="eyebrow">
      if is_real { "What survives" } else { "What would survive" } " by another route"
    </h3>
    for survivor in damage.survivors {
      <LemmaLink id={survivor.id}><Prose text={lifeline(survivor)}/></LemmaLink>
    }
  </section>
}

// The tag on a card that the refutation reaches.
pub view Fate(id: Id, damage: Fallout?) {
  found = damage else return

  if found.fells(id) { <span class="fate falls">"Falls"</span> }
  if found.spares(id) { <span class="fate survives">"Survives"</span> }
}

fn lifeline(survivor: Survival) -> Text {
  :argument(argument) = survivor.basis else return survivor.standing.label
  "{survivor.standing.label}, by “{argument.title}”"
}

fn withdraw(id: Id) { desk.change_lemma(id, lemma => lemma.is_refuted = false) }
