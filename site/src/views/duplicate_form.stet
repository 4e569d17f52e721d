// Finds the card that a lemma is a duplicate of, shows both, and asks whether to combine them.
import widgets/combobox { Combobox }
import widgets/dialog
import widgets/toasts
import ../commands
import ../desk
import ../prompts
import ../refusals
import ../rules/combinations { Combination }
import ../rules/lemmas { Argument, Id, Lemma }
import ../search
import ../wording
import ./badges { StandingBadge }
import ./mentions { Name }
import ./prose { Prose }
import ./sides { LemmaSide, Sides }

pub view DuplicateForm(duplicate: Lemma) {
  var kept: Lemma? = none

  // It shrinks at a pick, and the second half of a double click mustn't close it.
  <dialog.AlertDialog class="duplicate" aria-label="Combine two cards" on.close={prompts.close()}>
    if @kept is some(kept) {
      <Question duplicate={duplicate} kept={kept} on.back={@kept = none}/>
    } else {
      <Finder duplicate={duplicate} on.pick={@kept = desk.survey.board.get(value)}/>
    }
  </dialog.AlertDialog>
}

view Finder(duplicate: Lemma, on.pick: Id) {
  var query = ""
  live found = search.others_matching(desk.survey.board, duplicate.id, @query.trim())

  <h2>"What is {wording.label(duplicate.id)} a duplicate of?"</h2>
  <Candidate lemma={duplicate} fate="goes"/>
  <div class="finder">
    <label for="kept">"The card that stays"</label>
    <Combobox
      id="kept"
      autofocus
      placeholder="Find it by name or number"
      mode={:always_open}
      text={@query}
      options={@found}
      on.input={@query = value}
      on.pick={on.pick(value)}
    >
      view row(id) { <Name id={id} board={desk.survey.board}/> }
    </Combobox>
    if @found.is_empty() and @query.is_empty() {
      <p class="muted">"There's no other card on this board."</p>
    }
  </div>
  <footer><button on.click={prompts.close()}>"Cancel"</button></footer>
}

view Question(duplicate: Lemma, kept: Lemma, on.back) {
  live combination = Combination { duplicate, kept }
  live goes = wording.label(duplicate.id)
  live stays = wording.label(kept.id)

  fn combine() {
    if not refusals.refuses(:combine, @combination.premise()) {
      desk.combine(@combination)
      commands.run(:show(kept.id))
      toasts.show("{@goes} was combined into {@stays}.")
    }

    prompts.close()
  }

  // The focus starts here, so that a second Enter gives no answer.
  <h2 tabindex="-1" autofocus>"Combine {@goes} into {@stays}?"</h2>
  <Sides><Candidate lemma={duplicate} fate="goes"/><Candidate lemma={kept} fate="stays"/></Sides>
  <p>
    "This says that they're the same claim, so stages carry over. {@stays} gains the arguments and "
    "notes of {@goes}, and is accepted, refuted or the main theorem if either is. Whatever assumes "
    "{@goes} will assume {@stays}."
  </p>
  <Circles arguments={@combination.circles()} owner={kept.id}/>
  <footer>
    <button class="link" on.click={on.back()}>"Pick another"</button>
    <button on.click={prompts.close()}>"Cancel"</button>
    <button class="primary" on.click={combine()}>"Combine"</button>
  </footer>
}

view Circles(arguments: [Argument], owner: Id) {
  if arguments.is_empty() { return }
  <div class="alert warning">
    <p>
      "An argument for {wording.label(owner)} that assumes {wording.label(owner)} is circular, and "
      "proves nothing until you take that assumption off. That will be so of:"
    </p>
    <ul>
      for at, argument in arguments key at { <li>"“" <Prose text={argument.title}/> "”"</li> }
    </ul>
  </div>
}

view Candidate(lemma: Lemma, fate: Str) {
  <LemmaSide lemma={lemma}>
    <span class="caption">
      <strong>"{wording.label(lemma.id)} {fate}"</strong>
      <StandingBadge standing={desk.survey.standings.of(lemma.id)}/>
    </span>
  </LemmaSide>
}
