// Asks whether what was vouched for still stands, when an edit may have changed what it was about.
import widgets/dialog
import ../desk
import ../rules/edits { Edit, Reply }
import ../rules/lemmas { Id }
import ../rules/rewordings { Stake }
import ../wording
import ./prose { Prose }

pub view Question(change: Edit, on.answer: Reply, on.close) {
  match change {
    :new_lemma(_) => {}
    :lemma(rewording) => <Choice
      heading="Is {wording.label(rewording.lemma)} still the same claim?"
      keep="Same claim"
      take_back="New claim"
      on.answer={on.answer(value)}
      on.close={on.close()}
    >
      <Stakes id={rewording.lemma}/>
    </Choice>
    :argument(draft) => <Choice
      heading="Is this argument still checked?"
      keep="Still checked"
      take_back="Back to Written"
      on.answer={on.answer(value)}
      on.close={on.close()}
    >
      <TakenOff ids={draft.taken_off()}/>
    </Choice>
  }
}

view Choice(heading: Str, keep: Str, take_back: Str, children: view(), on.answer: Reply, on.close) {
  // Left to itself, the browser may send one Escape to the form underneath as well.
  <dialog.AlertDialog
    class="question"
    aria-label={heading}
    on.close={on.close()}
    on.keydown.escape.prevent={on.close()}
  >
    // The focus starts here, so that a second Enter gives neither answer.
    <h2 tabindex="-1" autofocus>{heading}</h2>
    children()
    <footer>
      <button on.click={on.close()}>"Keep editing"</button>
      <button on.click={on.answer(:keep)}>{keep}</button>
      <button on.click={on.answer(:take_back)}>{take_back}</button>
    </footer>
  </dialog.AlertDialog>
}

view Stakes(id: Id) {
  live stakes = rewordings.stakes(desk.survey.board, id)

  if @stakes.is_empty() {
    <p>"Another tab has changed the board, and nothing is at stake now."</p>
    return
  }
  <p>"If it's a new claim, these are taken back, and a checked argument goes back to Written."</p>
  <StakeList stakes={@stakes}/>
}

pub view StakeList(stakes: [Stake]) {
  <ul>
    for at, stake in stakes key at {
      <li>
        match stake {
          :acceptance => "Its acceptance as given"
          :refutation => "Its refutation"
          :check(owner, argument) => {
            "“" <Prose text={argument.title}/> "” ({wording.label(owner)})"
          }
        }
      </li>
    }
  </ul>
}

view TakenOff(ids: [Id]) {
  <p>"It was checked with these assumptions, which you've taken off."</p>
  <ul>
    for at, id in ids key at {
      <li>
        "{wording.label(id)} "
        <Prose text={desk.survey.board.get(id)?.title else "(deleted)"}/>
      </li>
    }
  </ul>
}
