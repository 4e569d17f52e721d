// Asks whether what was vouched for still stands, when an edit may have changed what it was about.
import widgets/dialog
import ../desk
import ../rules/lemmas { Id }
import ../rules/rewordings { Rewording }
import ../wording
import ./prose { Prose }

// `on.answer` is true to take it back.
pub view Question(rewording: Rewording, on.answer: Bool, on.close) {
  live heading = "Is {wording.label(rewording.lemma)} still the same claim?"

  <dialog.AlertDialog class="question" aria-label={@heading} on.close={on.close()}>
    // The focus starts here, so that a second Enter gives neither answer.
    <h2 tabindex="-1" autofocus>{@heading}</h2>
    <Stakes id={rewording.lemma}/>
    <footer>
      <button on.click={on.close()}>"Keep editing"</button>
      <button on.click={on.answer(false)}>"Same claim"</button>
      <button on.click={on.answer(true)}>"New claim"</button>
    </footer>
  </dialog.AlertDialog>
}

view Stakes(id: Id) {
  live stakes = rewordings.stakes(desk.survey.board, id)

  if @stakes.is_empty() {
    <p>"Another tab has changed the board, and nothing is at stake now."</p>
    return
  }
  <p>"If it's a new claim, these are taken back, and a checked argument goes back to Written."</p>
  <ul>
    for at, stake in @stakes key at {
      <li>
        match stake {
          :acceptance => "Its acceptance as given"
          :refutation => "Its refutation"
          :check(owner, argument) => {
            "“" <Prose text={argument.title}/> "” ({wording.label(owner)})"
          }
        }
      </li>
    }
  </ul>
}
