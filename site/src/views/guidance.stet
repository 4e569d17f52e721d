// What the page says to someone who has no board of their own yet, or may lose theirs.
import ../board_files
import ../desk
import ../keeper
import ../prompts
import ../rules/boards { Board }

pub view StorageWarning() {
  if keeper.is_unsaved {
    <p class="alert warning" role="alert">
      "Your latest changes aren't saved in this browser."
      if keeper.is_overtaken {
        " Another tab has saved since, so they can't be saved here. Download the board, reload this "
        "page, and merge the download from File."
      }
      <button class="link" on.click={board_files.download()}>"Download the board"</button>
    </p>
  }
}

pub view ExampleHint() {
  if keeper.is_unreadable {
    <p class="alert warning" role="alert">
      "The board that was saved in this browser couldn't be read. You can download it from File."
    </p>
  }
  <p class="hint">
    "This is an example. Drag the "
    <strong>"Mertens conjecture"</strong>
    " to Refuted and see what falls, or "
    <button class="link" on.click={board_files.replace_with(Board())}>
      "start your own board"
    </button>
    "."
  </p>
}

pub view EmptyBoard() {
  <div class="blank">
    <h2>"What do you want to prove?"</h2>
    <p class="muted">
      "Begin with the main theorem. Then give it an argument, and name the lemmas that the argument assumes. Each of those gets a card of its own."
    </p>
    <button class="primary" on.click={prompts.open(:new_lemma)}>"State the main theorem"</button>
  </div>
}

pub view NothingShown() {
  <p class="blank muted">
    if desk.survey.board.lemmas.is_empty() {
      "Your theorem's gaps will be listed here."
    } else {
      "There's no main theorem. Open a card, and choose it from that card's menu."
    }
  </p>
}
