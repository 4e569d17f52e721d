import icons { Icon }
import widgets/menus
import ../board_files
import ../desk
import ../example
import ../prompts
import ../rules/boards { Board }

pub view Toolbar() {
  <div class="toolbar">
    <button
      class="ghost icon"
      aria-label="Undo"
      data-tip="Undo"
      disabled={not desk.can_undo}
      on.click={desk.step_back()}
    >
      <Icon name={icons.undo_2}/>
    </button>
    <button
      class="ghost icon"
      aria-label="Redo"
      data-tip="Redo"
      disabled={not desk.can_redo}
      on.click={desk.step_forward()}
    >
      <Icon name={icons.redo_2}/>
    </button>
    <FileMenu/>
    <button class="primary" on.click={prompts.open(:new_lemma)}>
      <Icon name={icons.plus}/>"New lemma"
    </button>
  </div>
}

view FileMenu() {
  <menus.Menu class="ghost">
    view label() { "File" }
    <menus.MenuItem on.click={board_files.replace_with(Board())}>"New board"</menus.MenuItem>
    <menus.MenuItem on.click={prompts.open(:open_file)}>"Open…"</menus.MenuItem>
    <menus.MenuItem on.click={board_files.download()}>"Download"</menus.MenuItem>
    <hr/>
    <menus.MenuItem on.click={board_files.replace_with(example.prime_number_theorem())}>
      "Load the example"
    </menus.MenuItem>
  </menus.Menu>
}
