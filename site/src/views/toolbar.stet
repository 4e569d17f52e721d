import icons { Icon }
import widgets/menus
import ../board_files
import ../example
import ../keeper
import ../prompts
import ../rules/boards { Board }

pub view Toolbar() {
  <div class="toolbar">
    <Tool name="Undo" disabled={not keeper.can_undo} on.click={keeper.step_back()}>
      <Icon name={icons.undo_2}/>
    </Tool>
    <Tool name="Redo" disabled={not keeper.can_redo} on.click={keeper.step_forward()}>
      <Icon name={icons.redo_2}/>
    </Tool>
    <Tool name="Find a lemma" on.click={prompts.open(:search)}><Icon name={icons.search}/></Tool>
    <Tool name="How it works" on.click={prompts.open(:help)}>
      <Icon name={icons.circle_question_mark}/>
    </Tool>
    <FileMenu/>
    <button class="primary" on.click={prompts.open(:new_lemma)}>
      <Icon name={icons.plus}/>"New lemma"
    </button>
  </div>
}

view Tool(name: Str, children: view(), ...button) {
  <button class="ghost icon" aria-label={name} data-tip={name} ...>children()</button>
}

view FileMenu() {
  <menus.Menu class="ghost">
    view label() { "File" }
    <menus.MenuItem on.click={board_files.replace_with(Board())}>"New board"</menus.MenuItem>
    <menus.MenuItem on.click={prompts.open(:open_file)}>"Open…"</menus.MenuItem>
    <menus.MenuItem on.click={prompts.open(:merge_file)}>"Merge…"</menus.MenuItem>
    <menus.MenuItem on.click={board_files.download()}>"Download"</menus.MenuItem>
    if keeper.unread is some(text) {
      <menus.MenuItem on.click={board_files.download_unread(text)}>
        "Download the unreadable board"
      </menus.MenuItem>
    }
    <hr/>
    <menus.MenuItem on.click={board_files.replace_with(example.prime_number_theorem())}>
      "Load the example"
    </menus.MenuItem>
  </menus.Menu>
}
