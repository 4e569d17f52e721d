import page
import extra/panes { Pane, Panes }
import widgets/dialog
import widgets/shortcuts
import widgets/tabs
import widgets/toasts
import widgets/tooltips
import ./commands
import ./desk
import ./rules/boards { Board }
import ./rules/combinations { Combination }
import ./rules/lemmas { Lemma }
import ./selection
import ./views/banner { Banner }
import ./views/details { Details }
import ./views/dialogs { Dialogs }
import ./views/guidance { EmptyBoard, ExampleHint, NothingShown, StorageWarning }
import ./views/lanes { Lanes }
import ./views/proof_map { ProofMap }
import ./views/toolbar { Toolbar }

// Undo doesn't outlast a reload, so nothing is deleted until the person has agreed to it.
claim before desk.delete_lemma(_) { dialog.confirm returned true }
claim before desk.delete_argument(_, _) { dialog.confirm returned true }
claim never uses Board.delete except [desk.delete_lemma]
claim never uses Lemma.discard except [desk.delete_argument]

// Combining takes a card away too, so it only goes by cards that the person has seen.
claim never uses Board.combine except [Combination.save_to]

table Display | label: Str {
  lanes       | "Board"
  map         | "Map"
}

var display = Display.lanes

const layout = [
  Pane { label: "Board", least: 400 },
  Pane { label: "Details", size: 350, least: 300, most: 720 },
]

// Below this width, the five columns and the sidebar don't fit side by side.
const narrow_window = "(width < 1200px)"

var is_narrow = Window.matches_media(narrow_window)

task follow_width {
  loop {
    await Window.wait_for(["resize"])
    @is_narrow = Window.matches_media(narrow_window)
  }
}

var listener = shortcuts.Listener()

fn run_shortcut(key: KeyEvent) {
  if @listener.press(key, commands.keyed) is some(chosen) { commands.run(chosen) }
}

view Page() {
  <div class="app" on.keydown={run_shortcut(event)}>
    <Masthead/>
    if @is_narrow { <NarrowBody/> } else { <WideBody/> }
    <Dialogs/>
    <dialog.ConfirmDialog/>
    <toasts.ToastList/>
    <tooltips.Tooltips/>
  </div>
}

view Masthead() {
  <header class="masthead">
    <h1><span class="tombstone"></span>"Lemma Status Board"</h1>
    <tabs.Tabs
      id="display"
      aria-label="Display"
      items={Display.all}
      selected={@display}
      on.select={@display = value}
    >
      view label(choice) { {choice.label} }
    </tabs.Tabs>
    <Toolbar/>
  </header>
}

view WideBody() {
  <Panes panes={layout}>
    view pane(index) {
      if index == 0 { <Workspace/> } else { <Sidebar/> }
    }
  </Panes>
}

view NarrowBody() {
  <Workspace/>
  if selection.selected is some(lemma) { <Drawer lemma={lemma}/> }
}

const open_dialog = "dialog[open]"

view Drawer(lemma: Lemma) {
  var has_turn = false

  // The dialog that opens last is in front, so the drawer waits for any other to close.
  task wait_turn {
    while page.rect(open_dialog) is not none { await Window.wait_for_match(open_dialog) }
    @has_turn = true
  }

  if not @has_turn { return }

  // A key never leaves a dialog, so this one listens for itself.
  <dialog.Sheet
    class="drawer"
    side={:right}
    aria-label="Details"
    on.keydown={run_shortcut(event)}
    on.close={selection.select(none)}
  >
    <Details key={lemma.id} lemma={lemma}/>
  </dialog.Sheet>
}

view Workspace() {
  <main class="workspace">
    <StorageWarning/>
    if desk.is_example { <ExampleHint/> }
    if desk.main_theorem is some(theorem) { <Banner theorem={theorem}/> }
    <tabs.Panel id="display" class="display">
      match @display {
        _ if desk.survey.board.lemmas.is_empty() => <EmptyBoard/>
        :lanes => <Lanes/>
        :map => <ProofMap/>
      }
    </tabs.Panel>
  </main>
}

view Sidebar() {
  <aside class="sidebar" aria-label="Details" tabindex="-1">
    if selection.shown is some(lemma) {
      <Details key={lemma.id} lemma={lemma}/>
    } else {
      <NothingShown/>
    }
  </aside>
}
