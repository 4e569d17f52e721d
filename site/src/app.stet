import extra/panes { Pane, Panes }
import widgets/toasts
import widgets/tooltips
import ./desk
import ./views/banner { Banner }
import ./views/details { Details }
import ./views/dialogs { Dialogs }
import ./views/lanes { Lanes }
import ./views/toolbar { Toolbar }

const layout = [
  Pane { label: "Board", least: 400 },
  Pane { label: "Details", size: 350, least: 300, most: 720 },
]

view Page() {
  <div class="app">
    <header class="masthead">
      <h1><span class="tombstone"></span>"Lemma Status Board"</h1>
      <Toolbar/>
    </header>
    <Panes panes={layout}>
      view pane(index) {
        if index == 0 { <Workspace/> } else { <Sidebar/> }
      }
    </Panes>
    <Dialogs/>
    <toasts.ToastList/>
    <tooltips.Tooltips/>
  </div>
}

view Workspace() {
  <main class="workspace">
    if desk.main_theorem is some(theorem) { <Banner theorem={theorem}/> }
    <Lanes/>
  </main>
}

view Sidebar() {
  live shown = if desk.selected is none { desk.main_theorem } else { desk.selected }

  <aside class="sidebar" aria-label="Details" tabindex="-1">
    if @shown is some(lemma) { <Details key={lemma.id} lemma={lemma}/> }
  </aside>
}
