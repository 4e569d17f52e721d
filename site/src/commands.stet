// What the keyboard and the search box can do.
import widgets/shortcuts { Command }
import ./desk
import ./keeper
import ./prompts
import ./rules/drafts { Draft }
import ./rules/lemmas { Id }
import ./selection
import ./views/lanes
import ./wording

pub type Action = new_lemma | new_argument | search | undo | redo | deselect | help | show(Id)

pub const keyed: List<Command<Action>> = [
  Command { id: :new_lemma, label: "New lemma", keys: "n" },
  Command { id: :new_argument, label: "Add an argument to the open lemma", keys: "a" },
  Command { id: :search, label: "Find a lemma", keys: "/" },
  Command { id: :deselect, label: "Go back to the main theorem", keys: "escape" },
  Command { id: :undo, label: "Undo", keys: "mod+z" },
  Command { id: :redo, label: "Redo", keys: "mod+shift+z" },
  Command { id: :help, label: "How it works", keys: "?" },
]

pub live searchable = desk.survey.board.lemmas.sorted_by(lemma => lemma.id).map(lemma => Command {
  id: Action.show(lemma.id),
  label: wording.full_name(lemma.id, lemma.title),
})

pub fn run(chosen: Action) {
  match chosen {
    :new_lemma => prompts.open(:new_lemma)
    :new_argument =>
      prompts.open(:argument(Draft.blank(selection.shown?.id else return, :sketched)))
    :search => prompts.open(:search)
    :undo => keeper.step_back()
    :redo => keeper.step_forward()
    :deselect => selection.select(none)
    :help => prompts.open(:help)
    :show(id) => {
      selection.select(id)
      lanes.scroll_to_card(id)
    }
  }
}
