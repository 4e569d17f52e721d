// Refuses the answer to a question if another tab has changed what it was about.
//
// To add a question, make a Premise of what it shows. Once it's answered, ask `refuses`, and make
// the change with no `await` in between.
import widgets/toasts
import ./keeper
import ./rules/clashes { Clash, Premise }
import ./wording

// What the answer would have done.
pub table Deed | outcome: Str           | shown_for: Duration {
  save         | "nothing was saved"    | 12s
  combine      | "nothing was combined" | 12s
  delete       | "nothing was deleted"  | 5s
  replace      | "it wasn't replaced"   | 5s
}

// If the premise no longer holds, it says so and returns true.
pub fn refuses(deed: Deed, premise: Premise) -> Bool {
  report(deed, keeper.clashes_with(premise).first() else return false)
  true
}

pub fn report(deed: Deed, clash: Clash) {
  toasts.show(
    "Another tab has {cause(deed, clash)}, so {deed.outcome}.",
    kind: :warning,
    duration: deed.shown_for,
  )
}

fn cause(deed: Deed, clash: Clash) -> Text {
  match clash {
    :deleted(id) | :renamed(id, _) | :changed(id) if deed == :delete =>
      "changed {wording.label(id)}"
    :deleted(id) => "removed {wording.label(id)}"
    :renamed(id, _) | :changed(id) => "changed {wording.label(id)} since you saw it"
    :another_board => "changed the board"
  }
}
