// What it means to move a card. Only an argument takes a card forward, so the page asks for one
// unless it's plain which is meant.
import widgets/toasts
import ./desk
import ./prompts
import ./rules/drafts { Draft, Drop }
import ./rules/lemmas { Argument, Id, Lane, Lemma }
import ./selection
import ./wording

pub fn move(id: Id, lane: Lane, before: Id? = none) {
  lemma = copy (desk.survey.board.get(id) else return)
  if lane is :stage(stage) and lemma.needs_argument_for(lane) {
    blank = Draft { ..Draft.blank(id, stage), drop: Drop { before } }
    match lemma.arguments {
      [] => prompts.open(:argument(blank))
      [only] => advance(only, blank)
      else => prompts.open(:which_argument(blank))
    }

    return
  }

  desk.move_card(id, lane, before)
  report_setback(lemma, lane)
  if lane == :refuted { selection.select(id) }
}

// Makes the move that `blank` is waiting on, by an argument that the lemma already has.
pub fn advance(argument: Argument, blank: Draft) {
  desk.save_argument(Draft {
    ..Draft.revising(blank.lemma, argument, blank.argument.stage),
    drop: blank.drop,
  })
}

fn report_setback(unmoved: Lemma, lane: Lane) {
  :stage(stage) = lane else return
  count = unmoved.arguments.count(argument => argument.stage.rank > stage.rank)
  if count == 0 { return }
  arguments = count.with_noun("argument", "arguments")
  toasts.show("{arguments} for {wording.label(unmoved.id)} went back to {stage.name}.")
}
