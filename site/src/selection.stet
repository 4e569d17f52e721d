// What the person is looking at: the open lemma, "What if it's false?" and "Route only". None of it
// is saved, and none of it changes the board.
import ./desk
import ./rules/fallout { Fallout }
import ./rules/lemmas { Id }

var selected_id: Id? = none

// It's none once the lemma has gone, as it may by an undo or in another tab.
pub live selected = desk.find(@selected_id)
pub live shown = if @selected is none { desk.main_theorem } else { @selected }

// Whether the person is asking what would happen if the selected lemma were false.
var is_supposing = false

pub live damage: Fallout? = if @selected is some(lemma) and (lemma.is_refuted or @is_supposing) {
  Fallout(desk.survey.board, lemma.id)
} else {
  none
}

pub fn select(id: Id?, supposes_false: Bool = false) {
  @selected_id = id
  @is_supposing = supposes_false
}

var routed_id: Id? = none

// The lemma whose best route is all that the map draws, while "Route only" is on.
pub live routed = desk.find(@routed_id)

// Once it has gone, its number may come back for another lemma.
task forget_routed {
  run while @routed is none

  @routed_id = none
}

pub fn set_route_only(is_on: Bool) {
  @routed_id = if is_on { @shown?.id } else { none }
}

pub fn clear() {
  select(none)
  set_route_only(false)
}
