// The board that's open, which the browser keeps between visits.
import storage
import ./example
import ./rules/lemmas { Id, Lemma }
import ./rules/surveys { Survey }

live saved = storage.slot("board", example.prime_number_theorem(), area: :unsent)

pub live survey = Survey(@saved.value)
pub live main_theorem = find(@survey.board.main)

var selected_id: Id? = none

// It's none once the lemma has gone, as it may by an undo or in another tab.
pub live selected = find(@selected_id)

fn find(id: Id?) -> Lemma? { @survey.board.get(try id) }

pub fn select(id: Id?) { @selected_id = id }
