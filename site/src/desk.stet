// The board that's open, which the browser keeps between visits.
import router
import storage
import extra/undo { History }
import widgets/toasts
import ./example
import ./rules/boards { Board }
import ./rules/clashes { Clash, Premise }
import ./rules/combinations { Combination }
import ./rules/drafts { Draft }
import ./rules/fallout { Fallout }
import ./rules/lemmas { Argument, Id, Lemma }
import ./rules/rewordings { Rewording }
import ./rules/surveys { Survey }

const key = "board"

var history = History<Board>.new(max_steps: 100)

// Undo would erase another tab's work, so a change from outside forgets the history.
live saved = storage.slot(
  key,
  example.prime_number_theorem(),
  area: :unsent,
  on.outside_change: @history.clear(),
)

pub live survey = Survey(@saved.value)
pub live main_theorem = find(@survey.board.main)

pub live is_example = @saved.value == example.prime_number_theorem()
pub live is_unreadable = @saved.is_unreadable
pub live is_unsaved = @saved.has_failed
pub live can_undo = @history.can_undo()
pub live can_redo = @history.can_redo()

// The text of a saved board that couldn't be read, which the slot sets aside at the next save.
pub var unread: Text? = none

task find_unread {
  restart on @is_unreadable

  @unread = Storage.get(:unsent, if @is_unreadable { key } else { "{key}.unread" })
}

task guard_unsaved {
  run while @is_unsaved

  await router.ask_before_leaving("Leave without saving?")
}

// The slot ignores other tabs while it has unsaved changes, so this listens for them then.
live other_tabs = storage.watch(key, on.outside_change: catch_up())

// What was stored when this tab last tried to save, or last looked after failing to.
var last_stored: Text? = none

// While this tab has unsaved changes, whether another has saved since.
pub var is_overtaken = false

var selected_id: Id? = none

// It's none once the lemma has gone, as it may by an undo or in another tab.
pub live selected = find(@selected_id)
pub live shown = if @selected is none { @main_theorem } else { @selected }

var routed_id: Id? = none

// The lemma whose best route is all that the map draws, while "Route only" is on.
pub live routed = find(@routed_id)

// Once it has gone, its number may come back for another lemma.
task forget_routed {
  run while @routed is none

  @routed_id = none
}

pub fn set_route_only(is_on: Bool) {
  @routed_id = if is_on { @shown?.id } else { none }
}

// Whether the person is asking what would happen if the selected lemma were false.
pub var is_supposing = false

pub live damage: Fallout? = if @selected is some(lemma) and (lemma.is_refuted or @is_supposing) {
  Fallout(@survey.board, lemma.id)
} else {
  none
}

fn find(id: Id?) -> Lemma? { @survey.board.get(try id) }

pub fn select(id: Id?, supposes_false: Bool = false) {
  @selected_id = id
  @is_supposing = supposes_false
}

// Makes a change and saves it, as one step to undo.
pub fn change(make_change: pure fn(edit Board)) {
  catch_up()
  before = save(make_change)
  if before != @saved.value { @history.record(before) }
}

// Returns the board as it was. Unlike the slot's `set`, this never stores over another tab's work.
fn save(make_change: pure fn(edit Board)) -> ignorable Board {
  before = @saved.change(board => {
    untouched = copy board
    make_change(edit board)
    untouched
  })

  @last_stored = Storage.get(:unsent, key)
  before
}

pub fn change_lemma(id: Id, make_change: pure fn(edit Lemma)) {
  change(board => board.change(id, make_change))
  warn_if_gone(id)
}

pub fn reword(rewording: Rewording, is_new_claim: Bool) {
  change(board => rewording.save_to(edit board, is_new_claim))
  warn_if_gone(rewording.lemma)
}

pub fn save_argument(draft: Draft) {
  change(board => draft.save_to(edit board))
  warn_if_gone(draft.lemma)
}

pub fn delete_lemma(id: Id) { change(board => board.delete(id)) }

pub fn delete_argument(id: Id, argument: Argument) {
  change_lemma(id, lemma => lemma.discard(argument))
}

pub fn combine(combination: Combination) { change(board => combination.save_to(edit board)) }

fn warn_if_gone(id: Id) {
  if find(id) is none {
    toasts.show("That lemma was deleted in another tab.", kind: :error)
  }
}

pub fn open(other: Board) {
  change(board => board = copy other)
  select(none)
  set_route_only(false)
}

// Saves nothing, and returns false, if the board is no longer the one that was reviewed.
pub fn merge(reviewed: Board, merged: Board) -> Bool {
  if not clashes_with(:board(reviewed)).is_empty() { return false }
  change(board => if board == reviewed { board = copy merged })
  @saved.value == merged
}

// The board for a question to start from, with whatever another tab has just saved.
pub fn newest() -> Board {
  catch_up()
  copy @saved.value
}

// Every answer is checked by this, before it changes anything.
pub fn clashes_with(premise: Premise) -> List<Clash> {
  catch_up()
  premise.clashes(@saved.value)
}

// A tab that was frozen may not have heard what the others have saved.
fn catch_up() {
  @saved.read_again()
  if not @is_unsaved {
    @is_overtaken = false
    return
  }

  stored = Storage.get(:unsent, key)
  if stored == @last_stored { return }
  @last_stored = stored
  @is_overtaken = true
  @history.clear()
}

pub fn step_back() {
  catch_up()
  var board = copy @saved.value
  if @history.undo(edit board) { restore(board) }
}

pub fn step_forward() {
  catch_up()
  var board = copy @saved.value
  if @history.redo(edit board) { restore(board) }
}

fn restore(other: Board) {
  current = copy @saved.value
  save(board => if board == current { board = copy other })
}
