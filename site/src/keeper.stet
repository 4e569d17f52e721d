// Keeps the board in the browser, with its history for Undo, and never stores it over another tab's
// work. No other file touches the storage.
import router
import storage
import extra/undo { History }
import ./example
import ./rules/boards { Board }
import ./rules/clashes { Clash, Premise }

const key = "board"

var history = History<Board>.new(max_steps: 100)

pub live can_undo = @history.can_undo()
pub live can_redo = @history.can_redo()

// Undo would erase another tab's work, so a change from outside forgets the history.
live saved = storage.slot(
  key,
  example.prime_number_theorem(),
  area: :unsent,
  on.outside_change: @history.clear(),
)

pub live current = @saved.value

// The board for a question to start from, with whatever another tab has just saved.
pub fn newest() -> Board {
  catch_up()
  copy @saved.value
}

// Every answer is checked by this, before it changes anything.
pub fn clashes_with(premise: Premise) -> List<Clash> {
  catch_up()
  premise.clashes(@saved.value)
}

// Makes a change and saves it, as one step to undo.
pub fn change(make_change: pure fn(edit Board)) {
  catch_up()
  before = save(make_change)
  if before != @saved.value { @history.record(before) }
}

pub fn step_back() {
  var board = newest()
  if @history.undo(edit board) { restore(board) }
}

pub fn step_forward() {
  var board = newest()
  if @history.redo(edit board) { restore(board) }
}

fn restore(other: Board) {
  shown = copy @saved.value
  save(board => if board == shown { board = copy other })
}

// Returns the board as it was. Unlike the slot's `set`, this never stores over another tab's work.
fn save(make_change: pure fn(edit Board)) -> ignorable Board {
  before = @saved.change(board => {
    untouched = copy board
    make_change(edit board)
    untouched
  })

  @last_stored = Storage.get(:unsent, key)
  before
}

// Looks for a save by another tab, which this one may not have heard of if it was frozen. Usually
// this tab then takes the other's board. If it has unsaved changes it keeps its own, and is
// overtaken. Either way, the other's save clears Undo and Redo.
fn catch_up() {
  @saved.read_again()
  if @is_unsaved { notice_overtaking() } else { @is_overtaken = false }
}

// Whether the last save failed, so that this tab has changes which aren't stored.
pub live is_unsaved = @saved.has_failed

// While this tab has unsaved changes, whether another has saved since.
pub var is_overtaken = false

// What was stored when this tab last tried to save, or last looked after failing to.
var last_stored: Text? = none

// The slot ignores other tabs while it has unsaved changes, so this listens for them then.
live other_tabs = storage.watch(key, on.outside_change: catch_up())

fn notice_overtaking() {
  stored = Storage.get(:unsent, key)
  if stored == @last_stored { return }
  @last_stored = stored
  @is_overtaken = true
  @history.clear()
}

task guard_unsaved {
  run while @is_unsaved

  await router.ask_before_leaving("Leave without saving?")
}

pub live is_unreadable = @saved.is_unreadable

// The text of a saved board that couldn't be read, which the slot sets aside at the next save.
pub var unread: Text? = none

task find_unread {
  restart on @is_unreadable

  @unread = Storage.get(:unsent, if @is_unreadable { key } else { "{key}.unread" })
}
