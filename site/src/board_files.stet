// Saves the board to a file, and replaces it or merges it with another.
import browser
import json
import widgets/dialog
import widgets/toasts
import ./desk
import ./keeper
import ./prompts
import ./refusals
import ./rules/boards { Board }
import ./selection

// Past this, other programs that read JSON lose a number's last digits.
const largest_number = 9_007_199_254_740_991

pub fn download() {
  Files.download(File([json.pretty(json.encode(desk.survey.board))], "lemmas.json"))
}

pub fn download_unread(text: Str) { Files.download(File([text], "unreadable.json")) }

pub action open_file(file: File) {
  queue if running

  replace_with(await read_board(file) else return)
}

pub action merge_file(file: File) {
  queue if running

  theirs = await read_board(file) else return
  prompts.open(:review(keeper.newest(), theirs))
}

// If the file is refused, it says why.
fn read_board(file: File) -> Board? {
  text = await Files.read_text(file) else return refuse("That file couldn't be read as text.")
  board = json.decode_strict<Board>(text) catch problem {
    toasts.show("That file isn't a board: {problem}", kind: :error, duration: 12s)
    return none
  }

  if board.next_id > largest_number {
    return refuse("That file isn't a board: its numbers are too large.")
  }

  board
}

fn refuse(reason: Str) -> Board? {
  toasts.show(reason, kind: :error)
  none
}

pub action replace_with(board: Board) {
  skip if running

  seen = keeper.newest()
  has_work = not desk.is_example and not seen.lemmas.is_empty()
  detail = "Undo can bring it back, but not after a reload or a change in another tab. To keep it, download it first."
  if has_work
      and not await dialog.confirm(
        "Replace this board?",
        detail: detail,
        accept: "Replace",
        is_destructive: true,
      ) {
    return
  }

  if refusals.refuses(:replace, :board(seen)) { return }
  desk.open(board)
  selection.clear()
}
