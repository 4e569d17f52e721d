// Saves the board to a file, and replaces it with another.
import browser
import json
import widgets/dialog
import widgets/toasts
import ./desk
import ./rules/boards { Board }

pub fn download() {
  Files.download(File([json.pretty(json.encode(desk.survey.board))], "lemmas.json"))
}

pub action open_file(file: File) {
  queue if running

  text = await Files.read_text(file)
    else return toasts.show("That file couldn't be read as text.", kind: :error)
  board = json.decode_strict<Board>(text) catch problem {
    return toasts.show("That file isn't a board: {problem}", kind: :error, duration: 12s)
  }

  replace_with(board)
}

pub action replace_with(board: Board) {
  skip if running

  has_work = not desk.is_example and not desk.survey.board.lemmas.is_empty()
  detail =
    "Undo can bring it back until you close or reload this page. To keep it, download it first."
  if has_work
      and not await dialog.confirm(
        "Replace this board?",
        detail: detail,
        accept: "Replace",
        is_destructive: true,
      ) {
    return
  }

  desk.open(board)
}
