// How the page tests put a board in the browser's storage, and read back what's there.
import json
import test_tabs { BrowserTab, open_tab }
import ../rules/boards { Board }

const key = "board"

// `window` is a width and a height.
pub fn open_board(board: Board, window: (Int, Int)? = none) -> BrowserTab {
  tab = open_tab("/")
  if window is some((width, height)) { tab.resize(width, height) }
  store_board(tab, board)
  tab
}

// The page takes this for another tab's save. A tab that's frozen doesn't hear of one.
pub fn store_board(tab: BrowserTab, board: Board, is_heard: Bool = true) {
  store_text(tab, json.encode(board), is_heard: is_heard)
}

pub fn store_text(tab: BrowserTab, text: Str, is_heard: Bool = true) {
  tab.store(:unsent, key, text, is_heard: is_heard)
}

pub fn stored_text(tab: BrowserTab) -> Text? { tab.stored(:unsent, key) }

pub fn saved(tab: BrowserTab) -> Board {
  json.decode<Board>(stored_text(tab) else panic("a board is saved"))
}
