// How the page tests put a board in the browser's storage, and read back what's there.
import json
import test_tabs { BrowserTab }
import ../rules/boards { Board }

pub fn saved(tab: BrowserTab) -> Board {
  json.decode<Board>(tab.stored(:unsent, "board") else panic("a board is saved"))
}
