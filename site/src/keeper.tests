// Storage and Undo. A save that fails is tested in unsaved.tests.
import test_tabs { css, open_tab }
import ./helpers/doing { add_lemma }
import ./helpers/reading { lane }
import ./helpers/sketches { board_of }
import ./helpers/storing { open_board, store_text }

with test_tabs

test "Undo goes back 100 steps, and a reload clears it" {
  set_time_limit(2m)
  tab = open_board(board_of(["sketched"]))
  for step in 0..101 {
    tab.type("Stage of sketched", if step % 2 == 0 { "Written" } else { "Checked" })
  }

  for _ in 0..100 { tab.click("Undo") }
  expect tab.is_disabled("Undo") and tab.is_enabled("Redo") and lane(tab, "Written") == "L1"
  tab.click("Redo")
  tab.reload()
  expect tab.is_disabled("Undo") and tab.is_disabled("Redo") and lane(tab, "Checked") == "L1"
}

test "two tabs share the board, and neither can undo the other's work" {
  (first, second) = (open_tab("/"), open_tab("/"))
  first.click("New lemma")
  first.type("Name", "Slow")
  add_lemma(second, "Quick")
  first.click("Save")
  expect second.texts(css("#card-16 h3, #card-17 h3")) == ["Quick", "Slow"]
  expect second.is_disabled("Undo")
  first.click("Undo")
  expect lane(second, "Conjectured") == "L7 L12 L16" and first.is_disabled("Undo")
}

test "the page says when what was saved can't be read" {
  tab = open_tab("/")
  store_text(tab, "garbage")
  expect tab.is_visible(
    "The board that was saved in this browser couldn't be read. You can download it from File."
  )
}

test "a saved board that can't be read can be downloaded, even after it has been replaced" {
  tab = open_tab("/")
  store_text(tab, "a year's work")
  if each(false, true) {
    tab.click("start your own board")
    tab.reload()
  }

  tab.click("File")
  tab.click("Download the unreadable board")
  expect tab.downloads()[0].text() == "a year's work"
}
