import test_tabs
import ./helpers/sketches { board_of }
import ./helpers/storing { open_board, store_board }

with test_tabs

test "setting a stage on a lemma that has gone unnoticed says so" {
  tab = open_board(board_of(["sketched"]))
  store_board(tab, Board(), is_heard: false)
  tab.type("Stage of sketched", "Checked")
  expect tab.is_visible("That lemma was deleted in another tab.")
}
