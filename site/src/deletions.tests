import json
import test_tabs { BrowserTab, css, open_tab, wait }
import ./helpers/doing { choose_for, click_all }
import ./helpers/reading { lane, verdict }
import ./helpers/sketches { board_of }
import ./helpers/storing { open_board, store_board, stored_text }

with test_tabs

fn delete_argument(tab: BrowserTab, id: Int, title: Str) {
  click_all(tab, ["Open L{id}", "More for {title}", "Delete argument"])
}

test "deleting an argument asks first, by its name" {
  tab = open_tab("/")
  delete_argument(tab, 4, "Contour integral")
  expect tab.is_visible("Delete the argument “Contour integral”?")
  tab.click("Cancel")
  expect verdict(tab, 4).starts_with("Proof written") and tab.is_disabled("Undo")
  delete_argument(tab, 4, "Contour integral")
  tab.click("Delete")
  expect verdict(tab, 4) == "Rests on hope"
  tab.click("Undo")
  expect verdict(tab, 4) == "Proof written: By “Contour integral”"
}

test "deleting a lemma asks first, and says how many arguments go with it" {
  tab = open_tab("/")
  choose_for(tab, 1, "Delete lemma")
  expect tab.is_visible("Delete L1, “Prime number theorem”?")
  expect tab.is_visible("1 argument goes with it.")
  tab.press("escape")
  expect lane(tab, "Checked") == "L1 L5 L8 L10" and tab.is_disabled("Undo")
  choose_for(tab, 1, "Delete lemma")
  tab.click("Delete")
  expect lane(tab, "Checked") == "L5 L8 L10" and tab.is_visible("L1 was deleted.")
}

test "a lemma that another assumes is refused, with no question" {
  tab = open_tab("/")
  choose_for(tab, 2, "Delete lemma")
  expect tab.is_visible("L2 can't be deleted while it's assumed by L1 and L6.")
  expect tab.count(css("dialog")) == 0 and tab.is_disabled("Undo")
}

test "every argument is counted, even one that's only an idea" {
  (row, count) = each(("", "No arguments go"), ("conjectured, checked 1", "2 arguments go"))
  tab = open_board(board_of([row]))
  choose_for(tab, 1, "Delete lemma")
  expect tab.is_visible("{count} with it.")
}

test "a stray Enter deletes nothing" {
  tab = open_tab("/")
  if each(true, false) {
    choose_for(tab, 1, "Delete lemma")
  } else {
    delete_argument(tab, 4, "Contour integral")
  }

  wait(1s)
  tab.press("enter")
  expect tab.count(css("dialog")) == 0 and tab.is_disabled("Undo")
}

test "a lemma or an argument can be deleted from the drawer on a phone" {
  tab = open_tab("/")
  tab.resize(390, 800)
  delete_argument(tab, 1, "Partial summation")
  tab.click("Delete")
  expect tab.count(css(".drawer")) == 1 and tab.count(css(".argument")) == 0
  tab.click("More for this lemma")
  tab.click("Delete lemma")
  tab.click("Delete")
  expect tab.count(css("dialog, #card-1")) == 0
}

test "a yes doesn't delete what another tab has changed or assumed while it was asking" {
  set_time_limit(2m)
  changed = "Another tab has changed L1, so nothing was deleted."
  (is_lemma, id, argument, notice) = each(
    (true, 1, Argument { title: "Theirs", stage: :written, assumes: [] }, changed),
    (
      true,
      2,
      Argument { title: "Theirs", stage: :written, assumes: [1] },
      "L1 can't be deleted while it's assumed by L2.",
    ),
    (false, 1, Argument { title: "sketched", stage: :written, assumes: [] }, changed),
  )
  var board = board_of(["sketched", "sketched"])
  tab = open_board(board)
  if is_lemma { choose_for(tab, 1, "Delete lemma") } else { delete_argument(tab, 1, "sketched") }
  board.change(id, it => it.arguments[0] = argument)
  store_board(tab, board, is_heard: each(true, false))
  tab.click("Delete")
  expect stored_text(tab) == json.encode(board) and tab.is_visible(notice)
}

test "a lemma can be deleted only if nothing assumes it" {
  tab = open_tab("/")
  choose_for(tab, 7, "Delete lemma")
  expect tab.is_visible("L7 can't be deleted while it's assumed by L6 and L8.")
  choose_for(tab, 12, "Delete lemma")
  tab.click("Delete")
  expect lane(tab, "Conjectured") == "L7"
}
