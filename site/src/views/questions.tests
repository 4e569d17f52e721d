import json
import test_tabs { BrowserTab, css, open_tab, role, wait }
import ../helpers/doing { open_finished_board, reword, set_checked }
import ../helpers/reading { banner, lane, stage_of, standings, verdict }
import ../helpers/sketches { board_of }
import ../helpers/storing { open_board, store_board, stored_text }

with test_tabs

fn listed(tab: BrowserTab) -> List<Text> { tab.texts(css(".question li")) }

const false_statement = `$\psi(x) = x + O(\sqrt{x})$`

test "a new claim takes back the checks of the old one, and the same claim keeps them" {
  set_time_limit(2m)
  tab = open_finished_board()
  finished = stored_text(tab)
  reword(tab, 2, "Statement", false_statement)
  expect listed(tab) == ["“Newman's method” (L2)", "“Partial summation” (L1)"]
  tab.press("escape")
  expect listed(tab).is_empty() and tab.value("Statement") == false_statement
  expect stored_text(tab) == finished

  tab.click("Save")
  tab.click("New claim")
  expect stage_of(tab, 2, "Newman's method") == "written"
  expect stage_of(tab, 1, "Partial summation") == "written"
  expect standings(tab, [1, 2]) == ["Proof written", "Proof written"]
  expect tab.texts(css(".gaps .label")) == ["L2", "L1"]
  expect standings(tab, [3, 4, 5]) == ["Established", "Established", "Established"]
  expect tab.count(css("#card-2 msqrt")) == 1

  tab.click("Undo")
  expect stored_text(tab) == finished
  expect banner(tab) == "Prime number theorem, Established, No gaps ∎"

  reword(tab, 2, "Statement", false_statement)
  tab.click("Same claim")
  expect tab.count(css("#card-2 msqrt")) == 1 and standings(tab, [1]) == ["Established"]
}

test "a new claim isn't given because the old one was" {
  tab = open_finished_board()
  reword(tab, 14, "Statement", "Something else.")
  expect listed(tab)
    == ["Its acceptance as given", "“Newman's method” (L2)", "“The 3-4-1 trick” (L3)"]
  tab.click("New claim")
  expect stage_of(tab, 3, "The 3-4-1 trick") == "written"
  expect stage_of(tab, 2, "Newman's method") == "written"
  expect stage_of(tab, 1, "Partial summation") == "checked"
  expect lane(tab, "Conjectured") == "L7 L12 L14"
  expect standings(tab, [1, 2, 3, 14]) == List.filled(4, Text("Rests on hope"))
  expect standings(tab, [15]) == ["Given"]
}

test "a new claim isn't refuted because the old one was" {
  tab = open_tab("/")
  reword(tab, 13, "Statement", "Something else.")
  expect listed(tab) == ["Its refutation", "“Pólya's route” (L8)"]
  tab.click("New claim")
  expect lane(tab, "Conjectured") == "L7 L12 L13" and lane(tab, "Checked") == "L1 L5 L8 L10"
  expect standings(tab, [13, 8]) == ["Rests on hope", "Rests on hope"]
  expect stage_of(tab, 8, "Pólya's route") == "written"
  expect stage_of(tab, 8, "Stieltjes' route") == "checked"
}

test "an edit doesn't ask if it leaves the claim alone, or if nothing is at stake" {
  set_time_limit(2m)
  tab = open_tab("/")
  for (id, field, text) in [
    (4, "Statement", "Something else."),
    (12, "Statement", "Something else."),
    (5, "Name", "Chebyshev"),
    (5, "Notes", "From 1850."),
    (5, "Statement", `$\psi(x) = O(x)$ `),
  ] {
    reword(tab, id, field, text)
    expect tab.count(css("dialog")) == 0
  }

  expect verdict(tab, 5) == "Established: By “Central binomials”"
}

test "the name of a lemma that has no statement is its claim" {
  var board = board_of(["checked"])
  board.change(1, it => it.title = "Key bound")
  tab = open_board(board)
  reword(tab, 1, "Name", "Sharper bound")
  expect listed(tab) == ["“checked” (L1)"]
  tab.click("New claim")
  expect banner(tab) == "Sharper bound, Proof written, 1 gap left"
}

test "a new claim takes back a check that another tab made while it was asking" {
  (tab, other) = (open_tab("/"), open_tab("/"))
  reword(tab, 5, "Statement", "Something else.")
  expect listed(tab) == ["“Central binomials” (L5)"]
  set_checked(other, 2, "Newman's method")
  expect listed(tab) == ["“Central binomials” (L5)", "“Newman's method” (L2)"]
  tab.click("New claim")
  expect stage_of(tab, 5, "Central binomials") == "written"
  expect stage_of(tab, 2, "Newman's method") == "written"
  expect standings(tab, [5]) == ["Proof written"]
}

test "pressing Enter twice gives neither answer, and the form gets the focus back" {
  tab = open_tab("/")
  tab.click("Open L5")
  tab.click("Edit lemma")
  tab.type("Statement", "Something else.")
  tab.press_in("Name", "enter")
  wait(1s)
  tab.press("enter")
  expect listed(tab) == ["“Central binomials” (L5)"] and tab.is_disabled("Undo")
  tab.click("Keep editing")
  expect tab.is_focused("Name") and tab.value("Statement") == "Something else."
}

test "an answer isn't taken for a lemma that another tab has changed while it was asking" {
  (tab, is_heard) = (open_tab("/"), each(true, false))
  store_board(tab, board_of(["checked"]))
  reword(tab, 1, "Name", "Mine")

  // The second change comes after the person has agreed to save over the first.
  for row in ["checked, given", "checked, given, refuted"] {
    var board = board_of([row])
    board.change(1, it => it.title = "checked")
    store_board(tab, board, is_heard: is_heard)
    tab.click("Same claim")
    expect stored_text(tab) == json.encode(board) and listed(tab).is_empty()
    expect tab.has_text(css("dialog .alert"), "Another tab has changed L1 since you saw it.")
    tab.click("Save anyway")
  }

  expect listed(tab) == ["Its acceptance as given", "Its refutation", "“checked” (L1)"]
  tab.click("New claim")
  expect banner(tab) == "Mine, Proof written, 1 gap left"
}

test "a new claim goes by the board as it's saved, even if this tab hasn't heard of it" {
  tab = open_board(board_of(["", "checked 1", "written 1"]))
  reword(tab, 1, "Name", "Mine")
  store_board(tab, board_of(["", "written 1", "written 1"]))
  expect tab.has_text(css(".question"), "nothing is at stake now")
  store_board(tab, board_of(["", "written 1", "checked 1"]), is_heard: false)
  tab.click("New claim")
  expect lane(tab, "Written") == "L2 L3" and banner(tab).starts_with("Mine")
}

fn edit_partial_summation(tab: BrowserTab, is_taken_off: Bool) {
  tab.click("More for Partial summation")
  tab.click("Edit argument")
  if is_taken_off { tab.click("Remove: L2 Weighted prime count") }
}

fn assume_chebyshev(tab: BrowserTab) {
  tab.type("Assumes", "L5")
  tab.click(role(:option, "L5 Chebyshev's bound"))
}

test "taking an assumption off a checked argument asks whether it's still checked" {
  tab = open_tab("/")
  edit_partial_summation(tab, true)
  tab.click("Save")
  expect listed(tab) == ["L2 Weighted prime count"]
  tab.click("Back to Written")
  expect banner(tab) == "Prime number theorem, Proof written, 1 gap left"
  expect tab.texts(css(".gaps .label")) == ["L1"]

  tab.click("Undo")
  expect banner(tab) == "Prime number theorem, Proof sketched, 3 gaps left"
  edit_partial_summation(tab, true)
  tab.click("Save")
  tab.click("Still checked")
  expect banner(tab) == "Prime number theorem, Established, No gaps ∎"
}

test "swapping an assumption asks too, and a second Enter doesn't answer" {
  tab = open_tab("/")
  edit_partial_summation(tab, true)
  assume_chebyshev(tab)
  tab.press_in("Name", "enter")
  wait(1s)
  tab.press("enter")
  expect listed(tab) == ["L2 Weighted prime count"]
  tab.press("escape")
  expect listed(tab).is_empty() and tab.is_disabled("Undo")
  expect tab.is_visible("Remove: L5 Chebyshev's bound")
}

test "adding an assumption doesn't ask, and nor does taking one off and choosing Written" {
  tab = open_tab("/")
  edit_partial_summation(tab, false)
  assume_chebyshev(tab)
  tab.click("Save")
  expect tab.count(css("dialog")) == 0 and tab.texts(css(".argument .label")) == ["L2", "L5"]
  expect tab.value("Stage of Partial summation") == "checked"

  edit_partial_summation(tab, true)
  tab.click(role(:button, "Written"))
  tab.click("Save")
  expect tab.count(css("dialog")) == 0
  expect banner(tab) == "Prime number theorem, Proof written, 1 gap left"
}

test "it asks too when the argument is saved beside one that another tab has changed" {
  var board = board_of(["checked 2", ""])
  tab = open_board(board)
  tab.click("More for checked 2")
  tab.click("Edit argument")
  tab.click(css(".chip-remove"))
  board.change(1, it => it.arguments[0].assumes = [])
  board.change(1, it => it.arguments[0].stage = :sketched)
  board.delete(2)
  store_board(tab, board)
  tab.click("Save anyway")
  expect listed(tab) == ["L2 (deleted)"]
  tab.click("Back to Written")
  expect tab.texts(css(".worth")) == ["Proof sketched", "Proof written"]
}

test "a question with 200 arguments at stake lists them all, and can be answered" {
  set_time_limit(2m)
  tab = open_board(board_of(["checked"] + List.filled(199, "checked 1")))
  reword(tab, 1, "Name", "Mine")
  expect listed(tab).size == 200
  expect 0.0 < tab.bounding_box(css(".question h2")).y and tab.bounding_box("New claim").y < 760.0
  tab.click("New claim")
  expect tab.texts(css(".lane .count")) == ["0", "0", "200", "0", "0", "0"]
}

test "Escapes too many at a question lose nothing, even over the drawer" {
  tab = open_tab("/")
  tab.resize(each(1280, 390), 800)
  reword(tab, 5, "Statement", "An hour's work")
  for _ in 0..4 { tab.press("escape") }
  expect tab.is_visible("Discard what you've entered?")
  tab.click("Keep editing")
  expect tab.value("Statement") == "An hour's work" and tab.is_disabled("Undo")
  tab.click("Save")
  expect listed(tab) == ["“Central binomials” (L5)"]
  tab.press("escape")
  expect tab.texts(css("dialog:not(.drawer) h2")) == ["Edit L5"]
}
