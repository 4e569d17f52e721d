import test_tabs { css, open_tab }
import ./helpers/doing { choose_for, drag_to, hold_over }
import ./helpers/reading { lane, verdict }

with test_tabs

test "dragging a card forward advances its only argument" {
  tab = open_tab("/")
  drag_to(tab, 4, "Checked")
  expect lane(tab, "Checked") == "L4 L1 L5 L8 L10"
  expect verdict(tab, 4) == "Established: By “Contour integral”"
}

test "a circle establishes nothing, even when all of it is checked" {
  tab = open_tab("/")
  drag_to(tab, 11, "Checked")
  expect lane(tab, "Checked") == "L11 L1 L5 L8 L10"
  expect verdict(tab, 11) == "Unproved: Circular through L10"
  drag_to(tab, 11, "Given")
  expect verdict(tab, 10) == "Established: By “Hardy and Littlewood”"
}

test "with several arguments it asks which, and advances only that one" {
  tab = open_tab("/")
  drag_to(tab, 3, "Checked")
  expect tab.texts(css(".choice small"))
    == ["Sketched, and assumes L14 and L15", "Sketched, and assumes L8"]
  tab.click(css(".choice", showing: "From Riemann"))
  expect lane(tab, "Checked") == "L3 L1 L5 L8 L10"
  expect verdict(tab, 3) == "Proof sketched: By “The 3-4-1 trick”"
}

test "a card with no argument doesn't move until one is recorded" {
  tab = open_tab("/")
  drag_to(tab, 13, "Written")
  tab.click("Cancel")
  expect lane(tab, "Refuted") == "L13" and tab.is_disabled("Undo")
  drag_to(tab, 13, "Written")
  tab.type("Name", "Second thoughts")
  tab.click("Save")
  expect lane(tab, "Written") == "L13 L2 L4 L6"
  expect verdict(tab, 8) == "Proof written: Waits on L13"
}

test "dragging a card back says what it did to the arguments" {
  tab = open_tab("/")
  drag_to(tab, 2, "Conjectured")
  expect tab.is_visible("2 arguments for L2 went back to conjectured.")
  expect verdict(tab, 2) == "Rests on hope: Only ideas so far"
}

test "Escape abandons a drag" {
  tab = open_tab("/")
  hold_over(tab, 4, "Checked")
  tab.press("escape")
  tab.pointer_up()
  expect lane(tab, "Written") == "L2 L4 L6" and tab.is_disabled("Undo")
}

test "reordering a lane changes no standing" {
  tab = open_tab("/")
  drag_to(tab, 9, "Sketched")
  expect lane(tab, "Sketched") == "L9 L3 L11" and verdict(tab, 9) == "Rests on hope: Waits on L8"
}

test "a card can be moved from its menu" {
  tab = open_tab("/")
  choose_for(tab, 7, css("[role=menuitemradio]", text: "Given"))
  expect verdict(tab, 8) == "Established: By “Stieltjes' route”"
}
