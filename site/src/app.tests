import test_tabs { css, open_tab }
import ./helpers/doing { choose_for, drag_to, open_example }
import ./helpers/reading { banner, lane, rows, standings, verdict }
import ./helpers/sketches { board_of }
import ./helpers/storing { open_board }

with test_tabs

test "README.md's example runs as it's shown" {
  set_time_limit(2m)
  tab = open_example()
  drag_to(tab, 7, "Refuted")
  expect standings(tab, [8, 9]) == ["Unproved", "Unproved"]
  expect banner(tab) == "Prime number theorem, Proof sketched, 3 gaps left"
  drag_to(tab, 4, "Checked")
  expect banner(tab) == "Prime number theorem, Proof sketched, 2 gaps left"
  drag_to(tab, 3, "Checked")
  tab.click(css(".choice", showing: "The 3-4-1 trick"))
  expect banner(tab) == "Prime number theorem, Proof written, 1 gap left"
  drag_to(tab, 2, "Checked")
  tab.click(css(".choice", showing: "Newman's method"))
  expect banner(tab) == "Prime number theorem, Established, No gaps ∎"
  tab.reload()
  expect banner(tab) == "Prime number theorem, Established, No gaps ∎"
  expect standings(tab, [6, 7, 8, 9]) == ["Proof sketched", "Refuted", "Unproved", "Unproved"]
}

test "each card is in the lane of its furthest argument" {
  tab = open_tab("/")
  expect lane(tab, "Conjectured") == "L7 L12"
  expect lane(tab, "Sketched") == "L3 L9 L11"
  expect lane(tab, "Written") == "L2 L4 L6"
  expect lane(tab, "Checked") == "L1 L5 L8 L10"
  expect lane(tab, "Refuted") == "L13"
  expect lane(tab, "Given") == "L14 L15"
  expect tab.texts(css(".lane .count")) == ["2", "3", "3", "4", "1", "2"]
}

test "cards in one lane can have quite different standings" {
  tab = open_tab("/")
  expect verdict(tab, 1) == "Proof sketched: Waits on L2"
  expect verdict(tab, 5) == "Established: By “Central binomials”"
  expect verdict(tab, 8) == "Rests on hope: Waits on L7"
  expect verdict(tab, 10) == "Unproved: Circular through L11"
}

test "the main theorem lists its gaps, widest first" {
  tab = open_tab("/")
  expect banner(tab) == "Prime number theorem, Proof sketched, 3 gaps left"
  expect tab.texts(css(".plank[data-kind=given]")).sorted() == ["L14", "L15"]
  expect tab.texts(css(".plank[data-kind=established]")) == ["L5"]
  expect tab.count(css(".plank")) == 7
  expect rows(tab, ".gaps") == [
    "L3: Write out and check “The 3-4-1 trick”",
    "L4: Check “Contour integral”",
    "L2: Check “Newman's method”",
  ]
}

test "every lane is in view on a tablet or a small laptop" {
  tab = open_tab("/")
  tab.resize(each(1024, 1200), 700)
  expect not tab.overflows_horizontally(css(".lanes"))
}

test "on a phone the page fits, and the details open over it" {
  tab = open_tab("/")
  tab.resize(390, 800)
  expect not tab.overflows_horizontally(css("html")) and tab.count(css(".details")) == 0
  tab.click(css(".banner"))
  expect tab.texts(css(".gaps .label")) == ["L3", "L4", "L2"]
  tab.click("Edit lemma")
  tab.type("Name", "PNT")
  tab.click("Save")
  tab.click("Close")
  expect tab.count(css(".details")) == 0 and banner(tab).starts_with("PNT")
}

test "clicking and typing at random breaks nothing" {
  set_time_limit(2m)
  tab = open_tab("/")
  tab.run_random_steps(150)
}

// Each lemma has a written argument from the next two, and a checked one from the one before it, so
// the whole board is one knot of circles. The last two are given.
fn long_chain(count: Int) -> Board {
  rows = List.filled_by(count - 2, at => "written {at + 2} {at + 3}, checked {max(at, 1)}")
  board_of(rows.map(row => row[..]) + ["given", "given"])
}

test "a board of 200 lemmas can be worked on" {
  set_time_limit(2m)
  tab = open_board(long_chain(200))
  expect banner(tab).ends_with("Proof written, 198 gaps left")
  tab.click("Open L200")
  tab.click("What if it's false?")
  expect tab.count(css(".falls")) == 198
  tab.click("Open L100")
  tab.click("Add an argument")
  tab.type("Name", "Directly")
  tab.click(css(".segmented button", text: "Checked"))
  tab.click("Save")
  expect banner(tab).ends_with("Proof written, 99 gaps left")
  tab.click("Map")
  expect tab.count(css(".node[data-standing=established]")) == 99
}

test "on a board of 200 lemmas, two can be combined, and a route drawn by itself" {
  set_time_limit(2m)
  tab = open_board(long_chain(200))
  choose_for(tab, 100, "Duplicate of…")
  expect tab.count(css(".duplicate [role=option]")) == 199
  tab.type("The card that stays", "L200")
  tab.press("enter")
  tab.click("Combine")

  // L101 was checked from L100, so it and all after it are established. L1 to L99 are still gaps.
  expect banner(tab).ends_with("Proof written, 99 gaps left")
  tab.click("Open L150")
  tab.click("Map")
  tab.click("Route only")
  expect tab.count(css(".node")) == 51 and tab.count(css(".knot")) == 50
}
