import test_tabs { css, open_tab }
import ./helpers/doing { drag_to, give_file }
import ./helpers/reading { banner, lane }
import ./helpers/sketches { board_of }
import ./helpers/storing { store_board }

with test_tabs

test "the first lemma on a new board is its main theorem" {
  tab = open_tab("/")
  tab.click("start your own board")
  tab.reload()
  tab.click("State the main theorem")
  tab.type("Name", "Goldbach")
  tab.click("Save")
  expect banner(tab) == "Goldbach, Rests on hope, 1 gap left"
}

test "work isn't replaced without asking, and Undo brings it back" {
  tab = open_tab("/")
  drag_to(tab, 7, "Refuted")
  for answer in ["Cancel", "Replace"] {
    expect lane(tab, "Refuted") == "L7 L13"
    tab.click("File")
    tab.click("New board")
    tab.click(answer)
  }

  expect tab.count(css(".lemma")) == 0
  tab.click("Undo")
  expect lane(tab, "Refuted") == "L7 L13"
}

test "a downloaded board opens in another browser" {
  tab = open_tab("/")
  drag_to(tab, 4, "Checked")
  tab.click("File")
  tab.click("Download")
  other = open_tab("/", browser: "colleague")
  give_file(other, "Open…", tab.downloads()[0].text())
  expect banner(other) == "Prime number theorem, Proof sketched, 2 gaps left"
}

test "a file that isn't a whole board is refused, and changes nothing" {
  tab = open_tab("/")
  dangling = json.encode(board_of(["checked 2", ""])).replace("[2]", "[3]")
  give_file(tab, "Open…", each(Text("hello"), Text(`{}`), dangling))
  expect tab.has_text(css(".toast"), "That file isn't a board") and tab.is_disabled("Undo")
}

test "an argument from a file can be edited even if it assumes itself, or one lemma twice" {
  tab = open_tab("/")
  give_file(tab, "Open…", json.encode(board_of(["checked 1 2 2", "given"])))
  expect banner(tab) == "checked 1 2 2, Unproved, 1 gap left"
  tab.click("More for checked 1 2 2")
  tab.click("Edit argument")
  expect tab.count(css(".chip")) == 2
}

test "work that this tab hasn't heard of isn't replaced without asking" {
  tab = open_tab("/")
  store_board(tab, board_of(["checked"]), is_heard: false)
  tab.click("start your own board")
  expect tab.is_visible("Replace this board?")
}

test "a file that has no numbers left for new lemmas is refused" {
  tab = open_tab("/")
  give_file(tab, "Open…", `{"lemmas":[],"next_id":9223372036854775807}`)
  expect tab.count(css(".toast"), showing: "That file isn't a board") == 1
  expect tab.is_disabled("Undo")
}
