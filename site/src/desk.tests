import json
import test_tabs { BrowserTab, css, open_tab, role }
import ./helpers/doing { choose_for }
import ./helpers/reading { banner, lane }
import ./helpers/sketches { board_of }
import ./helpers/storing { open_board, store_board }

// Each lemma has a written argument from the next two, and a checked one from the one before it, so
// the whole board is one knot of circles. The last two are given.
fn long_chain(count: Int) -> Board {
  rows = List.filled_by(count - 2, at => "written {at + 2} {at + 3}, checked {max(at, 1)}")
  board_of(rows.map(row => row[..]) + ["given", "given"])
}

test "a board of 200 lemmas can be worked on" with test_tabs {
  set_time_limit(2m)
  tab = open_board(long_chain(200))
  expect banner(tab).ends_with("Proof written, 198 gaps left")
  tab.click("Open L200")
  tab.click("What if it's false?")
  expect tab.count(css(".falls")) == 198
  tab.click("Open L100")
  tab.click("Add an argument")
  tab.type("Name", "Directly")
  tab.click(css(".segmented button", text: "Checked"))
  tab.click("Save")
  expect banner(tab).ends_with("Proof written, 99 gaps left")
  tab.click("Map")
  expect tab.count(css(".node[data-standing=established]")) == 99
}

test "on a board of 200 lemmas, two can be combined, and a route drawn by itself" with test_tabs {
  set_time_limit(2m)
  tab = open_board(long_chain(200))
  choose_for(tab, 100, "Duplicate of…")
  expect tab.count(css(".duplicate [role=option]")) == 199
  tab.type("The card that stays", "L200")
  tab.press("enter")
  tab.click("Combine")

  // L101 was checked from L100, so it and all after it are established. L1 to L99 are still gaps.
  expect banner(tab).ends_with("Proof written, 99 gaps left")
  tab.click("Open L150")
  tab.click("Map")
  tab.click("Route only")
  expect tab.count(css(".node")) == 51 and tab.count(css(".knot")) == 50
}

test "Undo goes back 100 steps, and a reload clears it" with test_tabs {
  set_time_limit(2m)
  tab = open_board(board_of(["sketched"]))
  for step in 0..101 {
    tab.type("Stage of sketched", if step % 2 == 0 { "Written" } else { "Checked" })
  }

  for _ in 0..100 { tab.click("Undo") }
  expect tab.is_disabled("Undo") and tab.is_enabled("Redo") and lane(tab, "Written") == "L1"
  tab.click("Redo")
  tab.reload()
  expect tab.is_disabled("Undo") and tab.is_disabled("Redo") and lane(tab, "Checked") == "L1"
}

test "saving an argument for a lemma that another tab deleted says so, and adds nothing"
    with test_tabs {
  var board = board_of(["", ""])
  tab = open_board(board)
  tab.click("Add an argument")
  tab.type("Name", "Sieve")
  tab.type("Assumes", "Parity")
  tab.click(role(:option, "New lemma: Parity"))
  board.delete(1)
  store_board(tab, board)
  tab.press_in("Name", "enter")
  expect tab.texts(css("dialog .alert"))
    == ["Another tab has deleted L1. This can be saved if it's brought back."]
  expect tab.is_disabled("Save") and tab.texts(css(".lemma .label")) == ["L2"]
}

test "setting a stage on a lemma that has gone unnoticed says so" with test_tabs {
  tab = open_board(board_of(["sketched"]))
  store_board(tab, Board(), is_heard: false)
  tab.type("Stage of sketched", "Checked")
  expect tab.is_visible("That lemma was deleted in another tab.")
}

test "an open form warns if another tab gives its number to another lemma" with test_tabs {
  tab = open_tab("/")
  tab.click(each("Add an argument", "Edit lemma"))
  expect tab.count(css("dialog .alert")) == 0
  store_board(tab, board_of(["sketched"]))
  expect tab.texts(css("dialog .alert p:first-child"))
    == ["Another tab has changed the board, and L1 is now “sketched”."]
}

// Begins a checked argument for L1 that assumes L2.
fn argue_from_second(tab: BrowserTab) {
  tab.click("Add an argument")
  tab.type("Name", "Sieve")
  tab.click(role(:button, "Checked"))
  tab.type("Assumes", "L2")
  tab.click(role(:option, "L2 sketched"))
}

test "an assumption isn't swapped for the lemma that another tab gives its number to"
    with test_tabs {
  tab = open_board(board_of(["sketched", "sketched"]))
  argue_from_second(tab)
  store_board(tab, board_of(["sketched", "given"]))
  tab.press_in("Name", "enter")
  expect banner(tab) == "sketched, Proof sketched, 1 gap left"
  expect tab.texts(css("dialog .alert p"))
    == ["Another tab has changed the board, and L2 is now “given”."]
}

test "renaming a lemma keeps the statement that another tab has given it" with test_tabs {
  (tab, other) = (open_tab("/"), open_tab("/"))
  tab.click("Edit lemma")
  tab.type("Name", "PNT")
  other.click("Edit lemma")
  other.type("Statement", "Primes thin out.")
  other.click("Save")
  other.click("Same claim")
  tab.click("Save anyway")
  expect tab.texts(css(".details h2, .details > header .statement")) == ["PNT", "Primes thin out."]
}

test "what's typed for a lemma that another tab deletes stays in the form" with test_tabs {
  var board = board_of(["", ""])
  tab = open_board(board)
  tab.click(each("Add an argument", "Edit lemma"))
  tab.type("Name", "An hour's work")
  board.delete(1)
  store_board(tab, board)
  tab.press_in("Name", "enter")
  expect tab.count(css("dialog")) == 1 and tab.value("Name") == "An hour's work"
}

test "an argument that another tab has changed is saved beside it, after a warning" with test_tabs {
  tab = open_board(board_of(["sketched"]))
  tab.click("More for sketched")
  tab.click("Edit argument")
  tab.type("Name", "Mine")
  var board = board_of(["sketched"])
  board.change(1, it => it.arguments[0].title = "Theirs")
  store_board(tab, board)
  expect tab.texts(css("dialog .alert p")) == [
    "Another tab has changed L1 since you saw it.",
    "This argument isn't there as it was, so saving adds it as another.",
  ]
  tab.click("Save anyway")
  expect tab.texts(css(".argument h4")) == ["Theirs", "Mine"]
}

test "a lemma that another tab adds while the form is open can be assumed with no warning"
    with test_tabs {
  tab = open_board(board_of(["sketched"]))
  tab.click("Add an argument")
  tab.type("Name", "Sieve")
  store_board(tab, board_of(["sketched", "given"]))
  tab.type("Assumes", "L2")
  tab.click(role(:option, "L2 given"))
  tab.click("Save")
  expect tab.texts(css(".argument .label")) == ["L2"]
}

test "work that the browser couldn't store isn't lost to a reload without a question"
    with test_tabs {
  tab = open_board(board_of(["sketched"]))
  tab.set_storage_full(true)
  tab.type("Stage of sketched", "Written")
  tab.reload()
  expect tab.browser_messages() == ["Leave site?"]
}

test "the board can be downloaded for as long as it isn't stored" with test_tabs {
  tab = open_board(board_of(["sketched"]))
  tab.set_storage_full(true)
  tab.type("Stage of sketched", "Written")
  tab.click("Download the board")
  expect json.decode<Board>(tab.downloads()[0].text()).get(1)?.stage() == :written
  tab.set_storage_full(false)
  tab.type("Stage of sketched", "Checked")
  expect tab.count(css(".alert")) == 0
  tab.reload()
  expect tab.browser_messages().is_empty() and lane(tab, "Checked") == "L1"
}
