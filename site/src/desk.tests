import json
import test_tabs { css, open_tab }
import ./reading { banner }
import ./rules/sketches { board_of }

// Each lemma has a written argument from the next two, and a checked one from the one before it, so
// the whole board is one knot of circles. The last two are given.
fn long_chain(count: Int) -> Board {
  rows = List.filled_by(count - 2, at => "written {at + 2} {at + 3}, checked {max(at, 1)}")
  board_of(rows.map(row => row[..]) + ["given", "given"])
}

test "a board of 200 lemmas can be worked on" with test_tabs {
  set_time_limit(2m)
  tab = open_tab("/")
  tab.store(:unsent, "board", json.encode(long_chain(200)))
  expect banner(tab).ends_with("Proof written, 198 gaps left")
  tab.click("Open L200")
  tab.click("What if it's false?")
  expect tab.count(css(".falls")) == 198
  tab.click("Open L100")
  tab.click("Add an argument")
  tab.type("Name", "Directly")
  tab.click(css(".segmented button", text: "Checked"))
  tab.click("Save")
  expect banner(tab).ends_with("Proof written, 99 gaps left")
  tab.click("Map")
  expect tab.count(css(".node[data-standing=established]")) == 99
}
