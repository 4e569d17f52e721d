import test_tabs { BrowserTab, css, open_tab }
import ../helpers/doing { open_finished_board }
import ../helpers/sketches { board_of }
import ../helpers/storing { store_board }

with test_tabs

fn planks(tab: BrowserTab, kind: Str) -> List<Text> {
  tab.texts(css(".plank[data-kind={kind}]")).sorted()
}

test "a given comes first, has an icon, and isn't filled in like what was proved" {
  tab = open_finished_board()
  expect planks(tab, "given") == ["L14", "L15"]
  expect planks(tab, "established") == ["L1", "L2", "L3", "L4", "L5"]
  expect tab.texts(css(".plank:has(svg)")).sorted() == ["L14", "L15"]
  expect tab.texts(css(".plank"))[..2].sorted() == ["L14", "L15"]
}

test "the legend explains each kind of label that a route can have" {
  tab = open_tab("/")
  board = board_of(["checked 2 3 4 5 6", "given", "checked", "written", "sketched", ""])
  store_board(tab, board)
  var explained = List<Text>()
  for at, label in tab.texts(css(".plank")) {
    kind = tab.attribute(css(".plank:nth-child({at + 1})"), "data-kind") else "none"
    entry = tab.texts(css(".route-legend li:has([data-kind={kind}]) .meaning"))
    explained.push("{label} {entry.join("")}")
  }

  expect explained.sorted() == [
    "L1 Checked, but waiting",
    "L2 Given, not proved",
    "L3 Established",
    "L4 Gap: written",
    "L5 Gap: sketched",
    "L6 Gap: needs an argument",
  ]
}
