import test_tabs { css }
import ../helpers/sketches { board_of }
import ../helpers/storing { open_board }

with test_tabs

test "a given lemma isn't proved by what follows from it" {
  tab = open_board(board_of(["given, checked 2", "checked 1"]))
  expect tab.texts(css(".worth")) == ["Circular through L2"]
  tab.click("More for checked 2")
  tab.click("Edit argument")
  expect tab.texts(css(".forecast strong")) == ["Circular through L2"]
  tab.click("Cancel")
  tab.click("Map")
  expect tab.attribute(css("#knot-1-0"), "data-standing") == "unproved"
}

test "an argument gets no credit for what its assumption owes to the lemma itself" {
  tab = open_board(board_of(["checked 2, checked", "checked 1, sketched"]))
  expect tab.texts(css(".worth"))
    == ["Proof sketched: partly circular through L2", "A complete proof"]
}
