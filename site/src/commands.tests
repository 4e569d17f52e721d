import test_tabs { css, open_tab }
import ./helpers/reading { lane, verdict }

with test_tabs

test "a lemma can be found, argued for and left without the mouse" {
  tab = open_tab("/")
  tab.press("/")
  tab.type(css(".palette input"), "cram")
  tab.press("enter")
  tab.press("a")
  expect tab.value("Name") == ""
  tab.type("Name", "Random model")
  tab.press("enter")
  expect verdict(tab, 12) == "Proof sketched: By “Random model”"
  tab.press("ctrl+z")
  expect verdict(tab, 12) == "Rests on hope"
  tab.press("escape")
  expect tab.texts(css(".details h2")) == ["Prime number theorem"]
}

test "a card moves by the keys that the help names" {
  tab = open_tab("/")
  tab.press("?")
  expect tab.count(css(".legend dt")) == 7
  tab.click("Done")
  tab.focus(css(".sortable-row:has(#card-4) .sortable-handle"))
  for name in ["space", "right", "space"] { tab.press(name) }
  expect lane(tab, "Written") == "L2 L6" and verdict(tab, 4).starts_with("Established")
}

test "the keys work while the details cover a narrow window" {
  tab = open_tab("/")
  tab.resize(1100, 800)
  tab.click("Open L12")
  tab.press("a")
  tab.type("Name", "Random model")
  tab.press("enter")
  expect tab.texts(css(".argument h4")) == ["Random model"]
  tab.press("ctrl+z")
  expect tab.count(css(".argument")) == 0

  // Escape closes a menu first, and then the details.
  tab.click("More for this lemma")
  for left in [1, 0] {
    tab.press("escape")
    expect tab.count(css(".details")) == left
  }
}
