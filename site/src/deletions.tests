import test_tabs { BrowserTab, css, open_tab }
import ./reading { lane, verdict }

with test_tabs

fn delete_argument(tab: BrowserTab, id: Int, title: Str) {
  tab.click("Open L{id}")
  tab.click("More for {title}")
  tab.click("Delete argument")
}

fn delete_lemma(tab: BrowserTab, id: Int) {
  tab.click("Open L{id}")
  tab.click("More for this lemma")
  tab.click("Delete lemma")
}

test "deleting an argument asks first, by its name" {
  tab = open_tab("/")
  delete_argument(tab, 4, "Contour integral")
  expect tab.is_visible("Delete the argument “Contour integral”?")
  tab.click("Cancel")
  expect verdict(tab, 4).starts_with("Proof written") and tab.is_disabled("Undo")
  delete_argument(tab, 4, "Contour integral")
  tab.click("Delete")
  expect verdict(tab, 4) == "Rests on hope"
  tab.click("Undo")
  expect verdict(tab, 4) == "Proof written: By “Contour integral”"
}

test "deleting a lemma asks first, and says how many arguments go with it" {
  tab = open_tab("/")
  delete_lemma(tab, 1)
  expect tab.is_visible("Delete L1, “Prime number theorem”?")
  expect tab.is_visible("1 argument goes with it.")
  tab.press("escape")
  expect lane(tab, "Checked") == "L1 L5 L8 L10" and tab.is_disabled("Undo")
  delete_lemma(tab, 1)
  tab.click("Delete")
  expect lane(tab, "Checked") == "L5 L8 L10" and tab.is_visible("L1 was deleted.")
}

test "a lemma that another assumes is refused, with no question" {
  tab = open_tab("/")
  delete_lemma(tab, 2)
  expect tab.is_visible("L2 can't be deleted while it's assumed by L1 and L6.")
  expect tab.count(css("dialog")) == 0 and tab.is_disabled("Undo")
}
