import test_tabs { css, open_tab }
import ../helpers/doing { choose_for }
import ../helpers/reading { banner, rows }

with test_tabs

test "a card opens to show what each argument is worth, and leads on to its assumptions" {
  tab = open_tab("/")
  tab.click("Open L8")
  expect tab.texts(css(".worth"))
    == ["Rests on hope: waits on L7", "Assumes refuted L13", "Circular through L9"]
  expect tab.texts(css(".argument:has(.best) h4")) == ["Stieltjes' route"]
  expect tab.texts(css(".users .label")) == ["L3", "L9"]
  expect rows(tab, ".gaps") == ["L7: Find an argument"]
  tab.click(css(".gaps button"))
  expect tab.texts(css(".details h2")) == ["Mertens conjecture"]
  tab.click("Close")
  expect tab.texts(css(".details h2")) == ["Prime number theorem"]
}

test "a gap on a circle says where the circle can be broken" {
  tab = open_tab("/")
  tab.click("Open L10")
  expect rows(tab, ".gaps") == ["L10: Find a new argument, or break the circle through L11"]
}

test "any lemma can be the main theorem" {
  tab = open_tab("/")
  choose_for(tab, 9, "Make it the main theorem")
  expect banner(tab) == "Von Koch's error term, Rests on hope, 2 gaps left"
}
