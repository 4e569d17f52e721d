import test_tabs { css, open_tab }
import ../helpers/doing { add_lemma, choose_for, click_all, open_example }
import ../helpers/reading { banner, rows }

with test_tabs

test "a card opens to show what each argument is worth, and leads on to its assumptions" {
  tab = open_tab("/")
  tab.click("Open L8")
  expect tab.texts(css(".worth"))
    == ["Rests on hope: waits on L7", "Assumes refuted L13", "Circular through L9"]
  expect tab.texts(css(".argument:has(.best) h4")) == ["Stieltjes' route"]
  expect tab.texts(css(".users .label")) == ["L3", "L9"]
  expect rows(tab, ".gaps") == ["L7: Find an argument"]
  tab.click(css(".gaps button"))
  expect tab.texts(css(".details h2")) == ["Mertens conjecture"]
  tab.click("Close")
  expect tab.texts(css(".details h2")) == ["Prime number theorem"]
}

test "a gap on a circle says where the circle can be broken" {
  tab = open_tab("/")
  tab.click("Open L10")
  expect rows(tab, ".gaps") == ["L10: Find a new argument, or break the circle through L11"]
}

test "any lemma can be the main theorem" {
  tab = open_tab("/")
  choose_for(tab, 9, "Make it the main theorem")
  expect banner(tab) == "Von Koch's error term, Rests on hope, 2 gaps left"
}

test "once the main theorem is deleted, there's none until one is chosen" {
  set_time_limit(2m)
  tab = open_example()
  choose_for(tab, 1, "Delete lemma")
  tab.click("Delete")
  expect banner(tab) == ""
  expect tab.is_visible(
    "There's no main theorem. Open a card, and choose it from that card's menu."
  )
  add_lemma(tab, "Next")
  expect tab.texts(css(".details .top .label, .details h2")) == ["L16", "Next"]
  expect banner(tab) == ""
  click_all(tab, ["More for this lemma", "Make it the main theorem"])
  expect banner(tab) == "Next, Rests on hope, 1 gap left"
}
