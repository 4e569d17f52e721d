import test_tabs { BrowserTab, css, open_tab }
import ../helpers/doing { drag_to, hold_over, refute }
import ../helpers/reading { banner, lane, rows, verdict }

with test_tabs

fn tagged(tab: BrowserTab, fate: Str) -> List<Text> {
  tab.texts(css(".lemma:has(.{fate}) .label")).sorted()
}

test "refuting a card shows what falls and what survives, and marks nothing else false" {
  tab = open_tab("/")
  drag_to(tab, 7, "Refuted")
  expect rows(tab, ".fallen") == ["L8: Rests on hope → Unproved", "L9: Rests on hope → Unproved"]
  expect rows(tab, ".survivors").sorted() == [
    "L1: Proof sketched, by “Partial summation”",
    "L2: Proof sketched, by “Newman's method”",
    "L3: Proof sketched, by “The 3-4-1 trick”",
    "L6: Proof sketched, by “Landau's equivalence”",
  ]
  expect tagged(tab, "falls") == ["L8", "L9"]
  expect tagged(tab, "survives") == ["L1", "L2", "L3", "L6"]
  expect lane(tab, "Refuted") == "L7 L13"
  expect verdict(tab, 8) == "Unproved: No argument for it holds"
}

test "holding a card over Refuted shows what would fall" {
  tab = open_tab("/")
  hold_over(tab, 7, "Refuted")
  expect tagged(tab, "falls") == ["L8", "L9"]
  tab.press("escape")
  expect tagged(tab, "falls").is_empty()
}

test "supposing changes nothing, and ends when another card is opened" {
  tab = open_tab("/")
  tab.click("Open L4")
  tab.click("What if it's false?")
  expect tab.is_visible("What would fall") and tagged(tab, "falls") == ["L1", "L2", "L6"]
  expect tab.is_disabled("Undo")
  tab.click("Open L7")
  expect tagged(tab, "falls").is_empty()
}

test "withdrawing a refutation puts everything back" {
  tab = open_tab("/")
  refute(tab, 14)
  expect banner(tab) == "Prime number theorem, Rests on hope, 3 gaps left"
  tab.click("Withdraw the refutation")
  expect verdict(tab, 14) == "Given" and tagged(tab, "falls").is_empty()
  expect banner(tab) == "Prime number theorem, Proof sketched, 3 gaps left"
}

test "refuting what was established is flagged as a conflict" {
  tab = open_tab("/")
  drag_to(tab, 5, "Refuted")
  expect verdict(tab, 5) == "Refuted: Conflicts with its own proof"
}

test "a main theorem that loses its only argument needs a new one" {
  tab = open_tab("/")
  drag_to(tab, 2, "Refuted")
  tab.click(css(".banner"))
  expect banner(tab) == "Prime number theorem, Unproved, 1 gap left"
  expect rows(tab, ".gaps") == ["L1: Find a new argument, since none of its own holds"]
}
