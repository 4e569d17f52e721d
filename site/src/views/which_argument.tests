// "Which argument…?" beside a second tab. With one tab, it's tested in moves.tests.
import test_tabs { BrowserTab, css, open_tab }
import ../helpers/doing { click_all, drag_to, open_example, refute, reword }
import ../helpers/reading { banner, standings }
import ../helpers/storing { saved }

with test_tabs

// The first tab is asking which argument for L3 is now checked.
fn ask_beside_another() -> (BrowserTab, BrowserTab) {
  (tab, other) = (open_example(), open_tab("/"))
  drag_to(tab, 3, "Checked")
  (tab, other)
}

fn pick_the_trick(tab: BrowserTab) { tab.click(css(".choice", showing: "The 3-4-1 trick")) }

test "an answer leaves a refutation that another tab made meanwhile, until the card is dragged again" {
  set_time_limit(2m)
  (tab, other) = ask_beside_another()
  refute(other, 3)
  theirs = saved(other)
  pick_the_trick(tab)
  expect saved(tab) == theirs
  expect tab.is_visible("Another tab has changed L3 since you saw it, so nothing was saved.")
  for either in [tab, other] {
    expect standings(either, [3, 1]) == ["Refuted", "Rests on hope"]
  }

  expect theirs.get(3)?.arguments.map(it => it.stage.label) == ["Sketched", "Sketched"]

  drag_to(tab, 3, "Checked")
  pick_the_trick(tab)
  expect standings(tab, [3]) == ["Established"]
  expect banner(tab) == "Prime number theorem, Proof written, 2 gaps left"
}

test "an answer checks nothing if another tab has restated the lemma, or what the argument assumes" {
  set_time_limit(2m)
  (tab, other) = ask_beside_another()
  id = each(3, 14)
  reword(other, id, "Statement", "1 = 2")
  if id == 14 { other.click("Same claim") }
  theirs = saved(other)
  pick_the_trick(tab)
  expect saved(tab) == theirs and standings(tab, [3]) == ["Proof sketched"]
  expect tab.is_visible("Another tab has changed L{id} since you saw it, so nothing was saved.")
}

test "a change to another card doesn't stop the answer" {
  set_time_limit(2m)
  (tab, other) = ask_beside_another()
  refute(other, 7)
  pick_the_trick(tab)
  expect standings(tab, [3, 7]) == ["Established", "Refuted"]
}

test "an answer saves nothing if another tab has renamed the lemma" {
  set_time_limit(2m)
  (tab, other) = ask_beside_another()
  reword(other, 3, "Name", "No zeros")
  pick_the_trick(tab)
  expect tab.is_visible("Another tab has changed L3 since you saw it, so nothing was saved.")
  expect standings(tab, [3]) == ["Proof sketched"]
}

test "nor if another tab has emptied the board" {
  set_time_limit(2m)
  (tab, other) = ask_beside_another()
  click_all(other, ["File", "New board"])
  pick_the_trick(tab)
  expect tab.is_visible("Another tab has removed L3, so nothing was saved.")
  expect saved(tab).lemmas.is_empty() and tab.count(css(".lemma")) == 0
}

test "new notes on what the argument assumes don't stop the answer, and are kept" {
  set_time_limit(2m)
  (tab, other) = ask_beside_another()
  reword(other, 14, "Notes", "From 1737.")
  pick_the_trick(tab)
  expect tab.count(css(".toast")) == 0 and standings(tab, [3]) == ["Established"]
  expect saved(tab).get(14)?.notes == "From 1737."
}
