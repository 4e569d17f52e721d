import test_tabs { css }
import ../helpers/examples { example_board, finished_board, with_checked }
import ../helpers/reading { banner, lane, standings }
import ../helpers/reviewing { choose_theirs, chosen, forecast, review, sections }
import ../helpers/storing { saved }

with test_tabs

test "two halves of a proof merge into a whole one, and one Undo takes that back" {
  set_time_limit(2m)
  mine = with_checked([3])
  tab = review(mine, with_checked([2, 4]))
  expect sections(tab) == ["Differences"] and forecast(tab).is_empty()
  expect chosen(tab)
    == ["L2 “Newman's method”: Mine", "L3 “The 3-4-1 trick”: Mine", "L4 “Contour integral”: Mine"]
  expect tab.texts(css(".difference .stage"))
    == ["Written", "Checked", "Checked", "Sketched", "Written", "Checked"]
  tab.click("Take their progress")
  expect chosen(tab) == [
    "L2 “Newman's method”: Theirs",
    "L3 “The 3-4-1 trick”: Mine",
    "L4 “Contour integral”: Theirs",
  ]
  expect forecast(tab) == [1, 2, 4].map(id => "L{id}: Proof written to Established")
  expect saved(tab) == mine
  tab.click("Merge")
  expect banner(tab) == "Prime number theorem, Established, No gaps ∎"
  expect saved(tab) == finished_board() and tab.count(css("dialog")) == 0
  tab.click("Undo")
  expect saved(tab) == mine and tab.is_disabled("Undo")
}

test "an argument is chosen whole, so it isn't checked with an assumption that nobody checked" {
  set_time_limit(2m)
  var theirs = with_checked([3, 4])
  theirs.change(2, it => it.arguments[0].assumes.push(12))
  tab = review(finished_board(), theirs)
  tab.click("Take their progress")
  expect chosen(tab) == ["L2 “Newman's method”: Mine"] and forecast(tab).is_empty()
  expect tab.texts(css(".side:first-child .label")) == ["L3", "L4", "L5", "L14", "L15"]
  expect tab.texts(css(".side:last-child .label")) == ["L3", "L4", "L5", "L14", "L15", "L12"]
  choose_theirs(tab, 1)
  tab.click("Merge")
  expect saved(tab) == theirs and standings(tab, [1, 2, 6]) == List.filled(3, Text("Rests on hope"))
}

test "their refutation is progress, and marks nothing else false" {
  set_time_limit(2m)
  tab = review(finished_board(), finished_board().with_refuted(4, true))
  expect tab.texts(css(".side > :last-child")) == ["Not refuted", "Refuted"]
  tab.click("Take their progress")
  expect chosen(tab) == ["L4 Refutation: Theirs"]
  expect forecast(tab) == [
    "L1: Established to Rests on hope",
    "L2: Established to Rests on hope",
    "L4: Established to Refuted",
    "L6: Proof sketched to Rests on hope",
  ]
  tab.click("Merge")
  expect lane(tab, "Refuted") == "L4 L13"
  expect standings(tab, [1, 2, 6]) == List.filled(3, Text("Rests on hope"))
}

test "notes and an acceptance are only taken by choice, and a choice can be taken back" {
  set_time_limit(2m)
  var theirs = example_board()
  theirs.change(12, it => it.notes = "Ask Ada.")
  theirs.change(14, it => it.is_accepted = false)
  tab = review(example_board(), theirs)
  tab.click("Take their progress")
  expect chosen(tab) == ["L12 Notes: Mine", "L14 Acceptance: Mine"]
  expect tab.texts(css(".side > :last-child"))
    == ["No notes", "Ask Ada.", "Accepted as given", "Not accepted"]
  for place in [1, 2] { choose_theirs(tab, place) }
  expect forecast(tab).has("L14: Given to Rests on hope")
  tab.click(css(".difference:nth-of-type(2) .side:first-child"))
  tab.click("Merge")
  theirs.change(14, it => it.is_accepted = true)
  expect saved(tab) == theirs
}
