import test_tabs { BrowserTab, css }
import ../helpers/examples { example_board, finished_board }
import ../helpers/reading { stage_of, standings }
import ../helpers/reviewing { chosen, forecast, review, sections }
import ../helpers/storing { saved }
import ../rules/boards { Board }
import ../rules/rewordings { Rewording }

with test_tabs

const sharper = `$\psi(x) = x + O(\sqrt{x})$`

fn with_new_claim(id: Int) -> Board {
  var board = example_board()
  Rewording { lemma: id, statement: sharper }.save_to(edit board, true)
  board
}

fn gaps(tab: BrowserTab) -> List<Text> {
  tab.click("Open L1")
  tab.texts(css(".gaps .label"))
}

test "a restated lemma is shown both ways, and can't be merged until both questions are answered" {
  set_time_limit(2m)
  tab = review(finished_board(), with_new_claim(2))
  expect tab.texts(css(".doubt .whose")) == ["My L2", "Their L2"]
  expect tab.count(css(".doubt .formula")) == 2
    and tab.count(css(".doubt .side:last-child msqrt")) == 1
  expect tab.is_disabled("Merge") and not tab.is_visible("Same claim")
  tab.click("Their words")
  expect tab.is_disabled("Merge") and tab.is_visible("Answer 1 doubt first")
  expect tab.texts(css(".stakes li")) == ["“Newman's method” (L2)", "“Partial summation” (L1)"]
  tab.click("Same claim")
  expect forecast(tab).is_empty() and not tab.is_visible("Answer 1 doubt first")
  tab.click("Merge")
  expect saved(tab).get(2)?.statement == sharper and standings(tab, [1]) == ["Established"]
}

test "their words as a new claim take back my checks, in the same step of Undo" {
  set_time_limit(2m)
  tab = review(finished_board(), with_new_claim(2))
  tab.click("Their words")
  tab.click("New claim")
  expect forecast(tab) == [1, 2].map(id => "L{id}: Established to Proof written")
  tab.click("Merge")
  expect saved(tab).get(2)?.statement == sharper
  expect stage_of(tab, 2, "Newman's method") == "written"
  expect stage_of(tab, 1, "Partial summation") == "written"
  expect standings(tab, [1]) == ["Proof written"] and gaps(tab) == ["L2", "L1"]
  tab.click("Undo")
  expect saved(tab) == finished_board() and tab.is_disabled("Undo")
}

test "keeping both adds theirs, and an argument of theirs then assumes that one" {
  set_time_limit(2m)
  tab = review(finished_board(), with_new_claim(2))
  expect not chosen(tab).has("L6 “Landau's equivalence”: Mine")
  tab.click("Keep both")
  expect chosen(tab).has("L6 “Landau's equivalence”: Mine")
  expect tab.texts(css(".difference:last-of-type .side .label")) == ["L2", "L16"]
  tab.click("Merge")
  expect saved(tab).lemmas[..15] == finished_board().lemmas
  expect saved(tab).get(16)?.statement == sharper and saved(tab).get(16)?.arguments.size == 2
  expect standings(tab, [16, 1]) == ["Proof written", "Established"]
}

test "my words as a new claim take back their checks, so those aren't progress" {
  set_time_limit(2m)
  tab = review(with_new_claim(5), finished_board())
  tab.click("My words")
  tab.click("New claim")
  expect chosen(tab) == ["L3 “The 3-4-1 trick”: Mine", "L4 “Contour integral”: Mine"]
  tab.click("Take their progress")
  tab.click("Merge")
  expect standings(tab, [3, 4, 1]) == ["Established", "Established", "Proof written"]
  expect stage_of(tab, 5, "Central binomials") == "written"
  expect stage_of(tab, 2, "Newman's method") == "written"
  expect gaps(tab) == ["L5", "L2"] and saved(tab).get(5)?.statement == sharper
}

test "my words as the same claim keep their checks, until the answer is changed" {
  set_time_limit(2m)
  tab = review(with_new_claim(5), finished_board())
  tab.click("My words")
  tab.click("Same claim")
  tab.click("Take their progress")
  is_changed = each(false, true)
  if is_changed { tab.click("New claim") }
  tab.click("Merge")
  expect standings(tab, [1]) == [if is_changed { "Proof written" } else { "Established" }]
}

test "a lemma that's only renamed is the same claim without asking" {
  set_time_limit(2m)
  var theirs = example_board()
  theirs.change(5, it => it.title = "Chebyshev")
  tab = review(example_board(), theirs)
  expect sections(tab) == ["In doubt"] and tab.is_disabled("Merge")
  tab.click("Their words")
  expect not tab.is_visible("Same claim") and not tab.is_visible("New claim")
  tab.click("Merge")
  expect saved(tab) == theirs and standings(tab, [5]) == ["Established"]
}
