import json
import test_tabs { BrowserTab, css }
import ../helpers/examples { example_board }
import ../helpers/reading { standings }
import ../helpers/reviewing { choose_theirs, chosen, forecast, offer, review, sections }
import ../helpers/storing { saved }
import ../rules/boards { Board }
import ../rules/lemmas { Argument }

with test_tabs

fn with_sieve() -> Board {
  var board = example_board()
  _ = board.add("Sieve bound")
  board
}

fn with_region() -> Board {
  var board = example_board()
  id = board.add("Zero-free region")
  board.change(id, it => it.is_accepted = true)
  board.change(3, it => it.record(Argument {
    title: "From the region",
    stage: :checked,
    assumes: [id],
  }))

  board
}

fn summaries(tab: BrowserTab) -> List<Text> { tab.texts(css(".addition .summary")) }

test "their L16 takes my next number, and their argument follows it there" {
  set_time_limit(2m)
  tab = review(with_sieve(), with_region())
  expect sections(tab) == ["Additions"]
  expect summaries(tab) == ["Their L16 becomes L17", "A new argument"]
  expect tab.texts(css(".addition .title")) == ["Zero-free region", "From the region"]
  expect tab.texts(css(".addition .mark, .addition .stage")) == ["Accepted as given", "Checked"]
  expect tab.texts(css(".new-argument .label")) == ["L3", "L17"]
  tab.click("Merge")
  expect saved(tab).get(17)?.title == "Zero-free region"
  expect saved(tab).get(3)?.arguments.last()
    == Argument { title: "From the region", stage: :checked, assumes: [17] }
  expect standings(tab, [17, 3, 1, 2, 16])
    == ["Given", "Established", "Proof written", "Proof written", "Rests on hope"]
  offer(tab, json.encode(with_region()))
  expect tab.has_text(css(".review"), "There's nothing to merge.")
}

test "leaving out a lemma leaves out the argument that assumes it" {
  set_time_limit(2m)
  tab = review(with_sieve(), with_region())
  expect forecast(tab).has("L3: Proof sketched to Established")
  tab.click(css(".new-lemma input"))
  expect summaries(tab) == ["Their L16 is left out", "This argument is left out with their L16"]
  expect tab.count(css(".addition :checked")) == 0 and tab.is_disabled(css(".new-argument input"))
  expect forecast(tab).is_empty()
  tab.click("Merge")
  expect saved(tab) == with_sieve() and standings(tab, [3]) == ["Proof sketched"]
}

test "an argument can be left out while its lemma comes" {
  set_time_limit(2m)
  tab = review(with_sieve(), with_region())
  tab.click(css(".new-argument input"))
  expect summaries(tab) == ["Their L16 becomes L17", "This argument is left out"]
  tab.click("Merge")
  expect standings(tab, [17, 3]) == ["Given", "Proof sketched"]
}

test "mine stays in the place of an argument that assumes a lemma that's left out" {
  set_time_limit(2m)
  var theirs = with_sieve()
  theirs.change(4, it => it.arguments[0] = Argument {
    ..it.arguments[0],
    stage: :checked,
    assumes: [16],
  })

  tab = review(example_board(), theirs)
  choose_theirs(tab, 1)
  expect chosen(tab) == ["L4 “Contour integral”: Theirs"]
  tab.click(css(".new-lemma input"))
  tab.click("Take their progress")
  expect chosen(tab) == ["L4 “Contour integral”: Mine"]
  expect tab.is_disabled(css(".difference .side:last-child input"))
  expect tab.texts(css(".difference .side .label")) == ["Their L16 (left out)"]
  tab.click("Merge")
  expect saved(tab) == example_board()
}
