import json
import test_tabs { css, open_tab }
import ../reading { standings }
import ../reviewing { example_board, finished_board, offer, review, saved }
import ../rules/lemmas { Argument, Lemma }
import ../rules/sketches { board_of }

with test_tabs

test "a file that Open refuses is refused here too, and changes nothing" {
  set_time_limit(2m)
  tab = open_tab("/")
  dangling = json.encode(board_of(["checked 2", ""])).replace("[2]", "[3]")
  offer(tab, each(Text("hello"), dangling, Text(`{"lemmas":[],"next_id":9223372036854775807}`)))
  expect tab.has_text(css(".toast"), "That file isn't a board") and tab.count(css("dialog")) == 0
  expect tab.is_disabled("Undo") and tab.stored(:unsent, "board") is none
}

test "a review that's dismissed changes nothing, and nor does one that keeps all of mine" {
  set_time_limit(2m)
  tab = review(example_board(), finished_board())
  ending = each("Cancel", "escape", "Merge")
  if ending != "Merge" { tab.click("Take their progress") }
  if ending == "escape" { tab.press(ending) } else { tab.click(ending) }
  expect tab.count(css("dialog")) == 0 and saved(tab) == example_board() and tab.is_disabled("Undo")
}

// The example with 100 added to every number, all in reverse order, and a space after one name.
fn shuffled_example() -> Text {
  all = example_board().lemmas.reversed().map(lemma => Lemma {
    ..lemma,
    id: lemma.id + 100,
    title: if lemma.id == 5 { "{lemma.title} " } else { lemma.title },
    arguments: lemma.arguments.map(it => Argument {
      ..it,
      assumes: it.assumes.reversed().map(id => id + 100),
    }),
  })

  "\{\"lemmas\":{json.encode(all)},\"main\":101,\"next_id\":116}"
}

test "the same board in other numbers has nothing to merge" {
  set_time_limit(2m)
  tab = open_tab("/")
  offer(tab, shuffled_example())
  expect tab.has_text(css(".review"), "There's nothing to merge.")
  expect tab.texts(css(".review button")) == ["Close"]
  tab.click("Close")
  expect tab.count(css("dialog")) == 0 and tab.is_disabled("Undo")
}

test "an empty board takes their lemmas in order of number, and their main theorem" {
  set_time_limit(2m)
  tab = open_tab("/")
  ids = List.filled_by(15, at => at + 1)
  before = standings(tab, ids)
  tab.click("start your own board")
  offer(tab, shuffled_example())
  tab.click("Merge")
  expect standings(tab, ids) == before and before.size == 15
  expect saved(tab).lemmas.map(it => it.id) == ids and saved(tab).main == 1
}
