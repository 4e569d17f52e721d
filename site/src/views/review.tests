import json
import test_tabs { css, open_tab }
import ../reading { set_checked, standings }
import ../reviewing {
  chosen, example_board, finished_board, forecast, offer, review, saved, with_checked,
}
import ../rules/boards { Board }
import ../rules/lemmas { Argument, Id, Lemma }
import ../rules/sketches { board_of }

with test_tabs

test "a file that Open refuses is refused here too, and changes nothing" {
  set_time_limit(2m)
  tab = open_tab("/")
  dangling = json.encode(board_of(["checked 2", ""])).replace("[2]", "[3]")
  offer(tab, each(Text("hello"), dangling, Text(`{"lemmas":[],"next_id":9223372036854775807}`)))
  expect tab.has_text(css(".toast"), "That file isn't a board") and tab.count(css("dialog")) == 0
  expect tab.is_disabled("Undo") and tab.stored(:unsent, "board") is none
}

test "a review that's dismissed changes nothing, and nor does one that keeps all of mine" {
  set_time_limit(2m)
  tab = review(example_board(), finished_board())
  ending = each("Cancel", "escape", "Merge")
  if ending != "Merge" { tab.click("Take their progress") }
  if ending == "escape" { tab.press(ending) } else { tab.click(ending) }
  expect tab.count(css("dialog")) == 0 and saved(tab) == example_board() and tab.is_disabled("Undo")
}

// The example with 100 added to every number, all in reverse order, and a space after one name.
fn shuffled_example() -> Text {
  all = example_board().lemmas.reversed().map(lemma => Lemma {
    ..lemma,
    id: lemma.id + 100,
    title: if lemma.id == 5 { "{lemma.title} " } else { lemma.title },
    arguments: lemma.arguments.map(it => Argument {
      ..it,
      assumes: it.assumes.reversed().map(id => id + 100),
    }),
  })

  "\{\"lemmas\":{json.encode(all)},\"main\":101,\"next_id\":116}"
}

test "the same board in other numbers has nothing to merge" {
  set_time_limit(2m)
  tab = open_tab("/")
  offer(tab, shuffled_example())
  expect tab.has_text(css(".review"), "There's nothing to merge.")
  expect tab.texts(css(".review button")) == ["Close"]
  tab.click("Close")
  expect tab.count(css("dialog")) == 0 and tab.is_disabled("Undo")
}

test "an empty board takes their lemmas in order of number, and their main theorem" {
  set_time_limit(2m)
  tab = open_tab("/")
  ids = List.filled_by(15, at => at + 1)
  before = standings(tab, ids)
  tab.click("start your own board")
  offer(tab, shuffled_example())
  tab.click("Merge")
  expect standings(tab, ids) == before and before.size == 15
  expect saved(tab).lemmas.map(it => it.id) == ids and saved(tab).main == 1
}

fn with_argument(id: Id, title: Str, assumed: Id) -> Board {
  var board = example_board()
  board.change(id, it => it.record(Argument { title, stage: :checked, assumes: [assumed] }))
  board
}

const restarted = "Another tab has changed your board, so this review has started again."

test "a circle that only the merge closes is foreseen, and a second tab's work isn't lost" {
  set_time_limit(2m)
  tab = review(with_argument(7, "Up", 12), with_argument(12, "Down", 7))
  circle = [7, 8, 9, 12].map(id => "L{id}: Rests on hope to Unproved")
  expect forecast(tab) == circle and not tab.is_visible(restarted)
  tab.click(css(".addition input"))
  expect forecast(tab).is_empty()

  other = open_tab("/")
  other.click("Open L5")
  other.click("What if it's false?")
  other.click("Refute it")
  expect tab.is_visible(restarted) and tab.is_focused(css(".review h2"))
  expect chosen(tab) == ["L5 Refutation: Mine"]

  // Without L5, the theorem's only route runs through L7.
  expect forecast(tab) == [1, 2, 6].map(id => "L{id}: Rests on hope to Unproved") + circle
  tab.click("Merge")
  expect standings(tab, [5, 7, 12]) == ["Refuted", "Unproved", "Unproved"]
  expect standings(other, [5, 7, 12]) == ["Refuted", "Unproved", "Unproved"]
}

test "a change that this tab hadn't heard of starts the review again, in place of the merge" {
  set_time_limit(2m)
  tab = review(example_board(), finished_board())
  tab.click("Take their progress")
  tab.store(:unsent, "board", json.encode(with_checked([3])), is_heard: false)
  tab.click("Merge")
  expect tab.is_visible(restarted) and saved(tab) == with_checked([3])
  expect chosen(tab) == ["L2 “Newman's method”: Mine", "L4 “Contour integral”: Mine"]
}

test "a review begins from the newest board, and asks its doubts again when it restarts" {
  set_time_limit(2m)
  var renamed = example_board()
  renamed.change(5, it => it.title = "Chebyshev")
  tab = open_tab("/")
  tab.store(:unsent, "board", json.encode(renamed), is_heard: false)
  offer(tab, json.encode(example_board()))
  tab.click("Their words")
  expect tab.is_enabled("Merge") and not tab.is_visible(restarted)
  tab.store(:unsent, "board", json.encode(renamed.with_refuted(7, true)))
  expect tab.is_disabled("Merge") and tab.count(css(".doubt :checked")) == 0
}

test "work that the browser couldn't store is merged too" {
  set_time_limit(2m)
  tab = open_tab("/")
  tab.set_storage_full(true)
  set_checked(tab, 3, "The 3-4-1 trick")
  offer(tab, json.encode(with_checked([2, 4])))
  tab.click("Take their progress")
  tab.click("Merge")
  expect tab.count(css("dialog")) == 0 and standings(tab, [1]) == ["Established"]
}
