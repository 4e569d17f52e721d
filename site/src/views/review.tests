import json
import test_tabs { BrowserTab, css, open_tab }
import ../helpers/doing { open_example, refute, set_checked }
import ../helpers/examples { example_board, finished_board, with_checked }
import ../helpers/reading { standings }
import ../helpers/reviewing { chosen, forecast, offer, review }
import ../helpers/sketches { board_of }
import ../helpers/storing { saved, store_board, stored_text }
import ../rules/boards { Board }
import ../rules/lemmas { Argument, Id, Lemma, Stage }

with test_tabs

test "a file that Open refuses is refused here too, and changes nothing" {
  set_time_limit(2m)
  tab = open_tab("/")
  dangling = json.encode(board_of(["checked 2", ""])).replace("[2]", "[3]")
  offer(tab, each(Text("hello"), dangling, Text(`{"lemmas":[],"next_id":9223372036854775807}`)))
  expect tab.has_text(css(".toast"), "That file isn't a board") and tab.count(css("dialog")) == 0
  expect tab.is_disabled("Undo") and stored_text(tab) is none
}

test "a review that's dismissed changes nothing, and nor does one that keeps all of mine" {
  set_time_limit(2m)
  tab = review(example_board(), finished_board())
  ending = each("Cancel", "escape", "Merge")
  if ending != "Merge" { tab.click("Take their progress") }
  if ending == "escape" { tab.press(ending) } else { tab.click(ending) }
  expect tab.count(css("dialog")) == 0 and saved(tab) == example_board() and tab.is_disabled("Undo")
}

test "the review says what a merge would change, and the page then says whether it did" {
  set_time_limit(2m)
  tab = open_example()
  offer(tab, json.encode(finished_board()))
  expect tab.is_visible("No standing of yours would change")
  tab.click("Merge")
  expect tab.is_visible("Your board is as it was.") and tab.is_disabled("Undo")
  offer(tab, json.encode(finished_board()))
  tab.click("Take their progress")
  expect tab.is_visible("4 standings of yours would change")
  expect tab.texts(css(".forecast .label")) == ["L1", "L2", "L3", "L4"]
  tab.click("Merge")
  expect tab.is_visible("The boards were merged.") and standings(tab, [1]) == ["Established"]
}

test "messages about refused files keep clear of the review's buttons" {
  set_time_limit(2m)
  (width, height, refusals) = each((1440, 900, 1), (1440, 1080, 2), (320, 568, 1), (800, 360, 1))
  tab = open_tab("/")
  tab.resize(width, height)
  for _ in 0..refusals { offer(tab, "hello") }
  offer(tab, json.encode(each(finished_board(), busy_board("Sharper"), example_board())))
  messages = tab.bounding_boxes(css(".toast"))
  expect messages.size == refusals and messages.all(box => box.y >= 0.0)
  buttons = tab.bounding_boxes(css(".review footer button"))
  expect buttons.all(button => not messages.any(box => box.overlaps(button)))
  tab.click(css(".review footer button:not(.link, .primary)"))
  expect tab.count(css("dialog")) == 0
}

// The example with 100 added to every number, all in reverse order, and a space after one name.
fn shuffled_example() -> Text {
  all = example_board().lemmas.reversed().map(lemma => Lemma {
    ..lemma,
    id: lemma.id + 100,
    title: if lemma.id == 5 { "{lemma.title} " } else { lemma.title },
    arguments: lemma.arguments.map(it => Argument {
      ..it,
      assumes: it.assumes.reversed().map(id => id + 100),
    }),
  })

  "\{\"lemmas\":{json.encode(all)},\"main\":101,\"next_id\":116}"
}

test "the same board in other numbers has nothing to merge" {
  set_time_limit(2m)
  tab = open_tab("/")
  offer(tab, shuffled_example())
  expect tab.has_text(css(".review"), "There's nothing to merge.")
  expect tab.texts(css(".review button")) == ["Close"]
  tab.click("Close")
  expect tab.count(css("dialog")) == 0 and tab.is_disabled("Undo")
}

test "an empty board takes their lemmas in order of number, and their main theorem" {
  set_time_limit(2m)
  tab = open_tab("/")
  ids = List.filled_by(15, at => at + 1)
  before = standings(tab, ids)
  tab.click("start your own board")
  offer(tab, shuffled_example())
  tab.click("Merge")
  expect standings(tab, ids) == before and before.size == 15
  expect saved(tab).lemmas.map(it => it.id) == ids and saved(tab).main == 1
}

fn with_argument(id: Id, title: Str, assumed: Id) -> Board {
  var board = example_board()
  board.change(id, it => it.record(Argument { title, stage: :checked, assumes: [assumed] }))
  board
}

const restarted = "Another tab has changed your board, so this review has started again."

test "a circle that only the merge closes is foreseen, and a second tab's work isn't lost" {
  set_time_limit(2m)
  tab = review(with_argument(7, "Up", 12), with_argument(12, "Down", 7))
  circle = [7, 8, 9, 12].map(id => "L{id}: Rests on hope to Unproved")
  expect forecast(tab) == circle and not tab.is_visible(restarted)
  tab.click(css(".addition input"))
  expect forecast(tab).is_empty()

  other = open_tab("/")
  refute(other, 5)
  expect tab.is_visible(restarted) and tab.is_focused(css(".review h2"))
  expect chosen(tab) == ["L5 Refutation: Mine"]

  // Without L5, the theorem's only route runs through L7.
  expect forecast(tab) == [1, 2, 6].map(id => "L{id}: Rests on hope to Unproved") + circle
  tab.click("Merge")
  expect standings(tab, [5, 7, 12]) == ["Refuted", "Unproved", "Unproved"]
  expect standings(other, [5, 7, 12]) == ["Refuted", "Unproved", "Unproved"]
}

test "a change that this tab hadn't heard of starts the review again, in place of the merge" {
  set_time_limit(2m)
  tab = review(example_board(), finished_board())
  tab.click("Take their progress")
  store_board(tab, with_checked([3]), is_heard: false)
  tab.click("Merge")
  expect tab.is_visible(restarted) and saved(tab) == with_checked([3])
  expect chosen(tab) == ["L2 “Newman's method”: Mine", "L4 “Contour integral”: Mine"]
}

test "a review begins from the newest board, and asks its doubts again when it restarts" {
  set_time_limit(2m)
  var renamed = example_board()
  renamed.change(5, it => it.title = "Chebyshev")
  tab = open_tab("/")
  store_board(tab, renamed, is_heard: false)
  offer(tab, json.encode(example_board()))
  tab.click("Their words")
  expect tab.is_enabled("Merge") and not tab.is_visible(restarted)
  store_board(tab, renamed.with_refuted(7, true))
  expect tab.is_disabled("Merge") and tab.count(css(".doubt :checked")) == 0
}

test "work that the browser couldn't store is merged too" {
  set_time_limit(2m)
  tab = open_tab("/")
  tab.set_storage_full(true)
  set_checked(tab, 3, "The 3-4-1 trick")
  offer(tab, json.encode(with_checked([2, 4])))
  tab.click("Take their progress")
  tab.click("Merge")
  expect tab.count(css("dialog")) == 0 and standings(tab, [1]) == ["Established"]
}

// It has a doubt, two differences and two additions.
fn busy_board(statement: Str) -> Board {
  var board = with_checked([3, 4])
  board.change(2, it => it.statement = statement)
  id = board.add(statement, statement: "{statement}!", notes: statement)
  board.change(id, it => it.record(Argument {
    title: statement,
    stage: :written,
    assumes: [id],
    notes: statement,
  }))

  board
}

fn press_all(tab: BrowserTab, keys: Str) {
  for key in keys.words() { tab.press(key) }
}

test "a whole review can be done by keyboard, and the board's keys don't reach behind it" {
  set_time_limit(2m)
  tab = open_tab("/")
  set_checked(tab, 6, "From Mertens")
  mine = saved(tab)
  offer(tab, json.encode(busy_board("Sharper")))
  press_all(tab, "enter n control+z")
  expect saved(tab) == mine and tab.count(css("dialog")) == 1 and tab.is_focused(css(".review h2"))
  press_all(tab, "tab enter tab")
  expect tab.is_focused("Answer 1 doubt first")
  press_all(tab, "enter tab down tab space")
  expect tab.is_checked("Their words") and tab.is_checked("Same claim")
  press_all(tab, "tab enter tab up")
  expect chosen(tab)
    == ["L3 “The 3-4-1 trick”: Mine", "L4 “Contour integral”: Theirs", "L6 “From Mertens”: Mine"]
  press_all(tab, "tab tab tab space tab tab tab")
  expect tab.is_focused("Merge")
  tab.press("enter")
  var expected = copy mine
  expected.change(2, it => it.statement = "Sharper")
  expected.change(4, it => it.arguments[0].stage = :checked)
  expect saved(tab) == expected and tab.is_focused("File")
}

test "on a phone the review fits, even with long words, and its outcome and buttons are in view" {
  set_time_limit(2m)
  (width, height) = each((320, 568), (390, 800), (800, 360))
  tab = review(example_board(), busy_board("{"W".repeat(90)} ${"x + ".repeat(40)}y$"))
  tab.resize(width, height)
  tab.click("Their words")
  tab.click("New claim")
  tab.click("Take their progress")
  for place in ["html", ".review", ".choices", ".forecast"] {
    expect not tab.overflows_horizontally(css(place))
  }

  for place in [css(".choices"), css(".forecast"), "Cancel", "Merge"] {
    box = tab.bounding_box(place)
    expect box.x >= 0.0 and box.x + box.width <= F64(width)
    expect box.y >= 0.0 and box.y + box.height <= F64(height)
  }

  expect tab.bounding_box(css(".choices")).height > F64(height) / 2.0
  tab.click("Merge")
  expect saved(tab).lemmas.size == 16
}

// Each of 200 lemmas has an argument from the next, and the last is given.
fn chain(stage: Stage, name: Str, statement: Str) -> Board {
  var board = Board()
  for id in 1..=200 {
    _ = board.add("{name} {id}", statement: "${statement}_\{{id}} \\le \\sqrt\{n}$")
  }

  for id in 1..200 {
    board.change(id, it => it.record(Argument { title: "Step", stage, assumes: [id + 1] }))
  }

  board.change(200, it => it.is_accepted = true)
  board
}

test "boards of 200 lemmas merge, when every argument differs" {
  set_time_limit(3m)
  tab = review(chain(:written, "Bound", "x"), chain(:checked, "Bound", "x"))
  tab.click("Take their progress")
  expect chosen(tab).size == 199
  expect forecast(tab) == List.filled_by(199, at => "L{at + 1}: Proof written to Established")
  tab.click("Merge")
  expect saved(tab) == chain(:checked, "Bound", "x")
}

test "boards of 200 lemmas merge, when none of them pair" {
  set_time_limit(3m)
  tab = review(chain(:written, "Bound", "x"), chain(:checked, "Estimate", "y"))
  tab.click(css(".new-lemma:first-of-type input"))
  expect tab.count(css(".addition :checked")) == 397
  tab.click("Merge")
  expect saved(tab).lemmas.size == 399
    and standings(tab, [1, 201, 399]) == ["Proof written", "Established", "Given"]
}

test "with 200 lemmas in doubt, the review leads to the next that's unanswered" {
  set_time_limit(3m)
  tab = review(chain(:checked, "Bound", "x"), chain(:checked, "Bound", "y"))
  for left in [200, 199] {
    tab.click("Answer {left} doubts first")
    press_all(tab, "tab down tab down")
  }

  expect forecast(tab) == [1, 2].map(id => "L{id}: Established to Proof written")
  expect tab.is_visible("Answer 198 doubts first") and tab.is_disabled("Merge")
}
