// A tab whose save has failed, beside another that goes on saving.
import json
import random
import test_tabs { BrowserTab, css, open_tab }
import ./helpers/doing { add_lemma, combine, open_example, refute }
import ./helpers/reading { lane, standings }
import ./helpers/reviewing { offer }
import ./helpers/sketches { board_of }
import ./helpers/storing { open_board, saved, store_board }
import ./rules/boards { Board }
import ./rules/lemmas { Stage }

with test_tabs

const way_out = "Another tab has saved since, so they can't be saved here. Download the board, reload this page, and merge the download from File."

fn with_mine_unsaved() -> BrowserTab {
  tab = open_example()
  tab.set_storage_full(true)
  add_lemma(tab, "Mine")
  tab.set_storage_full(false)
  tab
}

fn added(tab: BrowserTab) -> List<Text> { tab.texts(css("#card-16 h3, #card-17 h3")) }

test "after a failed save, Undo leaves another tab's work, and a merge brings both together" {
  set_time_limit(2m)
  tab = with_mine_unsaved()
  other = open_tab("/")
  add_lemma(other, "Theirs")
  refute(other, 7)
  theirs = saved(other)
  tab.press("ctrl+z")
  expect saved(tab) == theirs and added(tab) == ["Mine"] and added(other) == ["Theirs"]
  expect tab.is_disabled("Undo") and tab.is_disabled("Redo")
  expect tab.has_text(css(".workspace .alert"), way_out)

  tab.click("Download the board")
  tab.reload()
  expect added(tab) == ["Theirs"] and lane(tab, "Refuted") == "L13 L7"
  offer(tab, tab.downloads()[0].text())
  tab.click("Merge")
  expect saved(tab).get(17)?.title == "Mine" and lane(tab, "Refuted") == "L13 L7"
}

test "a tab that's overtaken can combine cards and undo that, and stores none of it" {
  set_time_limit(2m)
  tab = with_mine_unsaved()
  other = open_example()
  refute(other, 7)
  theirs = saved(other)
  combine(tab, 16, 12)
  expect tab.count(css(".lemma")) == 15 and standings(tab, [7]) == ["Rests on hope"]
  expect tab.has_text(css(".workspace .alert"), way_out) and saved(tab) == theirs
  tab.click("Undo")
  expect added(tab) == ["Mine"] and tab.is_disabled("Undo") and saved(tab) == theirs
}

test "if no other tab has saved, the next change stores the whole board" {
  set_time_limit(2m)
  tab = with_mine_unsaved()
  _ = open_tab("/")
  expect tab.is_enabled("Undo") and not tab.has_text(css(".workspace .alert"), way_out)
  add_lemma(tab, "More")
  expect saved(tab).lemmas[15..].map(it => it.title) == ["Mine", "More"]
  expect tab.count(css(".alert")) == 0
}

type Step = change | undo | redo | fill | free | theirs | theirs_unheard | reload

// One tab and the browser's storage, as README.md describes them.
data Model {
  stored: Board,
  shown: Board,
  past: List<Board> = [],
  future: List<Board> = [],
  is_full: Bool = false,
  is_unsaved: Bool = false,
  is_overtaken: Bool = false,
  base: Board,  // What was stored when the tab was last in step.
  has_news: Bool = false,
}

fn afresh(stored: Board, is_full: Bool) -> Model {
  Model { stored, shown: stored, base: stored, is_full }
}

fn Model.hear(edit self) {
  if not @has_news { return }
  (@has_news, @past, @future) = (false, [], [])
  if @is_unsaved { @is_overtaken = true } else { (@shown, @base) = (@stored, @stored) }
}

fn Model.save(edit self, take board: Board) {
  // With nothing of its own left to save, the tab catches up.
  if @is_overtaken and board == @base {
    self = afresh(@stored, @is_full)
    return
  }

  @is_unsaved = @is_overtaken or (@is_full and board != @stored)
  if not @is_unsaved { (@stored, @base) = (board, board) }
  @shown = board
}

// Takes the step in the tab too.
fn Model.take_step(edit self, step: Step, tab: BrowserTab) {
  if step is :change | :undo | :redo { @hear() }
  match step {
    :change => {
      stage = Stage.all[(@shown.lemmas[0].stage().rank + 1) % 4]
      tab.type("Stage of sketched", stage.label)
      var board = copy @shown
      board.change(1, it => it.arguments[0].stage = stage)
      @past.push(@shown)
      @future.clear()
      @save(board)
    }
    :undo => {
      tab.press_in("Open L1", "ctrl+z")
      board = @past.pop() else return
      @future.push(@shown)
      @save(board)
    }
    :redo => {
      tab.press_in("Open L1", "ctrl+shift+z")
      board = @future.pop() else return
      @past.push(@shown)
      @save(board)
    }
    :fill | :free => {
      @is_full = step == :fill
      tab.set_storage_full(@is_full)
    }
    :theirs | :theirs_unheard => {
      _ = @stored.add("Theirs")
      store_board(tab, @stored, is_heard: step == :theirs)
      @has_news = true
      if step == :theirs { @hear() }
    }
    :reload => {
      tab.reload()
      self = afresh(@stored, @is_full)
    }
  }
}

// Changes and Undo come oftener than the rest, so that there's a history to lose.
const steps: List<Step> = Step.all + [:change, :change, :undo, :undo, :redo, :fill]

test "in any order of changes, Undo, Redo and failed saves, nothing is stored over another tab's work" {
  set_time_limit(3m)
  var rng = random.new(each(0..8))
  var model = afresh(board_of(["sketched"]), false)
  tab = open_board(model.stored)
  for _ in 0..60 {
    model.take_step(steps[rng.below(steps.size)], tab)
    expect saved(tab) == model.stored
    expect tab.value("Stage of sketched") == model.shown.lemmas[0].stage().name
    expect tab.count(css(".lemma")) == model.shown.lemmas.size
    expect tab.is_disabled("Undo") == model.past.is_empty()
    expect tab.is_disabled("Redo") == model.future.is_empty()
    warnings = tab.texts(css(".workspace .alert")).map(it => it.contains(way_out))
    expect warnings == if model.is_unsaved { [model.is_overtaken] } else { [] }
  }
}

test "work that the browser couldn't store isn't lost to a reload without a question" {
  tab = open_board(board_of(["sketched"]))
  tab.set_storage_full(true)
  tab.type("Stage of sketched", "Written")
  tab.reload()
  expect tab.browser_messages() == ["Leave site?"]
}

test "the board can be downloaded for as long as it isn't stored" {
  tab = open_board(board_of(["sketched"]))
  tab.set_storage_full(true)
  tab.type("Stage of sketched", "Written")
  tab.click("Download the board")
  expect json.decode<Board>(tab.downloads()[0].text()).get(1)?.stage() == :written
  tab.set_storage_full(false)
  tab.type("Stage of sketched", "Checked")
  expect tab.count(css(".alert")) == 0
  tab.reload()
  expect tab.browser_messages().is_empty() and lane(tab, "Checked") == "L1"
}
