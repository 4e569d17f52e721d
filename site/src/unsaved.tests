// A tab whose save has failed, beside another that goes on saving.
import test_tabs { BrowserTab, css, open_tab }
import ./reading { lane }
import ./reviewing { offer, saved }

with test_tabs

const way_out = "Another tab has saved since, so they can't be saved here. Download the board, reload this page, and merge the download from File."

fn add_lemma(tab: BrowserTab, name: Str) {
  tab.click("New lemma")
  tab.type("Name", name)
  tab.click("Save")
}

fn with_mine_unsaved() -> BrowserTab {
  tab = open_tab("/")
  tab.resize(1440, 900)
  tab.set_storage_full(true)
  add_lemma(tab, "Mine")
  tab.set_storage_full(false)
  tab
}

fn added(tab: BrowserTab) -> List<Text> { tab.texts(css("#card-16 h3, #card-17 h3")) }

test "after a failed save, Undo leaves another tab's work, and a merge brings both together" {
  set_time_limit(2m)
  tab = with_mine_unsaved()
  other = open_tab("/")
  add_lemma(other, "Theirs")
  for target in ["Open L7", "What if it's false?", "Refute it"] { other.click(target) }
  theirs = saved(other)
  tab.press("ctrl+z")
  expect saved(tab) == theirs and added(tab) == ["Mine"] and added(other) == ["Theirs"]
  expect tab.is_disabled("Undo") and tab.is_disabled("Redo")
  expect tab.has_text(css(".workspace .alert"), way_out)

  tab.click("Download the board")
  tab.reload()
  expect added(tab) == ["Theirs"] and lane(tab, "Refuted") == "L13 L7"
  offer(tab, tab.downloads()[0].text())
  tab.click("Merge")
  expect saved(tab).get(17)?.title == "Mine" and lane(tab, "Refuted") == "L13 L7"
}

test "if no other tab has saved, the next change stores the whole board" {
  set_time_limit(2m)
  tab = with_mine_unsaved()
  _ = open_tab("/")
  expect tab.is_enabled("Undo") and not tab.has_text(css(".workspace .alert"), way_out)
  add_lemma(tab, "More")
  expect saved(tab).lemmas[15..].map(it => it.title) == ["Mine", "More"]
  expect tab.count(css(".alert")) == 0
}
