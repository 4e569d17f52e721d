// Below 1200 pixels the details are a drawer, which mustn't open over what the person is doing.
import json
import test_tabs { BrowserTab, css, open_tab }
import ./reading { standings }
import ./reviewing { chosen, finished_board, offer, saved }

with test_tabs

fn open_l4(width: Int, height: Int) -> BrowserTab {
  tab = open_tab("/")
  tab.resize(width, height)
  tab.click("Open L4")
  tab
}

// Unlike `type`, this goes wherever the focus is.
fn go_on_typing(tab: BrowserTab, text: Str) {
  for letter in text.chars {
    tab.press(if letter == ' ' { "space" } else { "{letter}" })
  }
}

test "a proof can be typed on while the window narrows and widens" {
  set_time_limit(2m)
  tab = open_l4(1440, 900)
  tab.click("Add an argument")
  tab.type("Name", "By Fourier")
  tab.type("How it goes", "Shift the")
  tab.resize(960, 900)
  go_on_typing(tab, " line and bound an arc")
  tab.resize(1440, 900)
  tab.click("Save")
  expect saved(tab).get(4)?.arguments[1..].map(it => "{it.title}: {it.notes}")
    == ["By Fourier: Shift the line and bound an arc"]
}

test "so can a lemma's notes, while a tablet is turned" {
  set_time_limit(2m)
  tab = open_l4(1366, 1024)
  tab.click("Edit lemma")
  tab.type("Notes", "See")
  tab.resize(1024, 1366)
  go_on_typing(tab, " Zagier")
  tab.click("Save")
  expect saved(tab).get(4)?.notes == "See Zagier"
}

test "a review stays in front, with its choices, when the window narrows" {
  set_time_limit(2m)
  tab = open_l4(1440, 900)
  offer(tab, json.encode(finished_board()))
  tab.click("Take their progress")
  tab.resize(960, 900)
  expect chosen(tab).map(it => it.ends_with("Theirs")) == [true, true, true]
  tab.click("Merge")
  expect standings(tab, [1]) == ["Established"]
}
