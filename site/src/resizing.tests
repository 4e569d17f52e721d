// Below 1200 pixels the details are a drawer, which mustn't open over what the person is doing.
import json
import test_tabs { BrowserTab, css, open_tab, role }
import ./helpers/doing { click_all }
import ./helpers/examples { example_board, finished_board }
import ./helpers/reading { standings }
import ./helpers/reviewing { chosen, offer }
import ./helpers/storing { open_board, saved, store_board }

with test_tabs

fn open_l4(width: Int, height: Int) -> BrowserTab {
  tab = open_tab("/")
  tab.resize(width, height)
  tab.click("Open L4")
  tab
}

// Unlike `type`, this goes wherever the focus is.
fn go_on_typing(tab: BrowserTab, text: Str) {
  for letter in text.chars {
    tab.press(if letter == ' ' { "space" } else { "{letter}" })
  }
}

test "a proof can be typed on while the window narrows and widens" {
  set_time_limit(2m)
  tab = open_l4(1440, 900)
  tab.click("Add an argument")
  tab.type("Name", "By Fourier")
  tab.type("How it goes", "Shift the")
  tab.resize(960, 900)
  go_on_typing(tab, " line and bound an arc")
  tab.resize(1440, 900)
  tab.click("Save")
  expect saved(tab).get(4)?.arguments[1..].map(it => "{it.title}: {it.notes}")
    == ["By Fourier: Shift the line and bound an arc"]
}

test "so can a lemma's notes, while a tablet is turned" {
  set_time_limit(2m)
  tab = open_l4(1366, 1024)
  tab.click("Edit lemma")
  tab.type("Notes", "See")
  tab.resize(1024, 1366)
  go_on_typing(tab, " Zagier")
  tab.click("Save")
  expect saved(tab).get(4)?.notes == "See Zagier"
}

test "a review stays in front, with its choices, when the window narrows" {
  set_time_limit(2m)
  tab = open_l4(1440, 900)
  offer(tab, json.encode(finished_board()))
  tab.click("Take their progress")
  tab.resize(960, 900)
  expect chosen(tab).map(it => it.ends_with("Theirs")) == [true, true, true]
  tab.click("Merge")
  expect standings(tab, [1]) == ["Established"]
}

// All that can be open in front of the board.
type Front =
  | new_lemma
  | edit_lemma
  | argument
  | same_claim
  | discard
  | which_argument
  | duplicate
  | combine
  | delete_lemma
  | delete_argument
  | replace
  | open_file
  | review
  | search
  | help

// Whether it's opened from the details, which are all that can be reached while they're a drawer.
fn Front.is_in_details(self) -> Bool { self is not (:replace | :open_file | :review) }

// L3 is open. Something is typed or chosen, wherever it can be.
fn bring_up(tab: BrowserTab, front: Front) {
  match front {
    :new_lemma => {
      tab.press("n")
      tab.type("Name", "Mine")
    }
    :edit_lemma | :same_claim | :discard => {
      tab.click("Edit lemma")
      tab.type("Statement", "Mine")
      if front == :same_claim { tab.click("Save") }
      if front == :discard { tab.press("escape") }
    }
    :argument => {
      click_all(tab, ["Add an argument", role(:button, "Written")])
      tab.type("Assumes", "Mert")
    }
    :which_argument => click_all(tab, ["More for this lemma", role(:menuitemradio, "Checked")])
    :duplicate | :combine => {
      click_all(tab, ["More for this lemma", "Duplicate of…"])
      tab.type("The card that stays", "Mert")
      if front == :combine { tab.press("enter") }
    }
    :delete_lemma => click_all(tab, ["More for this lemma", "Delete lemma"])
    :delete_argument => click_all(tab, ["More for From Riemann", "Delete argument"])
    :replace => click_all(tab, ["File", "New board"])
    :open_file => click_all(tab, ["File", "Open…"])
    :review => {
      offer(tab, json.encode(finished_board()))
      tab.click("Take their progress")
    }
    :search => {
      tab.press("/")
      tab.type(css(".palette input"), "Mert")
    }
    :help => tab.press("?")
  }
}

// The example, in which L3 is given and nothing assumes it, so each question can be asked of it.
fn open_l3(width: Int) -> BrowserTab {
  var board = example_board()
  board.change(2, it => it.arguments.clear())
  board.change(3, it => it.is_accepted = true)
  tab = open_board(board)
  tab.resize(width, 900)
  tab.click("Open L3")
  tab
}

// The last dialog with all that's in its fields, which read as disabled if it's covered, and the
// name of what has the focus.
fn in_front(tab: BrowserTab) -> (Text, Text) {
  screen = tab.screen()
  dialogs = screen.split_text("(dialog: ").list()[1..].map(it => Text(it))
  (dialogs.last() else panic("a dialog is open"), tab.name_of(css(":focus")))
}

test "whatever is open stays in front at every size, with its focus, text and choices" {
  set_time_limit(2m)
  (front, start) = (each(Front.all), each(1440, 1000))
  if start < 1200 and not front.is_in_details() { return }
  tab = open_l3(start)
  bring_up(tab, front)
  expect tab.count(css("dialog:not(.drawer) :focus")) == 1
  before = in_front(tab)
  for (width, height) in [(1199, 900), (1200, 900), (390, 800), (1366, 1024), (1024, 1366)] {
    tab.resize(width, height)
    expect in_front(tab) == before
  }

  // The drawer has waited its turn.
  for _ in 0..4 {
    if tab.is_visible("Discard") { tab.click("Discard") }
    if tab.count(css("dialog:not(.drawer)")) > 0 { tab.press("escape") }
  }

  expect tab.count(css("dialog")) == 1 and tab.texts(css(".drawer .top .label")) == ["L3"]
}

test "nor does the drawer cover a form when another tab brings its lemma back" {
  set_time_limit(2m)
  tab = open_l3(1000)
  bring_up(tab, :edit_lemma)
  (board, before) = (saved(tab), in_front(tab))
  var without = copy board
  expect without.delete(3)
  for theirs in [without, board] { store_board(tab, theirs) }
  expect in_front(tab) == before
}

test "a question can still be answered once the details that asked it have been redrawn" {
  set_time_limit(2m)
  (start, end) = each((1440, 960), (960, 1440))
  tab = open_l3(start)
  bring_up(tab, :delete_argument)
  tab.resize(end, 900)
  tab.click("Delete")
  expect tab.texts(css(".argument h4")) == ["The 3-4-1 trick"]
}
