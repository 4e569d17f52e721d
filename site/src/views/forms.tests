import json
import test_tabs { BrowserTab, css, open_tab, role }
import ../helpers/meddling { Meddling, first_board }
import ../helpers/sketches { board_of }
import ../helpers/storing { open_board, store_board, stored_text }

with test_tabs

// Each is a form for L1. Those for an argument assume L2.
type Opening = lemma | argument | new_argument | move

fn open_form(tab: BrowserTab, opening: Opening) {
  store_board(tab, first_board())
  match opening {
    :lemma => tab.click("Edit lemma")
    :argument => {
      tab.click("More for sketched 2")
      tab.click("Edit argument")
    }
    :new_argument => tab.click("Add an argument")
    :move => {
      tab.click("More for this lemma")
      tab.click(role(:menuitemradio, "Checked"))
      tab.click("A new argument")
    }
  }
}

fn begin(tab: BrowserTab, opening: Opening) {
  open_form(tab, opening)
  tab.type("Name", "Typed here")
  if opening is :new_argument | :move {
    tab.type("Assumes", "L2")
    tab.click(role(:option, "L2 written"))
  }
}

test "a form saves unasked only if its lemma, and what its assumptions say, are as they were" {
  set_time_limit(3m)
  tab = open_tab("/")
  opening = each(Opening.all)
  for at, change in Meddling.all {
    begin(tab, opening)
    theirs = change.done_to(first_board())
    store_board(tab, theirs, is_heard: at % 2 == 0)
    tab.press_in("Name", "enter")
    if change.is_to_lemma or (change.is_to_assumption and opening != :lemma) {
      expect stored_text(tab) == json.encode(theirs)
      expect tab.value("Name") == "Typed here" and tab.count(css("dialog .alert")) == 1
      tab.click("Cancel")
    } else {
      expect stored_text(tab)?.contains("Typed here") == true and tab.count(css("dialog")) == 0
    }
  }
}

// Each way to put something in a form.
type Input = nothing | field(Text) | new_assumption | stage

fn enter(tab: BrowserTab, input: Input) {
  match input {
    :nothing => {}
    :field(label) => tab.type(label, "Typed here")
    :new_assumption => {
      tab.type("Assumes", "Parity")
      tab.click(role(:option, "New lemma: Parity"))
    }
    :stage => tab.click(role(:button, "Written"))
  }

  tab.focus("Name")
}

test "Escape and a reload ask first exactly when something has been entered in a form" {
  set_time_limit(3m)
  opening = each(Opening.lemma, Opening.argument, Opening.new_argument)
  inputs: List<Input> = if opening == :lemma {
    [:nothing, :field("Name"), :field("Statement"), :field("Notes")]
  } else {
    [:nothing, :field("Name"), :field("How it goes"), :field("Assumes"), :new_assumption, :stage]
  }

  tab = open_tab("/")
  for asked, input in inputs {
    open_form(tab, opening)
    enter(tab, input)
    tab.press("escape")
    if input != :nothing {
      expect tab.is_visible("Discard what you've entered?")
      tab.click("Keep editing")
    }

    expect tab.count(css("dialog")) == if input == :nothing { 0 } else { 1 }
    tab.reload()
    expect tab.browser_messages().size == asked
  }
}

test "saving an argument for a lemma that another tab deleted says so, and adds nothing" {
  var board = board_of(["", ""])
  tab = open_board(board)
  tab.click("Add an argument")
  tab.type("Name", "Sieve")
  tab.type("Assumes", "Parity")
  tab.click(role(:option, "New lemma: Parity"))
  board.delete(1)
  store_board(tab, board)
  tab.press_in("Name", "enter")
  expect tab.texts(css("dialog .alert"))
    == ["Another tab has deleted L1. This can be saved if it's brought back."]
  expect tab.is_disabled("Save") and tab.texts(css(".lemma .label")) == ["L2"]
}

test "an open form warns if another tab gives its number to another lemma" {
  tab = open_tab("/")
  tab.click(each("Add an argument", "Edit lemma"))
  expect tab.count(css("dialog .alert")) == 0
  store_board(tab, board_of(["sketched"]))
  expect tab.texts(css("dialog .alert p:first-child"))
    == ["Another tab has changed the board, and L1 is now “sketched”."]
}

test "what's typed for a lemma that another tab deletes stays in the form" {
  var board = board_of(["", ""])
  tab = open_board(board)
  tab.click(each("Add an argument", "Edit lemma"))
  tab.type("Name", "An hour's work")
  board.delete(1)
  store_board(tab, board)
  tab.press_in("Name", "enter")
  expect tab.count(css("dialog")) == 1 and tab.value("Name") == "An hour's work"
}
