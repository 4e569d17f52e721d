// Each question that changes the board, answered after each thing that another tab may have done.
// A merge's review starts again instead, which is tested in review.tests.
import test_tabs { BrowserTab, css, open_tab, role, wait }
import ./helpers/doing {
  add_lemma, ask_to_combine, choose_for, click_all, open_example, refute, reword,
}
import ./helpers/meddling { Meddling }
import ./helpers/sketches { board_of }
import ./helpers/storing { open_board, saved, store_board }
import ./rules/boards { Board }

with test_tabs

type Question =
  | which_argument
  | which_assumes_nothing
  | which_is_new
  | same_claim
  | still_checked
  | delete_lemma
  | delete_argument
  | combine
  | replace

fn Question.board(self) -> Board {
  first: Str = if self is :same_claim | :still_checked { "checked 2" } else { "sketched 2" }
  board_of(["{first}, conjectured", "written", ""])
}

// Whether the answer was about something that this has changed.
table is_stopped(question: Question, change: Meddling) -> Bool {
  :replace         | _                                         => true
  :combine         | :rename_another                           => true
  :which_argument  | :rename_assumption or :restate_assumption => true
  :delete_argument | :delete or :change_argument               => true
  :delete_argument | _                                         => false
  _                | _                                         => change.is_to_lemma
}

fn ask(tab: BrowserTab, question: Question) {
  match question {
    :which_argument | :which_assumes_nothing | :which_is_new =>
      click_all(tab, ["More for this lemma", role(:menuitemradio, "Checked")])
    :same_claim => {
      tab.click("Edit lemma")
      tab.type("Statement", "Mine")
      tab.click("Save")
    }
    :still_checked => {
      click_all(tab, ["More for checked 2", "Edit argument"])
      tab.click(css(".chip-remove"))
      tab.click("Save")
    }
    :delete_lemma => click_all(tab, ["More for this lemma", "Delete lemma"])
    :delete_argument => click_all(tab, ["More for sketched 2", "Delete argument"])
    :combine => {
      click_all(tab, ["More for this lemma", "Duplicate of…"])
      tab.type("The card that stays", "L3")
      tab.press("enter")
    }
    :replace => click_all(tab, ["File", "New board"])
  }
}

fn answer(tab: BrowserTab, question: Question) {
  match question {
    :which_argument => tab.click(css(".choice", showing: "sketched 2"))
    :which_assumes_nothing => tab.click(css(".choice", showing: "conjectured"))
    :which_is_new => {
      tab.click("A new argument")
      if tab.count(css("dialog form")) == 0 { return }
      tab.type("Name", "Mine")
      tab.press("enter")
    }
    :same_claim => tab.click("Same claim")
    :still_checked => tab.click("Still checked")
    :delete_lemma | :delete_argument => tab.click("Delete")
    :combine => tab.click("Combine")
    :replace => tab.click("Replace")
  }
}

test "an answer keeps another tab's change, and is refused aloud just if it was about what changed" {
  set_time_limit(3m)
  question = each(Question.all)
  tab = open_tab("/")
  for at, change in Meddling.all {
    store_board(tab, question.board())
    tab.reload()
    ask(tab, question)
    theirs = change.done_to(question.board())
    store_board(tab, theirs, is_heard: at % 3 != 2)
    answer(tab, question)
    (now, is_told) = (saved(tab), tab.screen().contains("Another tab has"))
    expect (change, now == theirs, is_told) == (change, is_stopped(question, change), now == theirs)
    expect change.done_to(now) == now
  }
}

test "a deletion is refused in its own words" {
  set_time_limit(2m)
  (tab, other) = (open_example(), open_example())
  for either in [tab, other] { choose_for(either, 12, "Delete lemma") }
  for either in [other, tab] { either.click("Delete") }
  expect tab.is_visible("Another tab has changed L12, so nothing was deleted.")
  expect tab.count(css(".lemma")) == 14
}

test "so is a combination" {
  set_time_limit(2m)
  (tab, other) = (open_example(), open_example())
  ask_to_combine(tab, 12, 7)
  reword(other, 7, "Name", "Mertens")
  tab.click("Combine")
  expect tab.is_visible("Another tab has changed L7 since you saw it, so nothing was combined.")
  expect tab.count(css(".lemma")) == 15
}

test "so is replacing the board" {
  set_time_limit(2m)
  (tab, other) = (open_example(), open_example())
  refute(tab, 7)
  click_all(tab, ["File", "New board"])
  add_lemma(other, "Theirs")
  tab.click("Replace")
  expect tab.is_visible("Another tab has changed the board, so it wasn't replaced.")
  expect tab.count(css(".lemma")) == 16
}

test "a refusal to save or to combine shows for twelve seconds, and the others for five" {
  set_time_limit(2m)
  (question, time) = each(
    (Question.which_argument, 12s),
    (Question.combine, 12s),
    (Question.delete_lemma, 5s),
    (Question.delete_argument, 5s),
    (Question.replace, 5s),
  )
  tab = open_board(question.board())
  ask(tab, question)
  store_board(tab, Meddling.delete.done_to(question.board()))
  answer(tab, question)
  wait(time - 1s)
  expect tab.count(css(".toast[data-kind=warning]")) == 1
  wait(2s)
  expect tab.count(css(".toast")) == 0
}
