import test_tabs { BrowserTab, css, open_tab, role }
import ../helpers/doing { add_lemma, ask_to_combine, choose_for, combine, refute }
import ../helpers/examples { example_board, finished_board }
import ../helpers/reading { banner, lane, standings, verdict }
import ../helpers/sketches { board_of }
import ../helpers/storing { open_board, saved, store_board }
import ../rules/boards { Board }
import ../rules/lemmas { Argument }

with test_tabs

const field = "The card that stays"

// The example, with one more lemma.
fn with_l16(title: Str, notes: Str = "") -> Board {
  var board = example_board()
  _ = board.add(title, notes: notes)
  board
}

fn offered(tab: BrowserTab) -> Text { tab.texts(css("[role=option] .label")).join(" ") }

fn shown(tab: BrowserTab) -> Text {
  tab.texts(css(".details .top .label, .details h2")).join(" ")
}

// What the first argument of a lemma assumes, as its details list it.
fn assumed(tab: BrowserTab, id: Id) -> Text {
  tab.click("Open L{id}")
  tab.texts(css(".argument:first-of-type .label")).join(" ")
}

test "a mistyped assumption is combined in one step of Undo, and its number isn't reused" {
  set_time_limit(2m)
  tab = open_tab("/")
  tab.click("Open L12")
  tab.click("Add an argument")
  tab.type("Name", "By Chebyshev")
  tab.click(role(:button, "Checked"))
  tab.type("Assumes", "Chebychev bound")
  tab.click(role(:option, "New lemma: Chebychev bound"))
  tab.click("Save")
  expect verdict(tab, 12) == "Rests on hope: Waits on L16"
  before = saved(tab)

  combine(tab, 16, 5)
  expect tab.count(css("dialog, #card-16")) == 0 and shown(tab) == "L5 Chebyshev's bound"
  expect tab.is_visible("L16 was combined into L5.") and saved(tab).get(5) == before.get(5)
  expect assumed(tab, 12) == "L5" and verdict(tab, 12) == "Established: By “By Chebyshev”"

  tab.click("Undo")
  expect saved(tab) == before
  tab.click("Redo")
  add_lemma(tab, "Next")
  expect shown(tab) == "L17 Next"
}

test "the duplicate's arguments follow the other's, even if names repeat" {
  set_time_limit(2m)
  var board = with_l16("Tauberian lemma", notes: "See Zagier.")
  board.change(16, it => it.record(Argument {
    title: "Contour integral",
    stage: :checked,
    assumes: [],
  }))

  tab = open_board(board)
  combine(tab, 16, 4)
  expect shown(tab) == "L4 Newman's Tauberian theorem" and standings(tab, [4]) == ["Established"]
  expect saved(tab).get(4)?.statement == board.get(4)?.statement
  expect tab.texts(css(".details > header .muted")) == ["See Zagier."]
  expect tab.texts(css(".argument h4")) == ["Contour integral", "Contour integral"]
  expect [1, 2].map(at => tab.value(css(".argument:nth-of-type({at}) select")))
    == ["written", "checked"]
  tab.click("Open L1")
  expect standings(tab, [1]) == ["Proof sketched"]
    and tab.texts(css(".gaps .label")) == ["L3", "L2"]

  tab.click("Undo")
  combine(tab, 4, 16)
  expect [1, 2].map(at => tab.value(css(".argument:nth-of-type({at}) select")))
    == ["checked", "written"]
  expect assumed(tab, 2) == "L3 L5 L14 L15 L16"
}

test "an acceptance carries over, and an argument that assumed both stays checked, unasked" {
  set_time_limit(2m)
  var board = finished_board()
  id = board.add("Euler's formula")
  board.change(3, it => it.arguments[0].assumes.push(id))
  tab = open_board(board)
  expect standings(tab, [1]) == ["Rests on hope"]
  combine(tab, 14, 16)
  expect tab.count(css("dialog")) == 0 and standings(tab, [16, 1]) == ["Given", "Established"]
  expect assumed(tab, 3) == "L15 L16" and tab.value("Stage of The 3-4-1 trick") == "checked"
}

test "a refutation carries over with its notes, and refutes nothing else" {
  set_time_limit(2m)
  tab = open_board(with_l16("Mertens bound", notes: "False.").with_refuted(16, true))
  combine(tab, 16, 7)
  expect standings(tab, [7, 8, 9, 1]) == ["Refuted", "Unproved", "Unproved", "Proof sketched"]
  expect saved(tab).get(7)?.notes == "{example_board().lemmas[6].notes}\n\nFalse."
  expect lane(tab, "Refuted") == "L7 L13"
}

test "the card that stays is found by name or number, and both are typeset" {
  set_time_limit(2m)
  tab = open_board(with_l16(`PNT for $\pi$`))
  choose_for(tab, 16, "Duplicate of…")
  expect offered(tab) == List.filled_by(15, at => "L{at + 1}").join(" ")
  for (query, found) in [
    ("L1", "L1 L10 L11 L12 L13 L14 L15"),
    ("prime number", "L1"),
    ("L16", ""),
    ("PNT", ""),
    (" 7", "L7"),
  ] {
    tab.type(field, query)
    expect offered(tab) == found
  }

  tab.click(role(:option, "L7 Mertens conjecture"))
  expect tab.texts(css(".duplicate .caption strong")) == ["L16 goes", "L7 stays"]
  expect tab.count(css(".side:first-child .title math")) == 1
    and tab.count(css(".side:last-child msqrt")) == 1
  tab.click("Pick another")
  expect tab.is_focused(field) and tab.count(role(:button, "Combine")) == 0
}

test "a board's only card has nothing to be a duplicate of" {
  tab = open_board(board_of(["sketched"]))
  choose_for(tab, 1, "Duplicate of…")
  tab.press("enter")
  expect tab.is_visible("There's no other card on this board.") and offered(tab) == ""
}

test "Cancel, Escape and a second Enter change nothing" {
  set_time_limit(2m)
  board = with_l16("PNT")
  tab = open_board(board)
  if each(true, false) {
    ask_to_combine(tab, 16, 1)
    tab.press("enter")
  } else {
    choose_for(tab, 16, "Duplicate of…")
    tab.type(field, "prime")
  }

  if each(true, false) { tab.click("Cancel") } else { tab.press("escape") }
  expect tab.count(css("dialog")) == 0 and saved(tab) == board and tab.is_disabled("Undo")
  expect tab.is_focused("More for this lemma")
}

test "the main theorem is combined by keyboard, beside the board or over it" {
  set_time_limit(2m)
  var board = with_l16("PNT")
  board.set_main(16)
  tab = open_board(board)
  tab.resize(each(1440, 390), 800)
  tab.press_in("Open L16", "enter")
  tab.press_in("More for this lemma", "enter")
  for key in ["end", "up", "enter"] { tab.press(key) }
  expect tab.is_focused(field)
  tab.type(field, "prime number")
  for key in ["enter", "tab", "tab", "tab", "enter"] { tab.press(key) }
  expect banner(tab) == "Prime number theorem, Proof sketched, 3 gaps left"
  expect shown(tab) == "L1 Prime number theorem"
  tab.press("ctrl+z")
  expect saved(tab) == board
}

test "on a phone the question fits, even with long words" {
  set_time_limit(2m)
  (width, height) = each((320, 568), (800, 360))
  var board = with_l16("{"W".repeat(90)} ${"x + ".repeat(40)}y$")
  _ = board.add("{"M".repeat(90)} ${"x + ".repeat(40)}y$")
  tab = open_board(board)
  tab.resize(width, height)
  choose_for(tab, 16, "Duplicate of…")
  expect not tab.overflows_horizontally(css(".duplicate"))
  tab.click(css("[role=option]:last-child"))
  expect not tab.overflows_horizontally(css(".duplicate"))
  tab.click("Combine")
  expect saved(tab).lemmas.size == 16 and saved(tab).get(16) is none
}

test "nothing is combined with a card that a second tab refutes meanwhile" {
  set_time_limit(2m)
  tab = open_board(with_l16("Prime gaps"))
  ask_to_combine(tab, 16, 12)
  other = open_tab("/")
  refute(other, 12)
  theirs = saved(other)
  tab.click("Combine")
  expect tab.is_visible("Another tab has changed L12 since you saw it, so nothing was combined.")
  expect standings(tab, [12, 16]) == ["Refuted", "Rests on hope"] and tab.is_disabled("Undo")
  expect saved(tab) == theirs

  combine(tab, 16, 12)
  expect standings(other, [12, 16]) == ["Refuted"]
}

test "nothing is combined if either card has changed or gone, even where this tab hadn't heard" {
  set_time_limit(2m)
  var board = board_of(["sketched", "written"])
  tab = open_board(board)
  ask_to_combine(tab, 2, 1)
  (id, is_deleted) = (each(1, 2), each(true, false))
  if is_deleted { board.delete(id) } else { board.change(id, it => it.notes = "Sharper.") }
  store_board(tab, board, is_heard: each(true, false))
  tab.click("Combine")
  what = if is_deleted { "removed L{id}" } else { "changed L{id} since you saw it" }
  expect tab.is_visible("Another tab has {what}, so nothing was combined.") and saved(tab) == board
}

test "the search follows another tab, and the duplicate has to be as it was at the start" {
  set_time_limit(2m)
  var board = board_of(["sketched", "written", "checked"])
  tab = open_board(board)
  choose_for(tab, 3, "Duplicate of…")
  board.delete(1)
  board.change(3, it => it.title = "Sharper")
  store_board(tab, board)
  expect offered(tab) == "L2"
  tab.press("enter")
  tab.click("Combine")
  expect tab.has_text(css(".toast"), "Another tab has changed L3") and saved(tab) == board
}

test "an argument that another tab bases on the duplicate meanwhile assumes the card that stays" {
  set_time_limit(2m)
  var board = board_of(["given", "", ""])
  tab = open_board(board)
  ask_to_combine(tab, 2, 1)
  board.change(3, it => it.record(Argument { title: "Theirs", stage: :checked, assumes: [2] }))
  store_board(tab, board, is_heard: each(true, false))
  tab.click("Combine")
  expect assumed(tab, 3) == "L1" and standings(tab, [2, 3]) == ["Established"]
  tab.click("Undo")
  expect saved(tab) == board
}

test "the question names each argument that will be circular, and none of them proves anything" {
  set_time_limit(2m)
  tab = open_tab("/")
  ask_to_combine(tab, 9, 8)
  expect tab.texts(css(".duplicate li")) == ["“From the error term”", "“Explicit formula”"]
  tab.click("Pick another")
  tab.click(role(:option, "L12 Cramér's conjecture"))
  expect tab.count(css(".duplicate .alert")) == 0
  tab.click("Cancel")

  combine(tab, 11, 10)
  expect standings(tab, [10]) == ["Unproved"]
  expect tab.texts(css(".worth")) == ["Circular through L10", "Circular through L10"]
  tab.click("More for Hardy and Littlewood")
  tab.click("Edit argument")
  tab.click(css(".chip-remove"))
  tab.click("Save")
  tab.click("Back to Written")
  expect verdict(tab, 10) == "Proof written: By “Hardy and Littlewood”"
}
