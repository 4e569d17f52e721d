import test_tabs { BrowserTab, css, open_tab, role }
import ../helpers/reading { banner, lane, rows, verdict }
import ../helpers/sketches { board_of }
import ../helpers/storing { open_board, store_board }

with test_tabs

fn begin_checked_argument(tab: BrowserTab, id: Int) {
  tab.click("Open L{id}")
  tab.click("Add an argument")
  tab.type("Name", "Sieve")
  tab.click(role(:button, "Checked"))
}

fn pick(tab: BrowserTab, query: Str, option: Str) {
  tab.type("Assumes", query)
  tab.click(role(:option, option))
}

test "an argument can assume a lemma that's on the board, and one that isn't yet" {
  tab = open_tab("/")
  begin_checked_argument(tab, 12)
  pick(tab, "cheby", "L5 Chebyshev's bound")
  expect tab.texts(css(".forecast .standing")) == ["Established"]
  pick(tab, "42", "New lemma: 42")
  expect tab.texts(css(".forecast .standing")) == ["Rests on hope"]
  tab.click("Save")
  expect verdict(tab, 12) == "Rests on hope: Waits on L16"
  expect tab.texts(css(".argument .label")) == ["L5", "L16"]
  expect lane(tab, "Conjectured") == "L7 L16"
  tab.click("Undo")
  expect lane(tab, "Conjectured") == "L7 L12"
}

test "assuming the main theorem to prove its own lemma is called circular, and earns nothing" {
  tab = open_tab("/")
  begin_checked_argument(tab, 2)
  pick(tab, "l1", "L1 Prime number theorem")
  expect tab.texts(css(".forecast strong")) == ["Circular through L1"]
  tab.click("Save")
  expect lane(tab, "Checked") == "L1 L2 L5 L8 L10"
  expect banner(tab) == "Prime number theorem, Proof sketched, 3 gaps left"
}

test "canceling adds neither the argument nor its new lemmas" {
  tab = open_tab("/")
  begin_checked_argument(tab, 12)
  pick(tab, "Parity", "New lemma: Parity")
  tab.click("Cancel")
  expect lane(tab, "Conjectured") == "L7 L12" and tab.is_disabled("Undo")
}

test "checking the listed gaps establishes the main theorem" {
  tab = open_tab("/")
  for title in ["The 3-4-1 trick", "Contour integral", "Newman's method"] {
    expect not banner(tab).contains("Established")
    tab.click(css(".gaps button", showing: title))
    tab.type("Stage of {title}", "Checked")
    tab.click("Close")
  }

  expect banner(tab) == "Prime number theorem, Established, No gaps ∎"
  expect rows(tab, ".gaps").is_empty()
}

test "editing an argument replaces it, and deleting it leaves the others" {
  tab = open_tab("/")
  tab.click("Open L3")
  tab.click("More for The 3-4-1 trick")
  tab.click("Edit argument")
  tab.type("Name", "Cosines")
  tab.type("How it goes", "Square it.")
  tab.click("Save")
  expect tab.texts(css(".argument .statement")) == ["Square it."]
  expect tab.texts(css(".argument h4")) == ["Cosines", "From Riemann"]
  expect tab.texts(css(".argument .label")) == ["L14", "L15", "L8"]
  tab.click("More for Cosines")
  tab.click("Delete argument")
  tab.click("Delete")
  expect verdict(tab, 3) == "Rests on hope: Waits on L8"
  expect banner(tab) == "Prime number theorem, Rests on hope, 3 gaps left"

  // Both routes now rest on L7, and the one through L6 is the shorter.
  tab.click("Close")
  expect tab.texts(css(".gaps .label")) == ["L7", "L2", "L6"]
}

test "an assumption that's typed but not picked stops the form from being saved" {
  tab = open_tab("/")
  begin_checked_argument(tab, 12)
  tab.type("Assumes", "L7")
  tab.press_in("Name", "enter")
  expect tab.is_disabled("Save")
  pick(tab, "mertens", "L7 Mertens conjecture")
  tab.click("Save")
  expect verdict(tab, 12) == "Rests on hope: Waits on L7"
}

test "the stage that's saved is the last one that was pressed" {
  (stage, standing) = each(
    ("Conjectured", "Rests on hope"),
    ("Sketched", "Proof sketched"),
    ("Written", "Proof written"),
  )
  tab = open_tab("/")
  begin_checked_argument(tab, 12)
  tab.click(role(:button, stage))
  tab.click("Save")
  expect lane(tab, stage).contains("L12") and verdict(tab, 12).starts_with(standing)
}

test "removing one assumption keeps the others, old and new" {
  tab = open_tab("/")
  begin_checked_argument(tab, 12)
  pick(tab, "new:7", "New lemma: new:7")
  pick(tab, "cheby", "L5 Chebyshev's bound")
  pick(tab, "mertens", "L7 Mertens conjecture")
  tab.click("Remove: L5 Chebyshev's bound")
  tab.click("Save")
  expect tab.texts(css(".argument .label")) == ["L7", "L16"]
  expect tab.texts(css("#card-16 h3")) == ["new:7"]
}

test "assumptions that another tab undoes while the form is open come back as conjectures" {
  (tab, other) = (open_tab("/"), open_tab("/"))
  begin_checked_argument(other, 7)
  for name in ["Odd", "Even"] { pick(other, name, "New lemma: {name}") }
  other.click("Save")
  begin_checked_argument(tab, 12)
  pick(tab, "Even", "L17 Even")
  pick(tab, "Odd", "L16 Odd")
  other.click("Undo")
  tab.click("Save")
  expect verdict(tab, 12) == "Rests on hope: Waits on L16 and L17"
  expect tab.texts(css("#card-16 h3, #card-17 h3")) == ["What was L17", "What was L16"]
}

test "an Escape too many at the list of assumptions doesn't throw the argument away" {
  tab = open_tab("/")
  begin_checked_argument(tab, 12)
  tab.type("How it goes", "An hour's work")
  tab.type("Assumes", "L7")
  for _ in 0..2 { tab.press("escape") }
  expect tab.is_visible("Discard what you've entered?")
  tab.click("Keep editing")
  expect tab.value("How it goes") == "An hour's work"
}

test "the form shows its lemma's name and statement, typeset, and follows another tab" {
  (tab, other) = (open_tab("/"), open_tab("/"))
  tab.click("More for Partial summation")
  tab.click("Edit argument")
  expect tab.texts(css(".subject h3")) == ["Prime number theorem"]
  expect tab.texts(css(".subject p")) == tab.texts(css(".details > header .statement"))
  expect tab.texts(css(".subject mi")).has("π")
  other.click("Edit lemma")
  other.type("Name", `On $\theta$`)
  other.type("Statement", "")
  other.click("Save")
  other.click("Same claim")
  expect tab.texts(css(".subject h3 mi")) == ["θ"] and tab.count(css(".subject p")) == 0
}

test "a long formula stays inside the form and its questions, on a phone" {
  set_time_limit(2m)
  formula = "${"a + ".repeat(30)}b$"
  var board = board_of(["checked 2", ""])
  for id in [1, 2] { board.change(id, it => it.title = formula) }
  board.change(1, it => it.arguments[0].title = formula)
  tab = open_board(board)
  tab.resize(390, 800)
  tab.click(css(".banner"))
  if each(true, false) {
    tab.click("Edit lemma")
    tab.type("Name", "Another")
  } else {
    tab.click("More for {formula}")
    tab.click("Edit argument")
    tab.click(css(".chip-remove"))
  }

  tab.click("Save")
  expect tab.count(css(".question li")) == 1 and not tab.overflows_horizontally(css("dialog"))
}

// Begins a checked argument for L1 that assumes L2.
fn argue_from_second(tab: BrowserTab) {
  tab.click("Add an argument")
  tab.type("Name", "Sieve")
  tab.click(role(:button, "Checked"))
  tab.type("Assumes", "L2")
  tab.click(role(:option, "L2 sketched"))
}

test "an assumption isn't swapped for the lemma that another tab gives its number to" {
  tab = open_board(board_of(["sketched", "sketched"]))
  argue_from_second(tab)
  store_board(tab, board_of(["sketched", "given"]))
  tab.press_in("Name", "enter")
  expect banner(tab) == "sketched, Proof sketched, 1 gap left"
  expect tab.texts(css("dialog .alert p"))
    == ["Another tab has changed the board, and L2 is now “given”."]
}

test "an argument that another tab has changed is saved beside it, after a warning" {
  tab = open_board(board_of(["sketched"]))
  tab.click("More for sketched")
  tab.click("Edit argument")
  tab.type("Name", "Mine")
  var board = board_of(["sketched"])
  board.change(1, it => it.arguments[0].title = "Theirs")
  store_board(tab, board)
  expect tab.texts(css("dialog .alert p")) == [
    "Another tab has changed L1 since you saw it.",
    "This argument isn't there as it was, so saving adds it as another.",
  ]
  tab.click("Save anyway")
  expect tab.texts(css(".argument h4")) == ["Theirs", "Mine"]
}

test "a lemma that another tab adds while the form is open can be assumed with no warning" {
  tab = open_board(board_of(["sketched"]))
  tab.click("Add an argument")
  tab.type("Name", "Sieve")
  store_board(tab, board_of(["sketched", "given"]))
  tab.type("Assumes", "L2")
  tab.click(role(:option, "L2 given"))
  tab.click("Save")
  expect tab.texts(css(".argument .label")) == ["L2"]
}
