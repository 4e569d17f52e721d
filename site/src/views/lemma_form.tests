import test_tabs { css, open_tab }
import ../helpers/doing { add_lemma }
import ../helpers/reading { banner, lane, verdict }

with test_tabs

test "a new lemma is a conjecture, and is still there after a reload" {
  tab = open_tab("/")
  add_lemma(tab, "Twin primes")
  expect tab.texts(css(".details h2")) == ["Twin primes"]
  tab.reload()
  expect lane(tab, "Conjectured") == "L7 L12 L16" and verdict(tab, 16) == "Rests on hope"
}

test "the statement goes on the card, and the notes only in the details" {
  tab = open_tab("/")
  opening = each("New lemma", "Edit lemma")
  tab.click(opening)
  tab.type("Name", "Bertrand")
  tab.type("Statement", "There's always a prime.")
  tab.type("Notes", "Ask Erdős.")
  tab.click("Save")
  if opening == "Edit lemma" { tab.click("Same claim") }
  expect tab.texts(css(".details > header .statement")) == ["There's always a prime.", "Ask Erdős."]
  expect tab.texts(css(".lemma .statement")).has("There's always a prime.")
}

test "a lemma needs a name, and a form that's abandoned leaves nothing behind" {
  tab = open_tab("/")
  tab.click("New lemma")
  tab.type("Name", "  ")
  tab.type("Statement", `$\alpha$`)
  expect tab.is_disabled("Save") and tab.texts(css(".preview mi")) == ["α"]
  tab.press("escape")
  tab.click("Discard")
  expect tab.is_disabled("Undo")
  tab.click("New lemma")
  expect tab.value("Statement") == ""
}

test "renaming a lemma keeps its arguments, and can be undone and redone" {
  tab = open_tab("/")
  tab.click("Edit lemma")
  tab.type("Name", "PNT")
  tab.click("Save")
  tab.click("Undo")
  expect banner(tab) == "Prime number theorem, Proof sketched, 3 gaps left"
  tab.click("Redo")
  expect banner(tab) == "PNT, Proof sketched, 3 gaps left"
}

test "a double click on Save adds one lemma" {
  tab = open_tab("/")
  tab.click("New lemma")
  tab.type("Name", "Once")
  tab.double_click("Save")
  expect lane(tab, "Conjectured") == "L7 L12 L16"
}

test "renaming a lemma keeps the statement that another tab has given it" {
  (tab, other) = (open_tab("/"), open_tab("/"))
  tab.click("Edit lemma")
  tab.type("Name", "PNT")
  other.click("Edit lemma")
  other.type("Statement", "Primes thin out.")
  other.click("Save")
  other.click("Same claim")
  tab.click("Save anyway")
  expect tab.texts(css(".details h2, .details > header .statement")) == ["PNT", "Primes thin out."]
}
