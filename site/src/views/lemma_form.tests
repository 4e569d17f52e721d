import test_tabs { css, open_tab }
import ../helpers/doing { add_lemma, choose_for }
import ../helpers/reading { banner, lane, verdict }

with test_tabs

test "a new lemma is a conjecture, and is still there after a reload" {
  tab = open_tab("/")
  add_lemma(tab, "Twin primes")
  expect tab.texts(css(".details h2")) == ["Twin primes"]
  tab.reload()
  expect lane(tab, "Conjectured") == "L7 L12 L16" and verdict(tab, 16) == "Rests on hope"
}

test "the statement goes on the card, and the notes only in the details" {
  tab = open_tab("/")
  opening = each("New lemma", "Edit lemma")
  tab.click(opening)
  tab.type("Name", "Bertrand")
  tab.type("Statement", "There's always a prime.")
  tab.type("Notes", "Ask Erdős.")
  tab.click("Save")
  if opening == "Edit lemma" { tab.click("Same claim") }
  expect tab.texts(css(".details > header .statement")) == ["There's always a prime.", "Ask Erdős."]
  expect tab.texts(css(".lemma .statement")).has("There's always a prime.")
}

test "a lemma needs a name, and a form that's abandoned leaves nothing behind" {
  tab = open_tab("/")
  tab.click("New lemma")
  tab.type("Name", "  ")
  tab.type("Statement", `$\alpha$`)
  expect tab.is_disabled("Save") and tab.texts(css(".preview mi")) == ["α"]
  tab.press("escape")
  tab.click("Discard")
  expect tab.is_disabled("Undo")
  tab.click("New lemma")
  expect tab.value("Statement") == ""
}

test "a formula that can't be read is on the card as it was typed" {
  tab = open_tab("/")
  add_lemma(tab, `Is $$\binom{n}$$ <b>even</b>?`)
  expect tab.texts(css("#card-16 h3")) == [`Is $$\binom{n}$$ <b>even</b>?`]
}

test "renaming a lemma keeps its arguments, and can be undone and redone" {
  tab = open_tab("/")
  tab.click("Edit lemma")
  tab.type("Name", "PNT")
  tab.click("Save")
  tab.click("Undo")
  expect banner(tab) == "Prime number theorem, Proof sketched, 3 gaps left"
  tab.click("Redo")
  expect banner(tab) == "PNT, Proof sketched, 3 gaps left"
}

test "a lemma can be deleted only if nothing assumes it" {
  tab = open_tab("/")
  choose_for(tab, 7, "Delete lemma")
  expect tab.is_visible("L7 can't be deleted while it's assumed by L6 and L8.")
  choose_for(tab, 12, "Delete lemma")
  tab.click("Delete")
  expect lane(tab, "Conjectured") == "L7"
}

test "any lemma can be the main theorem" {
  tab = open_tab("/")
  choose_for(tab, 9, "Make it the main theorem")
  expect banner(tab) == "Von Koch's error term, Rests on hope, 2 gaps left"
}

test "two tabs share the board, and neither can undo the other's work" {
  (first, second) = (open_tab("/"), open_tab("/"))
  first.click("New lemma")
  first.type("Name", "Slow")
  add_lemma(second, "Quick")
  first.click("Save")
  expect second.texts(css("#card-16 h3, #card-17 h3")) == ["Quick", "Slow"]
  expect second.is_disabled("Undo")
  first.click("Undo")
  expect lane(second, "Conjectured") == "L7 L12 L16" and first.is_disabled("Undo")
}

test "a double click on Save adds one lemma" {
  tab = open_tab("/")
  tab.click("New lemma")
  tab.type("Name", "Once")
  tab.double_click("Save")
  expect lane(tab, "Conjectured") == "L7 L12 L16"
}

test "an overline covers all that it's over" {
  tab = open_tab("/")
  add_lemma(tab, `$\overline{A \cup B}$`)
  bar = tab.bounding_box(css("#card-16 :is(mover > mo, .overlined)"))
  expect bar.width > 0.9 * tab.bounding_box(css("#card-16 math")).width
}

test "a long formula in a name stays inside its card and the details" {
  set_time_limit(2m)
  tab = open_tab("/")
  formula = "${"a + ".repeat(30)}b$"
  add_lemma(tab, formula)
  tab.click("Add an argument")
  tab.type("Name", formula)
  tab.click("Save")
  tab.click("More for this lemma")
  tab.click("Make it the main theorem")
  for place in ["#card-16", ".details", ".argument", ".lemma-link", ".banner"] {
    expect not tab.overflows_horizontally(css(place))
  }
}
